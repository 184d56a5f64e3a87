// The clean run of the evacuation drill, with somebody standing in at a station.
import json
import ./debrief { Debrief }
import ./drill { StationId, StepId }
import ./helpers/evacuation { amara, ben, bens_door, call_blocked, chloe, chloes_door, clean_run }
import ./helpers/evacuation { dev, devs_check, devs_door, devs_shout, dual_lane, order_out }
import ./helpers/evacuation { over_the_limit, r1_blocked, redirect, report_rear }
import ./helpers/evacuation { saved_before_stand_ins, slow_door, stood_in, survival_kit, sweep }
import ./record { Mark }
import ./session { Session }
import ./helpers/debriefs { debrief_of, results, said }
import ./verdict { Verdict }

test "the last trainee can't be made a stand-in, until another is a trainee again" {
  var session = stood_in(by: [amara, ben, dev, chloe])
  expect session.stand_ins.keys() == [amara, ben, dev]
  session.set_stand_in(ben, false)
  session.set_stand_in(chloe, true)
  expect session.stand_ins == Set.of([amara, chloe, dev])
}

test "stand-ins are saved with their assessment" {
  expect json.decode<Session>(json.encode(stood_in())).stand_ins.keys() == [dev]
}

test "an assessment from before there were stand-ins has none, and is judged as it was" {
  session = json.decode<Session>(saved_before_stand_ins.utf8_lossy())
  expect session.record == clean_run(changes: [(devs_door, :done(190))]).record
  expect session.stand_ins.is_empty()
  expect results(session) == [:pass, :pass, :pass, :not_passed, :not_passed]
}

fn crew(changes: List<(StepId, Mark?)>, by: StationId = dev) -> Verdict {
  stood_in(changes: changes, by: [by]).crew_verdict()
}

test "a stand-in's late or out-of-order action doesn't fail the crew, but a trainee's does" {
  door: Mark = each(Mark.done(190), Mark.done(30))
  expect crew([(devs_door, door)]) == :pass
  expect crew([(devs_door, door)], by: ben) == :not_passed
}

test "nor do a stand-in's minor actions, whether they're left out or unseen" {
  mark = each(Mark.missed, Mark.unseen)
  expect crew([(devs_shout, mark), (survival_kit, mark)]) == :pass
}

test "nor does a stand-in's door that was forbidden, whether it's opened anyway or was overdue" {
  door = each(Mark.done(290), Mark.missed)
  var session = stood_in(changes: [(bens_door, door)], by: [ben])
  session.record.call(r1_blocked, 200)
  for id in [call_blocked, redirect, dual_lane] { session.record.tap(id, 220) }

  expect session.crew_verdict() == :pass
  session.set_stand_in(ben, false)
  expect session.crew_verdict() == :not_passed
}

test "the crew's limit covers a stand-in's actions" {
  expect over_the_limit().crew_verdict() == :not_passed
}

test "a stand-in's unseen critical action, or missing mark, leaves the crew incomplete" {
  gap: (StepId, Mark?) = each((devs_check, some(Mark.unseen)), (survival_kit, none))
  expect crew([gap]) == :incomplete
  expect crew([gap, (chloes_door, :missed)]) == :incomplete
}

test "a crew can't pass without a stand-in's critical action, whatever the excuse" {
  expect crew([(order_out, :missed)], by: amara) == :not_passed

  // Chloe reports too late to leave Amara her six seconds, or else never, which is her one slip.
  expect crew([(sweep, :done(850)), (report_rear, :done(880)), (order_out, :missed)], by: amara)
    == :incomplete
  expect crew([(report_rear, :missed), (order_out, :missed)], by: amara) == :incomplete
}

test "a stand-in's excused omission doesn't hide that a trainee has failed" {
  expect crew([(chloes_door, :missed), (report_rear, :missed), (order_out, :missed)], by: amara)
    == :not_passed
}

test "a stand-in gets no result, and the rest of their debrief stays" {
  as_trainee = debrief_of(clean_run(changes: [(devs_door, :done(190))]), "Dev")
  expect as_trainee.mistakes.size == 1 and as_trainee.caused.size == 2
  expect debrief_of(slow_door(), "Dev")
    == Debrief { ..as_trainee, verdict: none, summary: "Not assessed." }
}

test "a delay that a stand-in passes on is shown with their name" {
  expect results(slow_door()) == [:pass, :pass, :pass, none, :pass]
  expect said(debrief_of(slow_door(), "Chloe").received)
    == ["Report rear clear: Held up by 4.0 s. Dev's “Open door” was 4.0 s late."]
}

test "a stand-in's close call holds colleagues up only once it's ruled their mistake" {
  var session = stood_in(changes: [(devs_door, :done(160))])
  expect debrief_of(session, "Chloe").received.is_empty()
  session.record.rulings[devs_door] = :trainees_mistake
  expect said(debrief_of(session, "Chloe").received)
    == ["Report rear clear: Held up by 1.0 s. Dev's “Open door” was 1.0 s late."]
  expect results(session) == [:pass, :pass, :pass, none, :pass]
}
