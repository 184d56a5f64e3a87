// The clean run of the evacuation drill, with a tap that may have been off, and the rulings on it.
import json
import ./close_calls { finding }
import ./debrief { crew_line }
import ./drill { StepId }
import ./helpers/evacuation { bens_door, bens_shout, call_blocked, checks, chloe, chloes_check }
import ./helpers/evacuation { chloes_door, chloes_shout, clean_run, doors, dual_lane, injury }
import ./helpers/evacuation { late_check, order, order_out, r1_blocked, redirect, report_front }
import ./helpers/evacuation { report_rear, saved_before_margins, shouts, slide_fails, survival_kit }
import ./helpers/evacuation { sweep }
import ./record { Mark, Ruling, Time }
import ./session { Session }
import ./helpers/debriefs { debrief_of, debriefs, results, said }
import ./verdict { Verdict }

const all_pass: List<Verdict?> = [:pass, :pass, :pass, :pass, :pass]
const needs_a_ruling = "A close call needs a ruling on the tap sheet."

fn close_calls(session: Session) -> List<StepId> {
  session.drill.steps
    .filter(step => finding(session.drill, session.record, step).close_call is not none)
    .map(step => step.id)
}

fn ruled(take session: Session, step: StepId, ruling: Ruling) -> Session {
  session.record.rulings[step] = ruling
  session
}

test "a close call is no mistake until it's ruled on, and leaves the result incomplete" {
  expect close_calls(late_check()) == [chloes_check]
  expect results(late_check()) == [:pass, :pass, :incomplete, :pass, :incomplete]
  report = debrief_of(late_check(), "Chloe")
  expect report.summary == needs_a_ruling and report.mistakes.is_empty()
}

test "each ruling on a critical action gives its own result" {
  expect results(ruled(late_check(), chloes_check, :tap_was_off)) == all_pass

  mistake = ruled(late_check(), chloes_check, :trainees_mistake)
  expect results(mistake) == [:pass, :pass, :not_passed, :pass, :not_passed]
  expect said(debrief_of(mistake, "Chloe").mistakes) == [
    "Check outside: 0.4 s late. It took 6.4 s from Amara's “Order evacuation”, and 6.0 s is allowed.",
  ]

  unsure = ruled(late_check(), chloes_check, :cant_say)
  expect results(unsure) == [:pass, :pass, :incomplete, :pass, :incomplete]
  expect debrief_of(unsure, "Chloe").summary
    == "A critical action couldn't be judged, so there can be no pass."
}

test "only an unseen critical action or a missing mark comes ahead of a missing ruling" {
  summaries = [some(Mark.unseen), none, some(:missed)].map(door => {
    session = clean_run(changes: [(chloes_shout, :done(71)), (chloes_door, door)])
    debrief_of(session, "Chloe").summary
  })

  expect summaries == [
    "A critical action went unseen, so there can be no pass.",
    "Some actions have no mark yet. Finish the record on the tap sheet.",
    needs_a_ruling,
  ]
}

test "the margin's end counts, and no ruling lifts a mistake that's beyond it" {
  expect close_calls(clean_run(changes: [(chloes_door, :done(140)), (chloes_check, :done(120))]))
    == [chloes_check]

  beyond = clean_run(changes: [(chloes_door, :done(140)), (chloes_check, :done(121))])
  expect close_calls(beyond).is_empty()
  for session in [beyond] + Ruling.all.map(ruling => ruled(beyond, chloes_check, ruling)) {
    expect results(session) == [:pass, :pass, :not_passed, :pass, :not_passed]
  }
}

test "the crew's limit gets no margin" {
  var session =
    clean_run(changes: [(sweep, :done(850)), (report_rear, :done(880)), (order_out, :done(904))])
  session.record.length = 910
  expect close_calls(session).is_empty()
  expect results(session) == [:pass, :pass, :pass, :pass, :not_passed]
}

test "a minor close call needs a ruling too, and is a slip only if it's ruled one" {
  early = clean_run(changes: [(bens_shout, :done(25))])
  expect results(early) == [:pass, :incomplete, :pass, :pass, :incomplete]
  for ruling in Ruling.all {
    session = ruled(early, bens_shout, ruling)
    expect results(session) == all_pass
    expect said(debrief_of(session, "Ben").mistakes)
      == if ruling is :trainees_mistake {
        ["Shout commands: Done at 2.5 s, before Amara's “Order evacuation” at 3.0 s."]
      } else {
        []
      }
  }
}

test "neither an omission nor going past one is a close call" {
  session = clean_run(changes: [(sweep, :missed)])
  expect close_calls(session).is_empty()
  expect results(session) == [:pass, :pass, :pass, :not_passed, :not_passed]
  expect debrief_of(session, "Chloe").summary == "1 minor mistake, where the drill allows 1."
}

// Ben calls his exit blocked at `answered`, and the other two responses follow 2 s apart.
fn door_after_the_call(called: Time, door: Time, answered: Time) -> Session {
  var session = clean_run(changes: [
    (bens_door, :done(door)),
    (call_blocked, :done(answered)),
    (redirect, :done(answered + 20)),
    (dual_lane, :done(answered + 40)),
  ])
  session.record.call(r1_blocked, called)
  session
}

test "a door that's opened just after its ban is a close call, unless it was late before it" {
  just_after = door_after_the_call(115, 120, 130)
  expect close_calls(just_after) == [bens_door]
  expect results(ruled(just_after, bens_door, :tap_was_off)) == all_pass

  late_anyway = door_after_the_call(200, 205, 220)
  expect close_calls(late_anyway).is_empty()
  expect results(late_anyway) == [:pass, :not_passed, :pass, :pass, :not_passed]
}

// The order is given at this time, and the shouts and checks follow it in good time.
fn order_at(at: Time) -> Session {
  var session = clean_run(changes: [(order, :done(at))])
  for id in shouts { session.record.set_mark(id, :done(at + 20)) }
  for id in checks { session.record.set_mark(id, :done(at + 40)) }
  for id in doors { session.record.set_mark(id, :done(max(120, at + 50))) }

  session
}

test "a close call holds colleagues up only once it's ruled the trainee's mistake" {
  late = order_at(70)
  expect close_calls(late) == [order]
  for session in [late, ruled(late, order, :tap_was_off), ruled(late, order, :cant_say)] {
    expect results(session)[1..4] == [:pass, :pass, :pass]
    expect debriefs(session).all(report => report.received.is_empty() and report.caused.is_empty())
  }

  mistake = ruled(late, order, :trainees_mistake)
  expect results(mistake) == [:not_passed, :pass, :pass, :pass, :not_passed]
  expect debrief_of(mistake, "Amara").caused.size == 3
  for report in debriefs(mistake)[1..] {
    expect said(report.received)
      == ["Shout commands: Held up by 1.0 s. Amara's “Order evacuation” was 1.0 s late."]
  }
}

test "a ruling stays through a mark that leaves its fault alone, but passes nothing unseen" {
  var session = ruled(clean_run(changes: [(order_out, :done(805))]), order_out, :tap_was_off)
  expect results(session) == all_pass

  session.set_mark(report_front, :unseen)
  amara = debrief_of(session, "Amara")
  expect session.record.rulings.get(order_out) == Ruling.tap_was_off
  expect amara.verdict == :incomplete
    and said(amara.doubts) == [
      "Order crew out: This can't be judged, since the record has no time for Ben's “Report front clear”.",
    ]
}

// Whether a ruling on a step outlasts a change. Either way, the step has to remain a close call.
fn outlasts(before: Session, step: StepId, change: fn(edit Session)) -> Bool {
  var session = ruled(before, step, :tap_was_off)
  change(edit session)
  expect close_calls(before).has(step) and close_calls(session).has(step)
  session.record.rulings.has(step)
}

test "a ruling on lateness is dropped if the time or the lateness changes" {
  expect outlasts(late_check(), chloes_check, it => it.set_mark(survival_kit, :done(310)))
  expect outlasts(late_check(), chloes_check, it => it.set_mark(chloes_check, :done(94)))
  expect not outlasts(late_check(), chloes_check, it => it.set_mark(chloes_check, :done(93)))
  expect not outlasts(late_check(), chloes_check, it => it.set_mark(order, :done(29)))
  expect not outlasts(late_check(), chloes_check, it => it.set_mark(order, :done(100)))
}

test "a ruling on order is dropped if the action is ahead of another, or by another amount" {
  early = clean_run(changes: [(order_out, :done(805))])
  expect outlasts(early, order_out, it => it.set_mark(report_front, :done(805)))
  expect not outlasts(early, order_out, it => it.set_mark(report_front, :done(810)))
  expect not outlasts(early, order_out, it => it.set_mark(report_rear, :done(811)))

  ahead_of_both = clean_run(changes: [(order_out, :done(805)), (report_front, :done(810))])
  expect not outlasts(ahead_of_both, order_out, it => it.set_mark(report_rear, :done(830)))
}

test "a ruling against a call is dropped if that call moves" {
  for (session, step) in [
    (door_after_the_call(115, 120, 130), bens_door),
    (door_after_the_call(115, 110, 110), call_blocked),
  ] {
    expect outlasts(session, step, it => it.set_call(slide_fails, 120))
    expect not outlasts(session, step, it => it.set_call(r1_blocked, 116))
  }
}

test "a ruling that was dropped doesn't come back with its close call" {
  var session = ruled(late_check(), chloes_check, :tap_was_off)
  session.set_mark(order, :done(34))
  expect close_calls(session).is_empty() and results(session) == all_pass
  session.set_mark(order, :done(30))
  expect debrief_of(session, "Chloe").summary == needs_a_ruling
}

test "marking the rest, or tapping after Resume, drops just the rulings that it bears on" {
  var session = clean_run(changes: [(chloes_check, :done(94)), (order_out, :done(805))])
  session = ruled(ruled(session, chloes_check, :cant_say), order_out, :cant_say)
  session.set_mark(report_front, none)
  expect session.record.rulings.size == 2

  var resumed = copy session
  resumed.start(Clock.now())
  resumed.call(injury, Clock.now())
  expect resumed.record.rulings.size == 2
  resumed.tap(report_front, Clock.now())
  session.mark_rest(:missed)
  expect [resumed, session].all(it => it.record.rulings.keys() == [chloes_check])
}

test "only a close call takes a ruling" {
  var session = late_check()
  for step in session.drill.steps_of(chloe) { session.rule(step, :cant_say) }

  expect session.record == ruled(late_check(), chloes_check, :cant_say).record
}

test "a debrief gives each close call's sentence, and then its ruling" {
  sentence = "Check outside: 0.4 s late. It took 6.4 s from Amara's “Order evacuation”, and 6.0 s is allowed."
  sessions = [late_check()] + Ruling.all.map(ruling => ruled(late_check(), chloes_check, ruling))
  expect sessions.flat_map(session => debriefs(session).flat_map(it => said(it.close_calls))) == [
    "{sentence} Needs a ruling.",
    "{sentence} Assessor's ruling: My tap was off.",
    "{sentence} Assessor's ruling: Trainee's mistake.",
    "{sentence} Assessor's ruling: Can't say.",
  ]

  expect sessions.map(session => said(debrief_of(session, "Chloe").doubts)) == [
    ["Check outside: This is a close call, and has no ruling yet."],
    [],
    [],
    ["Check outside: This is a close call, and the assessor can't say whether it was a mistake."],
  ]
}

test "the crew's line ends by counting the close calls that were put down to the taps" {
  timing = "Last action at 84.0 s, within the 90 s limit."
  expect crew_line(late_check()) == timing
  for ruling in [Ruling.trainees_mistake, :cant_say] {
    expect crew_line(ruled(late_check(), chloes_check, ruling)) == timing
  }

  var session = ruled(late_check(), chloes_check, :tap_was_off)
  expect crew_line(session) == "{timing} 1 close call was put down to the assessor's taps."

  var corrected = copy session
  corrected.set_mark(order, :done(34))
  expect crew_line(corrected) == timing and debrief_of(corrected, "Chloe").close_calls.is_empty()

  session.set_mark(survival_kit, :missed)
  session.set_mark(bens_shout, :done(25))
  expect crew_line(ruled(session, bens_shout, :tap_was_off))
    == "{timing} 1 action wasn't done. 2 close calls were put down to the assessor's taps."
}

test "an assessment from before there was a margin is judged as it was" {
  session = json.decode<Session>(saved_before_margins.utf8_lossy())
  expect session.record == late_check().record and session.drill.tap_margin == 0
  expect close_calls(session).is_empty()
  expect results(session) == [:pass, :pass, :not_passed, :pass, :not_passed]
}
