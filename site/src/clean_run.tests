// A run of the evacuation drill in which all four pass, and what becomes of it with a few changes.
import ./debrief { crew_line }
import ./drill { ComplicationId, StepId }
import ./record { Mark, Record, Time }
import ./samples
import ./session { Session }
import ./helpers/debriefs { debrief_of, debriefs, results, said }

const r1_blocked = ComplicationId(1)
const injury = ComplicationId(3)
const bens_door = StepId(6)
const call_blocked = StepId(7)
const redirect = StepId(8)
const dual_lane = StepId(9)
const call_for_help = StepId(17)
const carry = StepId(18)
const report_front = StepId(19)
const check_flight_deck = StepId(20)
const sweep = StepId(21)
const report_rear = StepId(23)
const order_out = StepId(24)

pub fn run(changes: List<(StepId, Mark?)> = []) -> Session {
  times: List<(List<Int>, Time)> = [
    ([1], 30), ([4, 10, 14], 50), ([2, 5, 11, 15], 70), ([3, 6, 12, 16], 120), ([19, 20, 22], 300),
    ([21], 780), ([23], 810), ([24], 840),
  ]
  var record = Record { length: 900 }
  for (ids, at) in times {
    for id in ids { record.tap(StepId(id), at) }
  }

  for (id, mark) in changes { record.set_mark(id, mark) }

  Session { ..samples.example(Clock.now()), record }
}

test "unchanged, all four pass, and so does the crew" {
  expect results(run()) == [:pass, :pass, :pass, :pass, :pass]
}

test "an omission after the trainee's own unseen action counts neither way" {
  amara = debrief_of(run(changes: [(check_flight_deck, :unseen), (order_out, :missed)]), "Amara")
  expect amara.verdict == :incomplete and amara.mistakes.is_empty()
  expect said(amara.doubts) == [
    "Check flight deck: The assessor didn't see this.",
    "Order crew out: This can't be judged, since the record has no time for “Check flight deck”.",
  ]

  expect debrief_of(run(changes: [(order_out, :missed)]), "Amara").verdict == :not_passed
}

// Nobody saw whether Chloe carried the passenger, and nothing that waited for that was done.
fn unseen_carry() -> Session {
  var session = run(changes: [(call_for_help, :done(440)), (carry, :unseen)])
  session.record.call(injury, 400)
  for id in [sweep, report_rear, order_out] { session.record.set_mark(id, :missed) }

  session
}

test "an omission that can't be judged is blamed for nothing" {
  session = unseen_carry()
  expect debriefs(session).all(report => report.received.is_empty() and report.caused.is_empty())
  expect results(session) == [:incomplete, :pass, :pass, :incomplete, :incomplete]

  no_time = "This can't be judged, since the record has no time for"
  expect debriefs(session).flat_map(report => said(report.doubts)) == [
    "Order crew out: {no_time} Chloe's “Carry passenger”.",
    "Carry passenger: The assessor didn't see this.",
    "Report rear clear: {no_time} “Carry passenger”.",
    "Sweep rear cabin: {no_time} Chloe's “Carry passenger”.",
  ]
}

test "a colleague's real omission is still named, beside one that can't be judged" {
  var session = unseen_carry()
  session.record.set_mark(report_front, :missed)

  ben = debrief_of(session, "Ben")
  expect said(ben.mistakes) == ["Report front clear: Not done."]
  expect said(ben.caused) == ["Report front clear: Left Amara's “Order crew out” with no cue."]
  expect debrief_of(session, "Dev").caused.is_empty()
}

// Ben's door is due at 15.0 s. Everyone answers the call in good time.
fn blocked_at(called: Time, door: Mark?) -> Session {
  var session = run(changes: [
    (bens_door, door),
    (call_blocked, :done(called + 20)),
    (redirect, :done(called + 40)),
    (dual_lane, :done(called + 60)),
    (report_front, :done(called + 60)),
  ])
  session.record.call(r1_blocked, called)
  session
}

test "a call doesn't excuse an action that was already overdue" {
  var session = blocked_at(700, none)
  expect session.unmarked().map(step => step.id) == [bens_door]
  expect results(session) == [:pass, :incomplete, :pass, :pass, :incomplete]
  expect results(blocked_at(700, :unseen)) == results(session)

  session.mark_rest(:missed)
  expect results(session) == [:pass, :not_passed, :pass, :pass, :not_passed]
  expect said(debrief_of(session, "Ben").mistakes)
    == ["Open door: Not done. It was due at 15.0 s, before the call “R1 blocked” at 70.0 s."]
  expect debriefs(session).all(report => report.received.is_empty() and report.caused.is_empty())
  expect crew_line(session) == "Last action at 84.0 s, within the 90 s limit. 1 action wasn't done."
}

test "a call right on the deadline still excuses it" {
  for door in [some(Mark.missed), none] {
    expect results(blocked_at(150, door)) == [:pass, :pass, :pass, :pass, :pass]
    expect crew_line(blocked_at(150, door)) == "Last action at 84.0 s, within the 90 s limit."
  }

  expect debrief_of(blocked_at(151, :missed), "Ben").verdict == :not_passed
}
