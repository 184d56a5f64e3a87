// A run of the evacuation drill that is stopped at ninety seconds, and its variations.
import ./drill { ComplicationId, StepId }
import ./helpers/debriefs { debrief_of, debriefs, results, said }
import ./judge { judge }
import ./record { Record, Time }
import ./samples
import ./session { Session }
import ./verdict { Verdict }

const injury = ComplicationId(3)
const open_rear_door = StepId(16)
const call_for_help = StepId(17)
const carry = StepId(18)
const report_front = StepId(19)
const check_flight_deck = StepId(20)
const sweep = StepId(21)
const report_rear = StepId(23)
const order_out = StepId(24)

// Chloe carries the passenger at 89.0 s, which is 33 s late, and the rest is marked not done.
fn run(changes: List<(StepId, Time)> = [], injured: Time = 400, stopped: Time = 900) -> Session {
  times: List<(List<Int>, Time)> = [
    ([1], 30), ([4, 10, 14], 50), ([2, 5, 11, 15], 70), ([3, 6, 12, 16], 120), ([19, 20, 22], 300),
    ([17], 440), ([18], 890),
  ]
  var record = Record { length: stopped }
  record.call(injury, injured)
  for (ids, at) in times {
    for id in ids { record.tap(StepId(id), at) }
  }

  for (id, at) in changes { record.set_mark(id, :done(at)) }

  var session = Session { ..samples.example(Clock.now()), record }
  session.mark_rest(:missed)
  session
}

const had_time = "The clock was stopped while there was still time."
const two_incomplete: List<Verdict?> = [:incomplete, :pass, :pass, :incomplete, :incomplete]

test "a trainee who was left one second isn't failed, and is still told of the delay" {
  expect results(run()) == two_incomplete

  dev = debrief_of(run(), "Dev")
  expect dev.mistakes.is_empty()
  expect said(dev.doubts) == ["Sweep rear cabin: {had_time}"]
  expect said(dev.received)
    == ["Sweep rear cabin: Held up by 33.0 s. Chloe's “Carry passenger” was 33.0 s late."]
}

test "14.9 s is too little for an action with no deadline" {
  session = run(changes: [(carry, 751)])
  expect results(session) == two_incomplete
  expect debrief_of(session, "Dev").caused.is_empty()
}

test "after 15.0 s, an action with no deadline is the trainee's own omission" {
  dev = debrief_of(run(changes: [(carry, 750)]), "Dev")
  expect dev.verdict == :not_passed
  expect said(dev.mistakes) == ["Sweep rear cabin: Not done."]
  expect said(dev.caused) == [
    "Sweep rear cabin: Left Chloe's “Report rear clear” with no cue.",
    "Sweep rear cabin: Left Amara's “Order crew out” with no cue.",
  ]
}

test "a late cue excuses an omission even if nobody was late" {
  session = run(changes: [(call_for_help, 770), (carry, 880)], injured: 720)
  expect results(session) == two_incomplete
  expect debriefs(session).all(report => report.mistakes.is_empty())
  expect debriefs(session).all(report => report.received.is_empty() and report.caused.is_empty())
}

test "if the clock runs on, an action with no deadline is never late" {
  session = run(changes: [(sweep, 1100), (report_rear, 1130), (order_out, 1160)], stopped: 1180)
  expect session.drill.step(sweep).map(it => judge(session.drill, session.record, it)) == :correct
  expect results(session) == [:pass, :pass, :pass, :pass, :not_passed]
}

test "an omission that the clock excuses is laid at nobody's door" {
  expect debrief_of(run(), "Dev").caused.is_empty()

  (amara, chloe) = (debrief_of(run(), "Amara"), debrief_of(run(), "Chloe"))
  expect said(amara.doubts) == ["Order crew out: {had_time}"]
  expect said(chloe.doubts) == ["Report rear clear: {had_time}"]
  expect amara.received.is_empty() and chloe.received.is_empty()
  expect chloe.mistakes.map(point => point.step.id) == [carry]
}

test "nor is one whose deadline hadn't come" {
  session = run(changes: [(carry, 540), (sweep, 870)])
  expect results(session) == [:incomplete, :pass, :pass, :pass, :incomplete]
  expect debrief_of(session, "Chloe").caused.is_empty()
  expect debrief_of(session, "Amara").received.is_empty()
}

test "a colleague's real omission is still named, beside one that's excused" {
  var session = run()
  session.record.set_mark(report_front, :missed)

  ben = debrief_of(session, "Ben")
  expect ben.verdict == :pass and said(ben.mistakes) == ["Report front clear: Not done."]
  expect said(ben.caused) == ["Report front clear: Left Amara's “Order crew out” with no cue."]
  expect said(debrief_of(session, "Amara").received)
    == ["Order crew out: The cue never came, since Ben's “Report front clear” wasn't done."]
  expect debrief_of(session, "Dev") == debrief_of(run(), "Dev")
}

// Chloe's report at 89.0 s is the last thing that Amara's order waits for, and that has 6 s.
fn late_report() -> Session {
  run(changes: [(carry, 540), (sweep, 600), (report_rear, 890)])
}

test "a trainee who was left one second isn't failed because an earlier action went unseen" {
  var session = late_report()
  session.record.set_mark(check_flight_deck, :unseen)

  amara = debrief_of(session, "Amara")
  expect amara.verdict == :incomplete and amara.mistakes.is_empty()
  expect said(amara.doubts).has("Order crew out: {had_time}")
}

test "nor is one who left out a minor action, which is still their mistake" {
  var session = late_report()
  session.record.set_mark(check_flight_deck, :missed)

  amara = debrief_of(session, "Amara")
  expect amara.verdict == :incomplete
  expect said(amara.mistakes) == ["Check flight deck: Not done."]
  expect said(amara.doubts) == ["Order crew out: {had_time}"]

  session.record.length = 950
  expect debrief_of(session, "Amara").verdict == :not_passed
}

test "an unseen action doesn't take away the 15.0 s either" {
  var session = run()
  session.record.set_mark(open_rear_door, :unseen)

  dev = debrief_of(session, "Dev")
  expect dev.mistakes.is_empty() and dev.caused.is_empty()
  expect said(dev.doubts).has("Sweep rear cabin: {had_time}")
}
