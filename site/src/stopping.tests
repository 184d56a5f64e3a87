// A run of the evacuation drill that is stopped at ninety seconds, and its variations.
import ./helpers/debriefs { debrief_of, debriefs, results, said }
import ./helpers/evacuation { call_for_help, carry, check_flight_deck, devs_door, injury_run }
import ./helpers/evacuation { order_out, report_front, report_rear, sweep }
import ./judge { judge }
import ./session { Session }
import ./verdict { Verdict }

const had_time = "The clock was stopped while there was still time."
const two_incomplete: List<Verdict?> = [:incomplete, :pass, :pass, :incomplete, :incomplete]

test "a trainee who was left one second isn't failed, and is still told of the delay" {
  expect results(injury_run()) == two_incomplete

  dev = debrief_of(injury_run(), "Dev")
  expect dev.mistakes.is_empty()
  expect said(dev.doubts) == ["Sweep rear cabin: {had_time}"]
  expect said(dev.received)
    == ["Sweep rear cabin: Held up by 33.0 s. Chloe's “Carry passenger” was 33.0 s late."]
}

test "14.9 s is too little for an action with no deadline" {
  session = injury_run(changes: [(carry, :done(751))])
  expect results(session) == two_incomplete
  expect debrief_of(session, "Dev").caused.is_empty()
}

test "after 15.0 s, an action with no deadline is the trainee's own omission" {
  dev = debrief_of(injury_run(changes: [(carry, :done(750))]), "Dev")
  expect dev.verdict == :not_passed
  expect said(dev.mistakes) == ["Sweep rear cabin: Not done."]
  expect said(dev.caused) == [
    "Sweep rear cabin: Left Chloe's “Report rear clear” with no cue.",
    "Sweep rear cabin: Left Amara's “Order crew out” with no cue.",
  ]
}

test "a late cue excuses an omission even if nobody was late" {
  session = injury_run(changes: [(call_for_help, :done(770)), (carry, :done(880))], injured: 720)
  expect results(session) == two_incomplete
  expect debriefs(session).all(report => report.mistakes.is_empty())
  expect debriefs(session).all(report => report.received.is_empty() and report.caused.is_empty())
}

test "if the clock runs on, an action with no deadline is never late" {
  session = injury_run(
    changes: [(sweep, :done(1100)), (report_rear, :done(1130)), (order_out, :done(1160))],
    stopped: 1180,
  )
  expect session.drill.step(sweep).map(it => judge(session.drill, session.record, it)) == :correct
  expect results(session) == [:pass, :pass, :pass, :pass, :not_passed]
}

test "an omission that the clock excuses is laid at nobody's door" {
  expect debrief_of(injury_run(), "Dev").caused.is_empty()

  (amara, chloe) = (debrief_of(injury_run(), "Amara"), debrief_of(injury_run(), "Chloe"))
  expect said(amara.doubts) == ["Order crew out: {had_time}"]
  expect said(chloe.doubts) == ["Report rear clear: {had_time}"]
  expect amara.received.is_empty() and chloe.received.is_empty()
  expect chloe.mistakes.map(point => point.step.id) == [carry]
}

test "nor is one whose deadline hadn't come" {
  session = injury_run(changes: [(carry, :done(540)), (sweep, :done(870))])
  expect results(session) == [:incomplete, :pass, :pass, :pass, :incomplete]
  expect debrief_of(session, "Chloe").caused.is_empty()
  expect debrief_of(session, "Amara").received.is_empty()
}

test "a colleague's real omission is still named, beside one that's excused" {
  var session = injury_run()
  session.record.set_mark(report_front, :missed)

  ben = debrief_of(session, "Ben")
  expect ben.verdict == :pass and said(ben.mistakes) == ["Report front clear: Not done."]
  expect said(ben.caused) == ["Report front clear: Left Amara's “Order crew out” with no cue."]
  expect said(debrief_of(session, "Amara").received)
    == ["Order crew out: The cue never came, since Ben's “Report front clear” wasn't done."]
  expect debrief_of(session, "Dev") == debrief_of(injury_run(), "Dev")
}

// Chloe's report at 89.0 s is the last thing that Amara's order waits for, and that has 6 s.
fn late_report() -> Session {
  injury_run(changes: [(carry, :done(540)), (sweep, :done(600)), (report_rear, :done(890))])
}

test "a trainee who was left one second isn't failed because an earlier action went unseen" {
  var session = late_report()
  session.record.set_mark(check_flight_deck, :unseen)

  amara = debrief_of(session, "Amara")
  expect amara.verdict == :incomplete and amara.mistakes.is_empty()
  expect said(amara.doubts).has("Order crew out: {had_time}")
}

test "nor is one who left out a minor action, which is still their mistake" {
  var session = late_report()
  session.record.set_mark(check_flight_deck, :missed)

  amara = debrief_of(session, "Amara")
  expect amara.verdict == :incomplete
  expect said(amara.mistakes) == ["Check flight deck: Not done."]
  expect said(amara.doubts) == ["Order crew out: {had_time}"]

  session.record.length = 950
  expect debrief_of(session, "Amara").verdict == :not_passed
}

test "an unseen action doesn't take away the 15.0 s either" {
  var session = injury_run()
  session.record.set_mark(devs_door, :unseen)

  dev = debrief_of(session, "Dev")
  expect dev.mistakes.is_empty() and dev.caused.is_empty()
  expect said(dev.doubts).has("Sweep rear cabin: {had_time}")
}
