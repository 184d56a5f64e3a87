// A run of the evacuation drill in which all four pass, and what becomes of it with a few changes.
import ./debrief { crew_line }
import ./helpers/evacuation { bens_door, blocked_at, call_for_help, carry, check_flight_deck }
import ./helpers/evacuation { clean_run, injury, order_out, report_front, report_rear, sweep }
import ./record { Mark }
import ./session { Session }
import ./helpers/debriefs { debrief_of, debriefs, results, said }

test "unchanged, all four pass, and so does the crew" {
  expect results(clean_run()) == [:pass, :pass, :pass, :pass, :pass]
}

test "an omission after the trainee's own unseen action counts neither way" {
  session = clean_run(changes: [(check_flight_deck, :unseen), (order_out, :missed)])
  amara = debrief_of(session, "Amara")
  expect amara.verdict == :incomplete and amara.mistakes.is_empty()
  expect said(amara.doubts) == [
    "Check flight deck: The assessor didn't see this.",
    "Order crew out: This can't be judged, since the record has no time for “Check flight deck”.",
  ]

  expect debrief_of(clean_run(changes: [(order_out, :missed)]), "Amara").verdict == :not_passed
}

// Nobody saw whether Chloe carried the passenger, and nothing that waited for that was done.
fn unseen_carry() -> Session {
  var session = clean_run(changes: [(call_for_help, :done(440)), (carry, :unseen)])
  session.record.call(injury, 400)
  for id in [sweep, report_rear, order_out] { session.record.set_mark(id, :missed) }

  session
}

test "an omission that can't be judged is blamed for nothing" {
  session = unseen_carry()
  expect debriefs(session).all(report => report.received.is_empty() and report.caused.is_empty())
  expect results(session) == [:incomplete, :pass, :pass, :incomplete, :incomplete]

  no_time = "This can't be judged, since the record has no time for"
  expect debriefs(session).flat_map(report => said(report.doubts)) == [
    "Order crew out: {no_time} Chloe's “Carry passenger”.",
    "Carry passenger: The assessor didn't see this.",
    "Report rear clear: {no_time} “Carry passenger”.",
    "Sweep rear cabin: {no_time} Chloe's “Carry passenger”.",
  ]
}

test "a colleague's real omission is still named, beside one that can't be judged" {
  var session = unseen_carry()
  session.record.set_mark(report_front, :missed)

  ben = debrief_of(session, "Ben")
  expect said(ben.mistakes) == ["Report front clear: Not done."]
  expect said(ben.caused) == ["Report front clear: Left Amara's “Order crew out” with no cue."]
  expect debrief_of(session, "Dev").caused.is_empty()
}

test "a call doesn't excuse an action that was already overdue" {
  var session = blocked_at(700, none)
  expect session.unmarked().map(step => step.id) == [bens_door]
  expect results(session) == [:pass, :incomplete, :pass, :pass, :incomplete]
  expect results(blocked_at(700, :unseen)) == results(session)

  session.mark_rest(:missed)
  expect results(session) == [:pass, :not_passed, :pass, :pass, :not_passed]
  expect said(debrief_of(session, "Ben").mistakes)
    == ["Open door: Not done. It was due at 15.0 s, before the call “R1 blocked” at 70.0 s."]
  expect debriefs(session).all(report => report.received.is_empty() and report.caused.is_empty())
  expect crew_line(session) == "Last action at 84.0 s, within the 90 s limit. 1 action wasn't done."
}

test "a call right on the deadline still excuses it" {
  for door in [some(Mark.missed), none] {
    expect results(blocked_at(150, door)) == [:pass, :pass, :pass, :pass, :pass]
    expect crew_line(blocked_at(150, door)) == "Last action at 84.0 s, within the 90 s limit."
  }

  expect debrief_of(blocked_at(151, :missed), "Ben").verdict == :not_passed
}
