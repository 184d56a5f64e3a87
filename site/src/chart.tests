import ./helpers/fixtures { ana, ben, fire, record_of, session_of, step }
import ./record { Ruling }

test "a late step's row has the wait, the time allowed and the overrun, end to end" {
  steps: List<Step> = [step(1, ana, within: 5), step(2, ben, after: [1], within: 3)]
  session = session_of(steps, record_of([:done(90), :done(135)]))
  late = rows(session, session.drill.stations[1])[0]
  expect late.held_up == Span { from: 50, to: 90 }
  expect late.taken == Span { from: 90, to: 120 } and late.allowed == late.taken
  expect late.overrun == Span { from: 120, to: 135 }
}

test "a step that wasn't needed has no row, and one that was forbidden has no bar" {
  steps: List<Step> = [
    step(1, ana, condition: :unless_called(fire)),
    step(2, ana, within: 1, condition: :unless_called(fire)),
  ]
  session = session_of(steps, record_of([none, :done(70)], fire_at: 50))
  [only] = rows(session, session.drill.stations[0]) else panic("expected one row")
  expect only.done == 70 and only.taken is none and only.overrun is none
}

test "an overdue step's row has the deadline that it missed, whatever came after the call" {
  steps: List<Step> = [
    step(1, ben),
    step(2, ben, condition: :if_called(fire)),
    step(3, ana, after: [1, 2], within: 8, condition: :unless_called(fire)),
  ]
  session = session_of(steps, record_of([:done(70), :done(720), :missed], fire_at: 700))
  [door] = rows(session, session.drill.stations[0]) else panic("expected one row")
  expect door.finding.outcome == :mistake(:missed) and door.allowed == Span { from: 70, to: 150 }
  expect handed_over_by(session, steps[2]) == steps[0]
}

test "a step that can't be timed has no bar for the time that it took" {
  steps: List<Step> = [
    step(1, ana, condition: :unless_called(fire)),
    step(2, ben, after: [1], within: 3),
  ]
  session = session_of(steps, record_of([:unseen, :done(60)], fire_at: 50))
  untimed = rows(session, session.drill.stations[1])[0]
  expect untimed.done == 60 and untimed.taken is none and untimed.overrun is none
}

test "the axis covers every action and call, with at most twelve labels after 0" (
  at: Time,
  call: Time,
) {
  found = axis(session_of([step(1, ana)], record_of([:done(at)], fire_at: call)))
  expect found.end > max(at, call) and found.end / found.interval <= 12
}

test "a close call has an overrun only if it's late, and ruled a mistake" {
  steps: List<Step> = [
    step(1, ana, within: 5),
    step(2, ana, within: 5, condition: :unless_called(fire)),
  ]
  var session = session_of(steps, record_of([:done(60), :done(60)], fire_at: 45))
  session.drill.tap_margin = 3
  ruling = each(none, some(Ruling.tap_was_off), some(:cant_say), some(:trainees_mistake))
  if ruling is some(given) {
    for own in steps { session.rule(own, given) }
  }

  [late, forbidden] = rows(session, session.drill.stations[0]) else panic("expected two rows")
  for it in [late, forbidden] { expect it.finding.close_call?.ruling == ruling }

  expect forbidden.overrun is none
  if ruling == Ruling.trainees_mistake {
    expect late.taken == Span { from: 0, to: 50 } and late.overrun == Span { from: 50, to: 60 }
  } else {
    expect late.taken == Span { from: 0, to: 60 } and late.overrun is none
  }
}
