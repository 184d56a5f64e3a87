import ./helpers/fixtures { ana, ben, cat, drill_of, fire, record_of, step }
import ./record { Mark }

// Ana has one critical step and two others, and the drill allows one slip.
fn anas_reason(marks: List<Mark?>) -> Reason {
  plan = drill_of([step(1, ana, within: 5, is_critical: true), step(2, ana), step(3, ana)])
  reason(plan, record_of(marks), ana)
}

test "one slip is allowed, but not two, nor any in a critical step" {
  expect anas_reason([:done(50), :done(60), :missed]) == :met_the_standard
  expect anas_reason([:done(50), :missed, :missed]) == :too_many_slips
  expect anas_reason([:done(51), :done(60), :done(70)]) == :critical_mistake
}

test "an unseen critical step makes the result incomplete, whatever else happened" {
  expect anas_reason([:unseen, :done(60), :done(70)]) == :critical_unseen
  expect anas_reason([:unseen, :missed, :missed]) == :critical_unseen
  expect anas_reason([:done(50), :unseen, :unseen]) == :met_the_standard
}

test "an unseen critical step counts even if a complication canceled it" {
  door = step(2, ana, is_critical: true, condition: :unless_called(fire))
  record = record_of([:done(10), :unseen], fire_at: 50)
  expect verdict(drill_of([step(1, ana), door]), record, ana) == :incomplete
}

test "there's no result while a step has no mark" {
  expect anas_reason([:done(50), :done(60), none]) == :record_unfinished
}

test "a critical step that a colleague prevented is neither passed nor failed" {
  plan = drill_of([step(1, ana), step(2, ben), step(3, ben, after: [1], is_critical: true)])
  expect reason(plan, record_of([:missed, :done(10), :missed]), ben) == :critical_in_doubt
}

test "nobody passes without being seen to do something" {
  plan = drill_of([step(1, ana), step(2, ben)])
  record = record_of([:unseen, :missed])
  expect [ana, ben, cat].all(station => reason(plan, record, station) == :nothing_seen)
}

test "the crew passes if everyone does, within the limit" {
  plan = drill_of([step(1, ana), step(2, ben, is_critical: true), step(3, cat, is_critical: true)])
  expect crew_verdict(plan, record_of([:done(900), :done(20), :done(30)]), Set()) == :pass
  expect crew_verdict(plan, record_of([:done(900), :done(20), :missed]), Set()) == :not_passed
  expect crew_verdict(plan, record_of([:done(900), :unseen, :missed]), Set()) == :incomplete

  slow = record_of([:done(901), :done(20), :done(30)], length: 950)
  expect crew_verdict(plan, slow, Set()) == :not_passed
  expect verdict(plan, slow, ana) == :pass
}
