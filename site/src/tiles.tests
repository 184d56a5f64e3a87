import ./helpers/fixtures { ana, ben, drill_of, fire, record_of, session_of, step }
import ./record { Mark }

// The tile of Ben's step, which has 3 s from Ana's.
fn bens_tile(marks: List<Mark?>, length: Time = 900, fire_at: Time? = none) -> (Look, Text) {
  steps: List<Step> = [
    step(1, ana, condition: :unless_called(fire)),
    step(2, ben, after: [1], within: 3),
  ]
  record = record_of(marks, fire_at: fire_at, length: length)
  shown = tile(session_of(steps, record), steps[1])
  (shown.look, shown.note)
}

test "a tile looks faulty only for the trainee's own mistake, and says which" {
  expect bens_tile([:done(10), :done(40)]) == (:done, "4.0 s")
  expect bens_tile([:done(10), :done(41)]) == (:faulty, "4.1 s · 0.1 s late")
  expect bens_tile([:done(10), :done(9)]) == (:faulty, "0.9 s · out of order")
  expect bens_tile([:done(10), :missed]) == (:faulty, "Not done")
}

test "a tile that counts neither way looks unsure, and says why" {
  expect bens_tile([:unseen, :done(60)]) == (:unsure, "6.0 s · cue unknown")
  expect bens_tile([:unseen, :done(60)], fire_at: 50) == (:unsure, "6.0 s · cue unknown")
  expect bens_tile([:unseen, :missed]) == (:unsure, "Not done · cue unknown")
  expect bens_tile([:missed, :missed]) == (:unsure, "Not done · never cued")
  expect bens_tile([:done(880), :missed]) == (:unsure, "Not done · had time left")
}

test "a tile is overdue only once its deadline has passed" {
  expect bens_tile([:done(10), none], length: 40) == (:ready, "0.0 s left")
  expect bens_tile([:done(10), none], length: 41) == (:overdue, "0.1 s over")
}

test "a call starts the countdown for whoever waited for an unseen step that it cancels" {
  expect bens_tile([:unseen, none], length: 60) == (:ready, "Ready")
  expect bens_tile([:unseen, none], length: 60, fire_at: 50) == (:ready, "2.0 s left")
}

test "a close call's tile says so, and looks faulty only once it's ruled a mistake" {
  plan = Plan { ..drill_of([step(1, ana, within: 6)]), tap_margin: 3 }
  var session = Session { drill: plan, created: Clock.now(), record: record_of([:done(64)]) }
  var shown: List<Tile> = [tile(session, plan.steps[0])]
  for ruling in record.Ruling.all {
    session.rule(plan.steps[0], ruling)
    shown.push(tile(session, plan.steps[0]))
  }

  expect shown.map(it => (it.look, it.note)) == [
    (:unruled, "6.4 s · close call"),
    (:done, "6.4 s · close call, my tap"),
    (:faulty, "6.4 s · 0.4 s late"),
    (:unsure, "6.4 s · close call, can't say"),
  ]
}
