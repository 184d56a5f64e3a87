// A run of the evacuation drill in which all four pass, and what becomes of it with a few changes.
import ./drill { StepId }
import ./record { Mark, Record, Time }
import ./samples
import ./session { Session }
import ./stopping { debrief_of, results, said }

const check_flight_deck = StepId(20)
const order_out = StepId(24)

fn run(changes: List<(StepId, Mark?)> = []) -> Session {
  times: List<(List<Int>, Time)> = [
    ([1], 30), ([4, 10, 14], 50), ([2, 5, 11, 15], 70), ([3, 6, 12, 16], 120), ([19, 20, 22], 300),
    ([21], 780), ([23], 810), ([24], 840),
  ]
  var record = Record { length: 900 }
  for (ids, at) in times {
    for id in ids { record.tap(StepId(id), at) }
  }

  for (id, mark) in changes { record.set_mark(id, mark) }

  Session { ..samples.example(Clock.now()), record }
}

test "unchanged, all four pass, and so does the crew" {
  expect results(run()) == [:pass, :pass, :pass, :pass, :pass]
}

test "an omission after the trainee's own unseen action counts neither way" {
  amara = debrief_of(run(changes: [(check_flight_deck, :unseen), (order_out, :missed)]), "Amara")
  expect amara.verdict == :incomplete and amara.mistakes.is_empty()
  expect said(amara.doubts) == [
    "Check flight deck: The assessor didn't see this.",
    "Order crew out: This can't be judged, since the record has no time for “Check flight deck”.",
  ]

  expect debrief_of(run(changes: [(order_out, :missed)]), "Amara").verdict == :not_passed
}
