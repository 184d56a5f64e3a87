import ./helpers/fixtures { ana, ben, drill_of, fire, step }

fn at(ms: Int) -> Moment {
  Moment.checked_from_ms(1_800_000_000_000 + ms) else panic("in range")
}

fn new_session() -> Session {
  Session { drill: drill_of([step(1, ana), step(2, ben)]), created: at(0) }
}

test "the stopwatch leaves out the time that it was stopped for" {
  var session = new_session()
  session.start(at(1000))
  session.start(at(2000))
  session.stop(at(5260))
  expect session.elapsed(at(9000)) == 42
  session.start(at(60_000))
  session.tap(StepId(1), at(61_000))
  expect session.record.done_at(StepId(1)) == 52
}

test "taps and calls count only while the stopwatch runs" {
  var session = new_session()
  session.tap(StepId(1), at(500))
  session.start(at(1000))
  session.stop(at(2000))
  session.call(fire, at(3000))
  expect session.record == Record { length: 10 }
}

test "a clock that's set back can't put a tap before an earlier one" {
  var session = new_session()
  session.start(at(0))
  session.tap(StepId(1), at(5000))
  session.tap(StepId(2), at(-90_000))
  expect session.record.done_at(StepId(2)) == 50
}

test "a stopwatch that's left for a week stays at an hour" {
  var session = new_session()
  session.start(at(0))
  expect session.elapsed(at(7 * 24 * 3_600_000)) == max_time
}

test "restoring an earlier record doesn't turn the stopwatch back" {
  var session = new_session()
  session.start(at(0))
  session.tap(StepId(1), at(5000))
  session.restore(Record {})
  expect session.record == Record { length: 50 }
}

test "the stop can be corrected back to the last action or call, or to 0 if there's none" {
  var session = new_session()
  session.start(at(0))
  session.tap(StepId(1), at(3000))
  session.call(fire, at(5000))
  session.stop(at(9000))
  expect session.record.last_event() == 50
  session.set_call(fire, none)
  expect session.record.last_event() == 30
  session.set_mark(StepId(1), :unseen)
  session.correct_stop(0)
  expect session.record.length == 0
}

test "a correction that's undone after Resume leaves the clock as if it hadn't been made" (
  corrected: Time,
  stops_again: Bool,
) {
  var session = new_session()
  session.start(at(0))
  session.stop(at(62_000))
  session.correct_stop(corrected)
  session.start(at(100_000))
  if stops_again { session.stop(at(102_000)) }

  session.restore_stop(620, corrected)
  ran = if stops_again { min(20, max_time - corrected) } else { 20 }
  expect session.elapsed(at(102_000)) == 620 + ran
}

test "undoing a correction never takes the clock past its hour" {
  var session = new_session()
  session.start(at(0))
  session.stop(at(3_600_000))
  session.correct_stop(100)
  session.start(at(4_000_000))
  session.stop(at(4_001_000))
  session.restore_stop(max_time, 100)
  expect session.stopped_at() == max_time
}

test "a trainee with no name goes by their station's" {
  var session = new_session()
  session.trainees[ana] = " Ana "
  session.trainees[ben] = " "
  expect [session.name_at(ana), session.name_at(ben)] == ["Ana", "Door 2"]
}
