// What the assessor saw, said and ruled in one run of a drill. A record holds no findings.
import json { Json }
import ./drill { ComplicationId, StepId }

pub const tenths_a_second = 10
pub const max_time = 3600 * tenths_a_second

// Tenths of a second since the drill began. That's also what the page shows, so no finding turns
// on a difference that the reader can't see.
pub type Time = Int where 0 <= it <= max_time

// `missed` means that the assessor was watching and it didn't happen, and `unseen` that she can't
// say. A step that she hasn't dealt with has no mark.
pub type Mark = done(Time) | missed | unseen

// What the assessor makes of a close call.
pub table Ruling   | label: Str {
  tap_was_off      | "My tap was off"
  trainees_mistake | "Trainee's mistake"
  cant_say         | "Can't say"
}

pub data Record {
  marks: Map<StepId, Mark> = Map(),
  // When each complication was announced.
  calls: Map<ComplicationId, Time> = Map(),
  rulings: Map<StepId, Ruling> = Map(),
  // The time that the record runs up to. The rules always judge it as if the clock was stopped
  // then. For the stop itself, or what a running stopwatch reads, ask its Session.
  length: Time = 0,
}

pub Record is Json

pub fn Record.done_at(self, step: StepId) -> Time? {
  claim every at: Time {
    (result == some(at)) == (@marks.get(step) == some(Mark.done(at)))
  }

  if @marks.get(step) is some(:done(at)) { at } else { none }
}

pub fn Record.is_unseen(self, step: StepId) -> Bool { @marks.get(step) is some(:unseen) }

// Whether two records have the same marks, calls and rulings, however long each is.
pub fn Record.has_same_entries(self, other: Record) -> Bool {
  Record { ..self, length: other.length } == other
}

// When the last action or call came, or 0 if there was none.
pub fn Record.last_event(self) -> Time {
  var last: Time = 0
  for _, mark in @marks {
    if mark is :done(at) { last = max(last, at) }
  }

  for _, at in @calls { last = max(last, at) }

  last
}

// Notes that a step was done just now. A second tap is a slip of the finger, so the first stands.
pub fn Record.tap(edit self, step: StepId, now: Time) {
  claim @done_at(step) == some((old @done_at(step)) else now)
  claim every other: StepId {
    other == step or @marks.get(other) == (old @marks).get(other)
  }

  if @done_at(step) is none { @marks[step] = :done(now) }
}

// Notes that a complication was announced just now. As with a tap, the first time stands.
pub fn Record.call(edit self, complication: ComplicationId, now: Time) {
  claim @calls.get(complication) == some((old @calls).get(complication) else now)

  if not @calls.has(complication) { @calls[complication] = now }
}

pub fn Record.set_mark(edit self, step: StepId, mark: Mark?) {
  if mark is some(chosen) { @marks[step] = chosen } else { _ = @marks.swap_remove(step) }
}

pub fn Record.set_call(edit self, complication: ComplicationId, at: Time?) {
  if at is some(time) { @calls[complication] = time } else { _ = @calls.swap_remove(complication) }
}

test "a second tap or call doesn't move the first" {
  var record = Record {}
  record.tap(StepId(1), 20)
  record.tap(StepId(1), 23)
  record.call(ComplicationId(1), 50)
  record.call(ComplicationId(1), 51)
  expect record.done_at(StepId(1)) == 20
  expect record.calls.get(ComplicationId(1)) == 50
}

test "a step that was marked unseen can still be tapped, and then cleared" {
  var record = Record {}
  record.set_mark(StepId(1), :unseen)
  record.tap(StepId(1), 20)
  expect record.done_at(StepId(1)) == 20
  record.set_mark(StepId(1), none)
  expect record.marks.is_empty()
}
