// Works out when a trainee was first free to take a step, which is when its deadline starts.
import ./drill { Plan, Step }
import ./record { Record, Time }

// How an earlier step stands, for those that wait on it.
pub type Gate =
  | open(Time)  // It was done, or a complication canceled it, at this time.
  | shut        // It was never done.
  | unknown     // The record doesn't say.
  | absent      // It belongs to a complication that hadn't been called.

// `now` is when the waiting step was taken. A complication that's called later can't add to what
// that step had to wait for.
pub fn gate(record: Record, earlier: Step, now: Time) -> Gate {
  if is_uncalled(record, earlier, now) { return :absent }

  canceled = canceled_at(record, earlier)
  match record.marks.get(earlier.id) {
    some(:done(at)) => :open(min(at, canceled else at))
    some(:unseen) => :unknown
    _ if canceled is some(at) => :open(at)
    some(:missed) => :shut
    none => :unknown
  }
}

// When a complication forbade this step, if one did.
pub fn canceled_at(record: Record, step: Step) -> Time? {
  if step.condition is :unless_called(id) { record.calls.get(id) } else { none }
}

// When a complication asked for this step, if one did.
pub fn called_at(record: Record, step: Step) -> Time? {
  if step.condition is :if_called(id) { record.calls.get(id) } else { none }
}

// Whether this step answers a complication that hadn't been called by `now`.
pub fn is_uncalled(record: Record, step: Step, now: Time) -> Bool {
  step.condition is :if_called(_) and not (called_at(record, step) is some(at) and at <= now)
}

// The moment to judge a step at: when it was done, or else the end of the record.
pub fn moment_of(record: Record, step: Step) -> Time { record.done_at(step.id) else record.length }

// When the last thing that a step waits for happened. That's the start of the drill if it waits for
// nothing, and none if it waits for something that isn't known to have happened.
pub fn cue(plan: Plan, record: Record, step: Step) -> Time? {
  if step.after.is_empty() and step.condition is not :if_called(_) { return 0 }

  now = moment_of(record, step)
  if is_uncalled(record, step, now) { return none }

  var latest = called_at(record, step)
  for earlier in plan.prerequisites(step) {
    match gate(record, earlier, now) {
      :open(at) => latest = max(at, latest else 0)
      :shut | :unknown => return none
      :absent => {}
    }
  }

  latest
}
