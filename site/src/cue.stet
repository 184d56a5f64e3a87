// Works out when a trainee was first free to take a step, which is when its deadline starts.
import ./drill { ComplicationId, Plan, Step }
import ./facts { came_too_late, was_overdue_at_a_call }
import ./record { Record, Time, tenths_a_second }

// How an earlier step stands, for those that wait on it.
pub type Gate =
  | open(Time)  // It was done, or a complication canceled it, at this time.
  | shut        // It was never done.
  | unknown     // The record doesn't say.
  | absent      // It belongs to a complication that hadn't been called.

// Whether those that wait on the step are still waiting, so far as the record shows.
pub fn Gate.is_awaited(self) -> Bool { self is :shut | :unknown }

// `now` is when the waiting step was taken. A complication that's called later can't add to what
// that step had to wait for.
pub fn gate(record: Record, earlier: Step, now: Time) -> Gate {
  if is_uncalled(record, earlier, now) { return :absent }

  canceled = canceled_at(record, earlier)
  match record.marks.get(earlier.id) {
    // A response that came early is no cue until it's called for.
    some(:done(at)) => :open(max(min(at, canceled else at), called_at(record, earlier) else 0))
    some(:missed) => if canceled is some(at) { :open(at) } else { :shut }
    // It may have been done at any time, until a call makes that needless.
    some(:unseen) | none => if canceled is some(at) and at <= now { :open(at) } else { :unknown }
  }
}

// When a complication forbade this step, if one did.
pub fn canceled_at(record: Record, step: Step) -> Time? {
  if step.condition is :unless_called(id) { record.calls.get(id) } else { none }
}

// When a complication asked for this step, if one did.
pub fn called_at(record: Record, step: Step) -> Time? {
  if step.condition is :if_called(id) { record.calls.get(id) } else { none }
}

// Whether this step answers a complication that hadn't been called by `now`.
pub fn is_uncalled(record: Record, step: Step, now: Time) -> Bool {
  step.condition is :if_called(_) and not (called_at(record, step) is some(at) and at <= now)
}

pub data LateCall { complication: ComplicationId, at: Time, due: Int }

// A call that changed what was asked of a step only after its deadline, by forbidding it or by
// giving it a response to wait for.
pub fn late_call(plan: Plan, record: Record, step: Step) -> LateCall? {
  claim (result is not none) == was_overdue_at_a_call(plan, record, step)

  if step.condition is :unless_called(id) and call_if_late(plan, record, step, id) is some(ban) {
    return ban
  }

  plan.prerequisites(step)
    .filter_map(earlier => {
      :if_called(id) = earlier.condition else return none
      call_if_late(plan, record, step, id)
    })
    .first()
}

fn call_if_late(plan: Plan, record: Record, step: Step, id: ComplicationId) -> LateCall? {
  claim (result is not none) == came_too_late(plan, record, step, id)

  at = try record.calls.get(id)
  if canceled_at(record, step) is some(canceled) and canceled < at { return none }

  // Neither this call nor a later one can move the deadline.
  last = try due(plan, record, step, try Time.of(at - 1))
  if last < at { LateCall { complication: id, at, due: last } } else { none }
}

// The moment to judge a step at: when it was done, or just before a call that came too late to
// excuse it, or else the end of the record.
pub fn moment_of(plan: Plan, record: Record, step: Step) -> Time {
  match record.marks.get(step.id) {
    some(:done(at)) => at
    some(:missed) if late_call(plan, record, step) is some(call) => call.at - 1
    else => record.length
  }
}

// The last moment at which a step is on time, if it has a deadline and that has started.
pub fn due(plan: Plan, record: Record, step: Step, now: Time) -> Int? {
  allowed = try step.within
  (try cue_as_of(plan, record, step, now)) + allowed * tenths_a_second
}

// When the last thing that a step waits for happened. That's the start of the drill if it waits for
// nothing, and none if it waits for something that isn't known to have happened.
pub fn cue(plan: Plan, record: Record, step: Step) -> Time? {
  cue_as_of(plan, record, step, moment_of(plan, record, step))
}

pub fn cue_as_of(plan: Plan, record: Record, step: Step, now: Time) -> Time? {
  if step.is_timed_from_the_start() { return 0 }
  if is_uncalled(record, step, now) { return none }

  gates = plan.prerequisites(step).map(earlier => gate(record, earlier, now))
  if gates.any(each_gate => each_gate.is_awaited()) { return none }

  last_opening(gates, called_at(record, step))
}

// The earlier steps that gave this one its cue, by being the last to be done. There are several
// only in a tie, and then colleagues' come first.
pub fn cue_givers(plan: Plan, record: Record, step: Step) -> List<Step> {
  claim every giver in result { plan.steps.has(giver) and step.after.has(giver.id) }

  now = moment_of(plan, record, step)
  cued = cue_as_of(plan, record, step, now) else return []
  var givers = plan.prerequisites(step).filter(earlier => {
    record.done_at(earlier.id) == cued and gate(record, earlier, now) == :open(cued)
  })

  givers.sort_by(giver => giver.station == step.station)
  givers
}

// The earliest that a cue can have come, going only by what was seen. It's sooner than `cue` where
// a canceled step went unseen, since that may have been done before the call.
pub fn earliest_cue(plan: Plan, record: Record, step: Step, now: Time) -> Time {
  gates = plan.prerequisites(step).map(earlier => earliest_gate(record, earlier, now))
  last_opening(gates, called_at(record, step)) else 0
}

// A gate as it would be if a step that wasn't seen to be done had been done as soon as it counts.
fn earliest_gate(record: Record, earlier: Step, now: Time) -> Gate {
  found = gate(record, earlier, now)
  is_known = found is :absent or (found is :open(_) and not record.is_unseen(earlier.id))
  if is_known { found } else { :open(called_at(record, earlier) else 0) }
}

// The latest time at which one of these gates opened, or `earliest` if that's later.
fn last_opening(gates: [Gate], earliest: Time?) -> Time? {
  claim is_last_opening(result, gates, earliest)

  var latest = earliest
  for each_gate in gates {
    if each_gate is :open(at) { latest = max(at, latest else 0) }
  }

  latest
}

spec fn is_last_opening(latest: Time?, gates: [Gate], earliest: Time?) -> Bool {
  last = latest else return earliest is none and gates.all(each_gate => each_gate is not :open(_))
  (earliest == last or gates.has(:open(last)))
    and (earliest else 0) <= last
    and (every each_gate in gates {
      if each_gate is :open(at) { at <= last }
    })
}
