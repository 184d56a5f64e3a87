// Judges one step of a record against the drill, taking its times as they were recorded.
import ./cue { Gate, canceled_at, cue_as_of, due, earliest_cue, gate, is_uncalled, late_call }
import ./drill { Drill, Plan, Step, StepId, waits_only_for_earlier }
import ./facts { cannot_have_run_out, fits_the_clock, had_time_left, is_outstanding, waited_for }
import ./facts { was_left_out, was_overdue_at_a_call }
import ./record { Record, Time, tenths_a_second }

part promises/blame
part promises/blame_lemmas

// A record can't say how long a step with no deadline needs, so it's taken to need this long once
// it's cued. That only excuses an omission, and is never a deadline.
const grace = 15 * tenths_a_second

// Something that is the trainee's own doing.
pub type Mistake =
  | out_of_order(before: StepId)
  | late(by: Int)
  | missed
  | forbidden  // Done after a complication had ruled it out.
  | uncalled   // Done in answer to a complication that hadn't been called.

// A reason that a step counts neither for nor against the trainee.
pub type Doubt =
  | unmarked
  | unseen
  | cue_unseen(StepId)   // The record doesn't say when, or whether, this earlier step was done.
  | untimed(StepId)      // It was in order, but is late if this unseen step was done early.
  | blocked(by: StepId)  // A colleague left out this earlier step, by their own mistake.
  | cut_short            // The clock was stopped with time left for this, or an earlier step.
  | unruled              // It's a close call, and the assessor has yet to rule on it.
  | undecided            // It's a close call, and she can't say whether her tap was off.

pub type Outcome = correct | not_needed | mistake(Mistake) | doubt(Doubt)

pub fn judge(plan: Plan, record: Record, step: Step) -> Outcome {
  mark = record.marks.get(step.id)
  if mark is some(:done(at)) { return judge_done(plan, record, step, at) }
  if mark is some(:unseen) { return :doubt(:unseen) }
  if late_call(plan, record, step) is not none {
    return if mark is none { :doubt(:unmarked) } else { :mistake(:missed) }
  }

  if mark is none and was_passed_before_its_ban(plan, record, step) { return :doubt(:unmarked) }
  if not is_required(record, step) { return :not_needed }
  if mark is none { return :doubt(:unmarked) }

  if excuse(plan, record, step) is some(doubt) { :doubt(doubt) } else { :mistake(:missed) }
}

// Whether the drill asks for a step, given the complications that were called.
pub fn is_required(record: Record, step: Step) -> Bool {
  canceled_at(record, step) is none and not is_uncalled(record, step, record.length)
}

// Whoever went past a step before it was canceled can't be judged until that step has a mark.
fn was_passed_before_its_ban(plan: Plan, record: Record, step: Step) -> Bool {
  canceled = canceled_at(record, step) else return false
  plan.steps.any(later => {
    later.after.has(step.id) and record.done_at(later.id) is some(at) and at < canceled
  })
}

// What a step is if it's done at this time, whatever its own mark says.
pub fn judge_done(plan: Plan, record: Record, step: Step, at: Time) -> Outcome {
  if canceled_at(record, step) is some(canceled) and canceled < at { return :mistake(:forbidden) }
  if is_uncalled(record, step, at) { return :mistake(:uncalled) }

  earlier = plan.prerequisites(step)
  if earlier.first_where(other => is_jumped(gate(record, other, at), at)) is some(jumped) {
    return :mistake(:out_of_order(jumped.id))
  }

  if earlier.first_where(other => gate(record, other, at) is :unknown) is some(unknown) {
    return :doubt(:cue_unseen(unknown.id))
  }

  if due(plan, record, step, at) is some(last) and at > last { return :mistake(:late(at - last)) }

  allowed = step.within else return :correct
  unseen = earlier.first_where(other => {
    record.is_unseen(other.id) and gate(record, other, at) is :open(_)
  }) else return :correct

  may_be_late = at > earliest_cue(plan, record, step, at) + allowed * tenths_a_second
  if may_be_late { :doubt(:untimed(unseen.id)) } else { :correct }
}

// Two steps in the same tenth of a second may have come in either order, so a tie is accepted.
pub fn is_jumped(earlier: Gate, at: Time) -> Bool {
  earlier is :shut or (earlier is :open(opened) and opened > at)
}

// Why a step that was never done may not be the trainee's fault.
fn excuse(plan: Plan, record: Record, step: Step) -> Doubt? {
  claim if result is some(:blocked(id)) {
    any cause in plan.steps {
      cause.id == id
        and cause.station != step.station
        and waited_for(plan.steps, record, step, cause)
        and broke_the_chain(plan, record, cause)
    }
  }

  chain = undone_chain(plan, record, step)
  theirs = chain.filter(link => link.station != step.station)
  if theirs.first_where(link => broke_the_chain(plan, record, link)) is some(cause) {
    return :blocked(cause.id)
  }

  // An omission that the clock excuses would have held this step back, whatever went unseen.
  if chain.any(link => is_shut(record, link) and had_time(plan, record, link)) { return :cut_short }

  gaps = chain.filter(link => not is_shut(record, link))
  gap = try gaps.min_by(link => link.station == step.station)
  :cue_unseen(gap.id)
}

// Whether a step was left out though it had its cue and its time, which is its trainee's mistake.
fn broke_the_chain(plan: Plan, record: Record, step: Step) -> Bool {
  if not is_shut(record, step) { return false }
  if late_call(plan, record, step) is not none { return true }

  not is_waiting(plan, record, step) and not had_time(plan, record, step)
}

// Whether the clock was stopped before a step's deadline, or within the grace of one that has none
// and may have had its cue. One that's still waiting can't be timed from any sooner than what was
// seen. One that was overdue at a call gets no more time from it.
fn had_time(plan: Plan, record: Record, step: Step) -> Bool {
  if late_call(plan, record, step) is not none { return false }

  start = if is_waiting(plan, record, step) {
    earliest_cue(plan, record, step, record.length)
  } else {
    // One that waited only for responses that were never called for has no deadline.
    cue_as_of(plan, record, step, record.length) else return grace > record.length
  }

  if step.within is some(allowed) { return start + allowed * tenths_a_second > record.length }

  follows_an_omission = plan.prerequisites(step).any(earlier => is_shut(record, earlier))
  not follows_an_omission and start + grace > record.length
}

// A step, and all that it waits for through steps that aren't known to be done.
fn undone_chain(plan: Plan, record: Record, step: Step) -> List<Step> {
  spec is_cued = every earlier in plan.steps {
    if step.after.has(earlier.id) { gate(record, earlier, record.length) is :open(_) | :absent }
  }

  claim if is_cued { result == [step] }
  claim every link: Step {
    result.has(link) == (link == step or waited_for(plan.steps, record, step, link))
  }

  var chain: List<Step> = [step]
  for at, earlier in reverse plan.steps {
    invariant every found: Step {
      (found == step or waited_for(plan.steps, record, step, found))
        == (chain.has(found)
          or any link in chain { waited_for(plan.steps[..at], record, link, found) })
    }

    if is_undone(record, earlier) and chain.any(link => link.after.has(earlier.id)) {
      chain.push(earlier)
    }
  }

  chain
}

fn is_waiting(plan: Plan, record: Record, step: Step) -> Bool {
  plan.prerequisites(step).any(earlier => is_undone(record, earlier))
}

fn is_undone(record: Record, step: Step) -> Bool {
  claim result == is_outstanding(record, step)

  gate(record, step, record.length) is :shut | :unknown
}

fn is_shut(record: Record, step: Step) -> Bool {
  claim result == was_left_out(record, step)

  gate(record, step, record.length) is :shut
}
