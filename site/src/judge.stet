// Judges one step of a record against the drill, taking its times as they were recorded.
import ./cue { Gate, canceled_at, cue_as_of, due, earliest_cue, gate, is_uncalled, late_call }
import ./drill { Drill, Plan, Step, StepId, waits_only_for_earlier }
import ./facts { cannot_have_run_out, fits_the_clock, had_time_left, is_outstanding, waited_for }
import ./facts { was_left_out, was_overdue_at_a_call }
import ./record { Record, Time, tenths_a_second }

part promises/blame
part promises/blame_lemmas

// A record can't say how long a step with no deadline needs, so it's taken to need this long once
// it's cued. That only excuses an omission, and is never a deadline.
const grace = 15 * tenths_a_second

// Something that is the trainee's own doing.
pub type Mistake =
  | out_of_order(before: StepId)
  | late(by: Int)
  | missed
  | forbidden  // Done after a complication had ruled it out.
  | uncalled   // Done in answer to a complication that hadn't been called.

// A reason that a step counts neither for nor against the trainee.
pub type Doubt =
  | unmarked
  | unseen
  | cue_unseen(StepId)   // The record doesn't say when, or whether, this earlier step was done.
  | untimed(StepId)      // It was in order, but is late if this unseen step was done early.
  | blocked(by: StepId)  // A colleague left out this earlier step, by their own mistake.
  | cut_short            // The clock was stopped with time left for this, or an earlier step.
  | unruled              // It's a close call, and the assessor has yet to rule on it.
  | undecided            // It's a close call, and she can't say whether her tap was off.

pub type Outcome = correct | not_needed | mistake(Mistake) | doubt(Doubt)

// Where a step that wasn't done stood when the clock was stopped. The first that applies is the one
// that's given, so no excuse reaches an overdue step, and it has no time left to excuse another.
type Standing =
  | overdue      // Its deadline had passed before a call changed what was asked of it.
  | needless     // A call forbade it, or none asked for it.
  | waiting      // It was still waiting for an earlier step.
  | in_time      // It was free to go, and had time left.
  | out_of_time  // It was free to go, and its time had run out.

pub fn judge(plan: Plan, record: Record, step: Step) -> Outcome {
  match record.marks.get(step.id) {
    some(:done(at)) => judge_done(plan, record, step, at)
    some(:missed) => judge_not_done(plan, record, step)
    some(:unseen) => :doubt(:unseen)
    none => if must_be_marked(plan, record, step) { :doubt(:unmarked) } else { :not_needed }
  }
}

// Whether the drill asks for a step, given the complications that were called.
pub fn is_required(record: Record, step: Step) -> Bool {
  canceled_at(record, step) is none and not is_uncalled(record, step, record.length)
}

fn must_be_marked(plan: Plan, record: Record, step: Step) -> Bool {
  is_required(record, step)
    or standing(plan, record, step) is :overdue
    or was_passed_before_its_ban(plan, record, step)
}

// Whoever went past a step before it was canceled can't be judged until that step has a mark.
fn was_passed_before_its_ban(plan: Plan, record: Record, step: Step) -> Bool {
  canceled = canceled_at(record, step) else return false
  plan.steps.any(later => {
    later.after.has(step.id) and record.done_at(later.id) is some(at) and at < canceled
  })
}

// What a step is if it's done at this time, whatever its own mark says.
pub fn judge_done(plan: Plan, record: Record, step: Step, at: Time) -> Outcome {
  if canceled_at(record, step) is some(canceled) and canceled < at { return :mistake(:forbidden) }
  if is_uncalled(record, step, at) { return :mistake(:uncalled) }

  earlier = plan.prerequisites(step)
  if earlier.first_where(other => is_jumped(gate(record, other, at), at)) is some(jumped) {
    return :mistake(:out_of_order(jumped.id))
  }

  if earlier.first_where(other => gate(record, other, at) is :unknown) is some(unknown) {
    return :doubt(:cue_unseen(unknown.id))
  }

  if due(plan, record, step, at) is some(last) and at > last { return :mistake(:late(at - last)) }

  allowed = step.within else return :correct
  unseen = earlier.first_where(other => {
    record.is_unseen(other.id) and gate(record, other, at) is :open(_)
  }) else return :correct

  may_be_late = at > earliest_cue(plan, record, step, at) + allowed * tenths_a_second
  if may_be_late { :doubt(:untimed(unseen.id)) } else { :correct }
}

// Two steps in the same tenth of a second may have come in either order, so a tie is accepted.
pub fn is_jumped(earlier: Gate, at: Time) -> Bool {
  earlier is :shut or (earlier is :open(opened) and opened > at)
}

fn judge_not_done(plan: Plan, record: Record, step: Step) -> Outcome {
  match standing(plan, record, step) {
    :overdue | :out_of_time => :mistake(:missed)
    :needless => :not_needed
    :in_time => :doubt(:cut_short)
    :waiting => {
      doubt = excuse(plan, record, step) else return :mistake(:missed)
      :doubt(doubt)
    }
  }
}

fn standing(plan: Plan, record: Record, step: Step) -> Standing {
  if late_call(plan, record, step) is not none { return :overdue }
  if not is_required(record, step) { return :needless }
  if plan.prerequisites(step).any(earlier => is_awaited(record, earlier)) { return :waiting }

  time_is_up = match cue_as_of(plan, record, step, record.length) {
    some(cued) => cued + time_allowed(step)
    // One that waited only for responses that were never called for has no deadline.
    none => grace
  }

  if record.length < time_is_up { :in_time } else { :out_of_time }
}

fn time_allowed(step: Step) -> Int {
  if step.within is some(allowed) { allowed * tenths_a_second } else { grace }
}

// Why a step that was left waiting may not be the trainee's fault.
fn excuse(plan: Plan, record: Record, step: Step) -> Doubt? {
  claim if result is some(:blocked(id)) {
    any cause in plan.steps {
      cause.id == id
        and cause.station != step.station
        and waited_for(plan.steps, record, step, cause)
        and broke_the_chain(plan, record, cause)
    }
  }

  chain = undone_chain(plan, record, step)
  theirs = chain.filter(link => link.station != step.station)
  if theirs.first_where(link => broke_the_chain(plan, record, link)) is some(cause) {
    return :blocked(cause.id)
  }

  // An omission that the clock excuses would have held this step back, whatever went unseen.
  if chain.any(link => is_omission(record, link) and had_time(plan, record, link)) {
    return :cut_short
  }

  gaps = chain.filter(link => not is_omission(record, link))
  gap = try gaps.min_by(link => link.station == step.station)
  :cue_unseen(gap.id)
}

// Whether a step was left out though it had its cue and its time, which is its trainee's mistake.
fn broke_the_chain(plan: Plan, record: Record, step: Step) -> Bool {
  is_omission(record, step) and standing(plan, record, step) is :overdue | :out_of_time
}

// Whether the clock was stopped before a step's time can have run out.
fn had_time(plan: Plan, record: Record, step: Step) -> Bool {
  match standing(plan, record, step) {
    :in_time => true
    :waiting => had_time_while_waiting(plan, record, step)
    :overdue | :needless | :out_of_time => false
  }
}

// A step that's still waiting can't be timed from any sooner than what was seen. The grace is only
// for one that may have had its cue, which one that follows an omission can't.
fn had_time_while_waiting(plan: Plan, record: Record, step: Step) -> Bool {
  if step.within is none and plan.prerequisites(step).any(earlier => is_omission(record, earlier)) {
    return false
  }

  record.length < earliest_cue(plan, record, step, record.length) + time_allowed(step)
}

// A step, and all that it waits for through steps that aren't known to be done.
fn undone_chain(plan: Plan, record: Record, step: Step) -> List<Step> {
  claim every link: Step {
    result.has(link) == (link == step or waited_for(plan.steps, record, step, link))
  }

  var chain: List<Step> = [step]
  for at, earlier in reverse plan.steps {
    invariant every found: Step {
      (found == step or waited_for(plan.steps, record, step, found))
        == (chain.has(found)
          or any link in chain { waited_for(plan.steps[..at], record, link, found) })
    }

    if is_awaited(record, earlier) and chain.any(link => link.after.has(earlier.id)) {
      chain.push(earlier)
    }
  }

  chain
}

// Whether those that wait for a step were still waiting at the stop. It may be an omission, or else
// be unseen or have no mark.
fn is_awaited(record: Record, step: Step) -> Bool {
  claim result == is_outstanding(record, step)

  gate(record, step, record.length).is_awaited()
}

// Whether a step is required and marked not done, and so is awaited for certain.
fn is_omission(record: Record, step: Step) -> Bool {
  claim result == was_left_out(record, step)

  gate(record, step, record.length) is :shut
}
