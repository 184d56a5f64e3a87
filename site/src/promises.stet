// The rules that an assessor and her trainees rely on. Each is proved for every drill and record,
// and is worded in terms of the marks themselves, so that it doesn't share a slip with the judge.
import ./cue { cue }
import ./drill { Plan, StationId, Step, StepId }
import ./judge { Mistake, Outcome, judge }
import ./record { Mark, Record, Time }
import ./verdict { crew_verdict, verdict }

// Whether a step had been done, or canceled by a call, or not yet asked for, at this time.
spec fn was_cleared(record: Record, step: Step, at: Int) -> Bool {
  is_done = record.marks.get(step.id) is some(:done(done)) and done <= at
  match step.condition {
    :always => is_done
    :if_called(id) => is_done or not was_called(record, id, at)
    :unless_called(id) => is_done or was_called(record, id, at)
  }
}

spec fn was_called(record: Record, id: drill.ComplicationId, at: Int) -> Bool {
  record.calls.get(id) is some(called) and called <= at
}

spec fn was_in_order(plan: Plan, record: Record, step: Step, at: Int) -> Bool {
  every earlier in plan.steps {
    if step.after.has(earlier.id) { was_cleared(record, earlier, at) }
  }
}

// Whether the complications that had been called by this time allowed the step.
spec fn was_allowed(record: Record, step: Step, at: Int) -> Bool {
  match step.condition {
    :always => true
    :if_called(id) => was_called(record, id, at)
    :unless_called(id) => not was_called(record, id, at - 1)
  }
}

// Whether the drill asked for a step, given all the complications that were called.
spec fn was_required(record: Record, step: Step) -> Bool {
  match step.condition {
    :always => true
    :if_called(id) => was_called(record, id, record.length)
    :unless_called(id) => not record.calls.has(id)
  }
}

// When a step was done or canceled, whichever came first. A response that wasn't called for
// releases nobody.
spec fn released_at(record: Record, step: Step) -> Time? {
  done: Time? = if record.marks.get(step.id) is some(:done(at)) { at } else { none }
  match step.condition {
    :always => done
    :if_called(id) => if was_called(record, id, record.length) { done } else { none }
    :unless_called(id) => if record.calls.get(id) is some(called) {
      min(called, done else called)
    } else {
      done
    }
  }
}

// Whether this is when the last thing that a step waits for happened, be that an earlier step, a
// call or the start of the drill.
spec fn was_cued_at(plan: Plan, record: Record, step: Step, cued: Time) -> Bool {
  own_start: Time? = match step.condition {
    :if_called(id) => record.calls.get(id)
    else => if step.after.is_empty() { 0 } else { none }
  }

  was_in_order(plan, record, step, record.length)
    and (own_start else 0) <= cued
    and (every earlier in plan.steps {
      if step.after.has(earlier.id) { (released_at(record, earlier) else 0) <= cued }
    })
    and (own_start == cued
      or (any earlier in plan.steps {
        step.after.has(earlier.id) and released_at(record, earlier) == cued
      }))
}

// A step that comes after all that it waits for is accepted, whatever the order of the rest, and
// only its deadline can count against it. No other step is ever called correct.
pub proof fn any_order_that_satisfies_the_drill_is_accepted(
  plan: Plan,
  record: Record,
  step: Step,
  at: Time,
) {
  require record.marks.get(step.id) == some(Mark.done(at))

  spec outcome = judge(plan, record, step)
  spec is_accepted = outcome is :correct | :mistake(:late(_)) | :doubt(:untimed(_))
  claim is_accepted == (was_in_order(plan, record, step, at) and was_allowed(record, step, at))
  claim if step.within is none { is_accepted == (outcome is :correct) }
}

// Where `last` is the last to be done of the steps that this one waits for, the deadline runs from
// exactly then, unless a complication is called between the two.
pub proof fn a_deadline_starts_when_the_colleague_acts(
  plan: Plan,
  record: Record,
  step: Step,
  at: Time,
  last: Step,
  acted: Time,
  seconds: drill.Seconds,
) {
  require plan.steps.has(last) and step.after.has(last.id)
  require record.marks.get(last.id) == some(Mark.done(acted)) and was_allowed(record, last, acted)
  require record.marks.get(step.id) == some(Mark.done(at)) and acted <= at
  require step.within == some(seconds) and was_allowed(record, step, at)
  require was_in_order(plan, record, step, acted)
  require every _, called in record.calls { called <= acted or called > at }

  spec outcome = judge(plan, record, step)
  spec overrun = at - acted - seconds * 10
  claim if overrun <= 0 {
    outcome is :correct
  } else {
    outcome is :mistake(:late(by)) and by == overrun
  }
}

// However late a colleague is, whoever follows within their own allowance isn't called late.
pub proof fn nobody_is_late_for_waiting(
  plan: Plan,
  record: Record,
  step: Step,
  at: Time,
  earlier: Step,
  acted: Time,
) {
  require plan.steps.has(earlier) and step.after.has(earlier.id)
  require record.marks.get(earlier.id) == some(Mark.done(acted))
  require was_allowed(record, earlier, acted) and acted <= at
  require record.marks.get(step.id) == some(Mark.done(at))
  require step.within is some(seconds) and at - acted <= seconds * 10

  claim judge(plan, record, step) is not :mistake(:late(_))
}

// Whoever or whatever gave the cue, a step that wasn't done is excused if the clock was stopped
// before its deadline, or within 15 seconds if it has none. Otherwise it's the trainee's mistake.
pub proof fn nobody_is_charged_while_they_had_time(
  plan: Plan,
  record: Record,
  step: Step,
  cued: Time,
) {
  require record.marks.get(step.id) == some(Mark.missed) and was_required(record, step)
  require was_cued_at(plan, record, step, cued)

  spec had_time = record.length - cued < (step.within else 15) * 10
  claim if had_time { judge(plan, record, step) is :doubt(:cut_short) }
  claim if not had_time { judge(plan, record, step) is :mistake(:missed) }

  prove cue(plan, record, step) == cued
}

// A debrief says that somebody left a colleague with no cue only where that step is judged blocked.
// What it then names is that trainee's omission, and never one that the clock excuses.
pub proof fn nobody_is_blamed_while_they_had_time(
  plan: Plan,
  record: Record,
  step: Step,
  blamed: StepId,
) {
  require judge(plan, record, step) == Outcome.doubt(:blocked(blamed))

  claim any cause in plan.steps {
    cause.id == blamed
      and cause.station != step.station
      and record.marks.get(blamed) == some(Mark.missed)
      and (if judge(plan, record, cause) returns outcome { outcome is not :doubt(:cut_short) })
  }
}

pub proof fn an_unseen_critical_step_never_passes(plan: Plan, record: Record, step: Step) {
  require plan.steps.has(step) and step.is_critical
  require record.marks.get(step.id) == some(Mark.unseen)

  claim verdict(plan, record, step.station) is :incomplete
  claim if plan.stations.any(station => station.id == step.station) {
    crew_verdict(plan, record) is :incomplete
  }
}

// No excuse turns a critical step that wasn't done into a pass, for its trainee or for the crew.
pub proof fn an_undone_critical_step_never_passes(plan: Plan, record: Record, step: Step) {
  require plan.steps.has(step) and step.is_critical and was_required(record, step)
  require record.marks.get(step.id) is not some(:done(_))

  claim verdict(plan, record, step.station) is not :pass
  claim if plan.stations.any(station => station.id == step.station) {
    crew_verdict(plan, record) is not :pass
  }
}

// A trainee who passes was seen to do each of their critical steps, in order.
pub proof fn a_pass_rests_on_what_was_seen(plan: Plan, record: Record, step: Step) {
  require plan.steps.has(step) and step.is_critical
  require verdict(plan, record, step.station) is :pass

  claim match record.marks.get(step.id) {
    some(:done(at)) => was_in_order(plan, record, step, at) and was_allowed(record, step, at)
    else => match step.condition {
      :always => false
      :if_called(id) => not was_called(record, id, record.length)
      :unless_called(id) => record.calls.has(id)
    }
  }

  claim judge(plan, record, step) is :correct | :not_needed

  prove judge(plan, record, step) is :correct | :not_needed

  if record.done_at(step.id) is some(at) {
    any_order_that_satisfies_the_drill_is_accepted(plan, record, step, at)
  }
}

pub proof fn only_own_mistakes_fail_a_trainee(plan: Plan, record: Record, station: StationId) {
  require verdict(plan, record, station) is :not_passed

  claim any step in plan.steps {
    step.station == station and judge(plan, record, step) is :mistake(_)
  }
}

pub proof fn a_faultless_trainee_passes(plan: Plan, record: Record, done: Step) {
  require plan.steps.has(done) and judge(plan, record, done) is :correct
  require every step in plan.steps {
    step.station != done.station or judge(plan, record, step) is :correct | :not_needed
  }

  claim verdict(plan, record, done.station) is :pass
}
