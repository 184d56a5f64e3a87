// How one step is judged at its recorded time.
part of promises

// A step that isn't accepted is the trainee's mistake, unless only a gap in the record stands in
// its way. If it's said to have gone ahead of another, then it did.
pub proof fn a_step_that_breaks_the_order_or_a_call_is_a_mistake(
  plan: Plan,
  record: Record,
  step: Step,
  at: Time,
) {
  require record.marks.get(step.id) == some(Mark.done(at))

  spec outcome = judge(plan, record, step)
  spec is_allowed = was_allowed(record, step, at)
  spec jumped = plan.steps.filter(
    earlier => step.after.has(earlier.id) and was_still_to_do(record, earlier, at)
  )
  claim (outcome is :mistake(:forbidden))
    == (not is_allowed and step.condition is :unless_called(_))
  claim (outcome is :mistake(:uncalled)) == (not is_allowed and step.condition is :if_called(_))
  claim (outcome is :mistake(:out_of_order(_))) == (is_allowed and not jumped.is_empty())
  claim if outcome is :mistake(:out_of_order(id)) {
    any earlier in jumped { earlier.id == id }
  }

  claim if is_allowed and jumped.is_empty() and not was_in_order(plan, record, step, at) {
    outcome is :doubt(:cue_unseen(_))
  }
}

// A step that went unseen, wasn't asked for or has no mark yet is found to be just that. So only
// one that's marked done can be correct, and only one that's marked not done can be an omission.
pub proof fn nothing_is_found_without_a_mark(plan: Plan, record: Record, step: Step) {
  spec outcome = judge(plan, record, step)
  spec mark = record.marks.get(step.id)
  spec is_wanted = if mark is none {
    needs_a_mark(plan, record, step)
  } else {
    was_required(record, step) or was_overdue_at_a_call(plan, record, step)
  }

  claim (outcome is :doubt(:unseen)) == (mark is some(:unseen))
  claim (outcome is :doubt(:unmarked)) == (mark is none and is_wanted)
  claim (outcome is :not_needed) == (mark is none | some(:missed) and not is_wanted)
  claim if outcome is :correct { mark is some(:done(_)) }
  claim if outcome is :mistake(:missed) { mark is some(:missed) }
}

// Whether the start, a call or another step gave the cue, a step is late exactly when it takes
// longer than it's allowed, and by the excess. It's correct only if it was in time whenever an
// unseen step was done.
pub proof fn a_deadline_runs_from_the_cue(
  plan: Plan,
  record: Record,
  step: Step,
  at: Time,
  cued: Time,
  seconds: drill.Seconds,
) {
  require record.marks.get(step.id) == some(Mark.done(at)) and was_allowed(record, step, at)
  require step.within == some(seconds) and was_cued_at(plan, record, step, cued, at)

  spec outcome = judge(plan, record, step)
  spec overrun = at - cued - seconds * 10
  claim if overrun > 0 {
    outcome is :mistake(:late(by)) and by == overrun
  } else if was_cued_since(plan, record, step, at - seconds * 10, at) {
    outcome is :correct
  } else {
    outcome is :doubt(:untimed(_))
  }

  any_order_that_satisfies_the_drill_is_accepted(plan, record, step, at)
  cue_is_found(plan, record, step, cued, at)
  earliest_cue_is_found(plan, record, step, at - seconds * 10, at)
}

// A step has no deadline while all that it waits for are responses that haven't been called for.
pub proof fn an_uncalled_response_starts_no_deadline(
  plan: Plan,
  record: Record,
  step: Step,
  at: Time,
) {
  require record.marks.get(step.id) == some(Mark.done(at)) and was_allowed(record, step, at)
  require waited_only_for_uncalled(plan, record, step, at)

  claim judge(plan, record, step) is :correct
}

// Whatever became of a response, whoever waits for it has all their time after its call. Only an
// omission that was overdue without it is a mistake sooner.
pub proof fn a_response_starts_no_deadline_before_its_call(
  plan: Plan,
  record: Record,
  step: Step,
  response: Step,
  called: Time,
) {
  require plan.steps.has(response) and step.after.has(response.id)
  require response.condition is :if_called(id) and record.calls.get(id) == called

  spec outcome = judge(plan, record, step)
  claim if record.marks.get(step.id) is some(:done(at)) and step.within is some(seconds) {
    if called <= at <= called + seconds * 10 { outcome is not :mistake(:late(_)) }
  }

  claim if step.within is some(seconds) and called <= record.length < called + seconds * 10 {
    outcome is not :mistake(:missed) or was_overdue_at_a_call(plan, record, step)
  }

  prove if called <= record.length { earliest_cue(plan, record, step, record.length) >= called }
  prove if called <= record.length
      and not plan.steps.any(
        earlier => step.after.has(earlier.id) and facts.is_outstanding(record, earlier)
      )
      and was_required(record, step) {
    cue_as_of(plan, record, step, record.length) is some(cued) and cued >= called
  }
}

// However late a colleague is, whoever follows within their own allowance isn't called late.
pub proof fn nobody_is_late_for_waiting(
  plan: Plan,
  record: Record,
  step: Step,
  at: Time,
  earlier: Step,
  acted: Time,
) {
  require plan.steps.has(earlier) and step.after.has(earlier.id)
  require record.marks.get(earlier.id) == some(Mark.done(acted))
  require was_allowed(record, earlier, acted) and acted <= at
  require record.marks.get(step.id) == some(Mark.done(at))
  require step.within is some(seconds) and at - acted <= seconds * 10

  claim judge(plan, record, step) is not :mistake(:late(_))
}

// Whoever or whatever gave the cue, a step that wasn't done is excused if the clock was stopped
// before its deadline, or within 15 seconds if it has none, unless it was overdue before a call put
// that off. Otherwise it's the trainee's mistake.
pub proof fn nobody_is_charged_while_they_had_time(
  plan: Plan,
  record: Record,
  step: Step,
  cued: Time,
) {
  require record.marks.get(step.id) == some(Mark.missed) and was_required(record, step)
  require was_cued_at(plan, record, step, cued, record.length)

  spec had_time = record.length - cued < (step.within else 15) * 10
    and not was_overdue_at_a_call(plan, record, step)
  claim if had_time { judge(plan, record, step) is :doubt(:cut_short) }
  claim if not had_time { judge(plan, record, step) is :mistake(:missed) }

  cue_is_found(plan, record, step, cued, record.length)
}

// Once a step's time has been up, it needs a mark, and leaving it out is the trainee's mistake,
// whatever is called afterward.
pub proof fn a_call_never_excuses_an_overdue_omission(
  plan: Plan,
  record: Record,
  step: Step,
  now: Time,
) {
  require now <= record.length and was_due_by(plan, record, step, now)

  spec mark = record.marks.get(step.id)
  claim if mark is none { judge(plan, record, step) is :doubt(:unmarked) }
  claim if mark is some(:missed) { judge(plan, record, step) is :mistake(:missed) }

  if step.condition is :unless_called(id) and record.calls.get(id) is some(called) {
    // It was still due just before its ban, unless an earlier call had already come too late.
    stays_due(plan, record, step, now, called - 1)
  } else {
    stays_due(plan, record, step, now, record.length)
    prove every cued: Time {
      if mark is some(:missed)
          and was_cued_at(plan, record, step, cued, record.length)
          and cued + (step.within else 15) * 10 <= record.length {
        judge(plan, record, step) is :mistake(:missed)
      }
    } by {
      nobody_is_charged_while_they_had_time(plan, record, step, cued)
    }
  }
}

// A step that never had anything to wait for has no deadline, and so has 15 seconds from the start.
pub proof fn a_step_with_no_cue_to_come_is_timed_from_the_start(
  plan: Plan,
  record: Record,
  step: Step,
) {
  require record.marks.get(step.id) == some(Mark.missed) and was_required(record, step)
  require waited_only_for_uncalled(plan, record, step, record.length) and fits_the_clock(record)

  spec outcome = judge(plan, record, step)
  claim if record.length < 150 {
    outcome is :doubt(:cut_short)
  } else {
    outcome is :mistake(:missed)
  }

  prove cue_as_of(plan, record, step, record.length) is none
}
