// SPEC.md's three rules, which are proved for every drill and record. The other rules that an
// assessor and her trainees rely on are in promises/:
//
// - steps.stet says how one step is judged at its recorded time.
// - blame.stet says whose fault it is that a step wasn't done.
// - rulings.stet says which steps are close calls, and what a ruling does.
// - results.stet says how the findings add up to a result.
// - debriefs.stet says what a debrief may hold against a trainee.
//
// Each `pub proof fn` is a rule, and any other is only a lemma. The rules are worded in terms of
// the marks themselves, through facts.stet, so that they don't share a slip with the judge.
import ./close_calls { finding, is_close }
import ./cue { cue_as_of, earliest_cue }
import ./drill { Plan, StationId, Step, StepId }
import ./facts { was_allowed, was_called, was_cued_at, was_cued_since, was_in_order, was_required }
import ./facts { is_unseen, needs_a_mark, waited_only_for_uncalled, was_due_by }
import ./facts { fits_the_clock, was_left_out, was_overdue_at_a_call, was_still_to_do }
import ./judge { Mistake, Outcome, judge }
import ./record { Mark, Record, Ruling, Time }
import ./verdict { counts_as, crew_verdict, is_mistake, reason, stand_in_gap, verdict }

part promises/lemmas
part promises/results
part promises/steps

// 1. Any order that satisfies the drill's stated dependencies is accepted.
//
// A step that comes after all that it waits for is accepted, whatever the order of the rest, and
// only its deadline can count against it. No other step is ever called correct.
pub proof fn any_order_that_satisfies_the_drill_is_accepted(
  plan: Plan,
  record: Record,
  step: Step,
  at: Time,
) {
  require record.marks.get(step.id) == some(Mark.done(at))

  spec outcome = judge(plan, record, step)
  spec is_accepted = outcome is :correct | :mistake(:late(_)) | :doubt(:untimed(_))
  claim is_accepted == (was_in_order(plan, record, step, at) and was_allowed(record, step, at))
  claim if step.within is none { is_accepted == (outcome is :correct) }
}

// 2. A deadline that depends on a colleague starts when that colleague acts.
//
// Where `last` is the last to be done of the steps that this one waits for, the deadline runs from
// exactly then, unless a complication is called between the two.
pub proof fn a_deadline_starts_when_the_colleague_acts(
  plan: Plan,
  record: Record,
  step: Step,
  at: Time,
  last: Step,
  acted: Time,
  seconds: drill.Seconds,
) {
  require plan.steps.has(last) and step.after.has(last.id)
  require record.marks.get(last.id) == some(Mark.done(acted)) and was_allowed(record, last, acted)
  require record.marks.get(step.id) == some(Mark.done(at)) and acted <= at
  require step.within == some(seconds) and was_allowed(record, step, at)
  require was_in_order(plan, record, step, acted)
  require every _, called in record.calls { called <= acted or called > at }

  spec outcome = judge(plan, record, step)
  spec overrun = at - acted - seconds * 10
  claim if overrun <= 0 {
    outcome is :correct
  } else {
    outcome is :mistake(:late(by)) and by == overrun
  }

  // This is a case of the general rule, in which the cue was seen.
  prove facts.released_at(record, last, at) == acted
  a_deadline_runs_from_the_cue(plan, record, step, at, acted, seconds)
}

// 3. A critical action marked as unseen makes the assessment incomplete and can never yield a pass.
//
// That goes for the crew even if the step is a stand-in's.
pub proof fn an_unseen_critical_step_never_passes(
  plan: Plan,
  record: Record,
  stand_ins: Set<StationId>,
  step: Step,
) {
  require plan.steps.has(step) and step.is_critical
  require record.marks.get(step.id) == some(Mark.unseen)

  claim verdict(plan, record, step.station) is :incomplete
  claim if plan.stations.any(station => station.id == step.station) {
    crew_verdict(plan, record, stand_ins) is :incomplete
  }
}
