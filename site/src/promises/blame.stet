// Whose fault it is that a step wasn't done.
part of judge

// Whether a step was left out, and isn't one that had its cue and ran out of time before a call
// gave it something more to wait for.
spec fn is_open_to_excuse(plan: Plan, record: Record, step: Step) -> Bool {
  was_left_out(record, step) and not was_overdue_at_a_call(plan, record, step)
}

// Whoever is left waiting by a colleague makes no mistake by not acting, however long the chain is.
// That stops only where the colleague was in turn waiting for a step that this trainee left out.
pub proof fn nobody_is_charged_for_want_of_a_cue(
  plan: Drill,
  record: Record,
  step: Step,
  theirs: Step,
) {
  require is_open_to_excuse(plan, record, step)
  require waited_for(plan.steps, record, step, theirs) and theirs.station != step.station
  require every own in plan.steps {
    if own.station == step.station and was_left_out(record, own) {
      not waited_for(plan.steps, record, theirs, own)
    }
  }

  claim judge(plan, record, step) is :doubt(_)

  an_omission_is_judged_by_its_chain(plan, record, step)

  // The colleague's chain starts with a gap, or with an omission that isn't this trainee's.
  waits_carry_over(plan, record, step, theirs)
  spec first = start_of_chain(plan, record, plan.steps.find(theirs) else 0)
  prove waited_for(plan.steps, record, step, first)
  if was_left_out(record, first) {
    prove first.station != step.station
    prove standing(plan, record, first) is :overdue | :in_time | :out_of_time
    prove was_blocked(plan, record, step) or was_cut_short(plan, record, step)
  }
}

// A step that wasn't seen may have been done just before the stop, or never, whoever's it is.
pub proof fn nobody_is_charged_over_what_was_not_seen(
  plan: Plan,
  record: Record,
  step: Step,
  gap: Step,
) {
  require is_open_to_excuse(plan, record, step) and waited_for(plan.steps, record, step, gap)
  require record.marks.get(gap.id) is none | some(:unseen)

  claim judge(plan, record, step) is :doubt(_)

  an_omission_is_judged_by_its_chain(plan, record, step)
}

// If a step waited for any colleague's own omission, it's put down to a colleague. The next claim
// says that what's named is such an omission too.
pub proof fn a_colleagues_real_omission_is_named(
  plan: Drill,
  record: Record,
  step: Step,
  theirs: Step,
) {
  require is_open_to_excuse(plan, record, step)
  require waited_for(plan.steps, record, step, theirs) and theirs.station != step.station
  require judge(plan, record, theirs) is :mistake(:missed)

  claim judge(plan, record, step) is :doubt(:blocked(_))

  an_omission_is_judged_by_its_chain(plan, record, theirs)
  an_omission_is_judged_by_its_chain(plan, record, step)

  // An overdue omission breaks the chain itself. Any other follows one that does.
  spec first = start_of_chain(plan, record, plan.steps.find(theirs) else 0)
  if not was_overdue_at_a_call(plan, record, theirs) {
    prove waited_for(plan.steps, record, step, first)
    prove broke_the_chain(plan, record, first)
  }
}

// What's named is a step of the drill that this one waited for, and a colleague's own omission.
pub proof fn nobody_is_blamed_for_what_they_could_not_help(
  plan: Plan,
  record: Record,
  step: Step,
  blamed: StepId,
) {
  require judge(plan, record, step) == Outcome.doubt(:blocked(blamed))

  claim any named in plan.steps {
    named.id == blamed
      and waited_for(plan.steps, record, step, named)
      and named.station != step.station
      and was_left_out(record, named)
      and (if judge(plan, record, named) returns outcome { outcome is :mistake(:missed) })
  }
}

// Whatever else a step still waited for, its time can't have begun before something that it waits
// for was seen to happen. Only the 15 seconds are lost where an earlier step was left out.
pub proof fn nobody_is_charged_before_their_time_can_have_run_out(
  plan: Plan,
  record: Record,
  step: Step,
  pending: Step,
) {
  require is_open_to_excuse(plan, record, step) and fits_the_clock(record)
  require plan.steps.has(pending) and step.after.has(pending.id) and is_outstanding(record, pending)
  require cannot_have_run_out(plan, record, step)

  claim judge(plan, record, step) is :doubt(_)

  prove earliest_cue(plan, record, step, record.length) + (step.within else 15) * 10 > record.length
  prove had_time(plan, record, step)
}

// The clock's excuse passes down a chain, unless a colleague's omission is named instead.
pub proof fn what_waited_for_an_excused_step_is_excused(
  plan: Drill,
  record: Record,
  step: Step,
  earlier: Step,
) {
  require is_open_to_excuse(plan, record, step) and waited_for(plan.steps, record, step, earlier)
  require judge(plan, record, earlier) is :doubt(:cut_short)

  claim judge(plan, record, step) is :doubt(:cut_short | :blocked(_))

  an_omission_is_judged_by_its_chain(plan, record, earlier)
  an_omission_is_judged_by_its_chain(plan, record, step)
  waits_carry_over(plan, record, step, earlier)
}

// An omission is let off only for a reason that's in the record: time was left, for this step or
// one that it waited for and that wasn't overdue, or it waited for a colleague, or for a step that
// wasn't seen.
pub proof fn no_omission_is_excused_without_cause(plan: Drill, record: Record, step: Step) {
  require was_left_out(record, step) and fits_the_clock(record)

  spec outcome = judge(plan, record, step)
  claim outcome is :mistake(:missed) | :doubt(:cut_short | :cue_unseen(_) | :blocked(_))
  claim if outcome is :doubt(:cut_short) {
    any link: Step {
      (link == step or waited_for(plan.steps, record, step, link))
        and is_open_to_excuse(plan, record, link)
        and had_time_left(plan, record, link)
    }
  }

  claim if outcome is :doubt(:cue_unseen(id)) {
    any gap in plan.steps {
      gap.id == id and waited_for(plan.steps, record, step, gap) and not was_left_out(record, gap)
    }
  }

  prove every link: Step {
    if (link == step or waited_for(plan.steps, record, step, link))
        and had_time(plan, record, link) {
      had_time_left(plan, record, link)
    }
  } by {
    time_left_is_in_the_record(plan, record, link)
  }
}

// An omission that had no time left is a mistake, if all that it waited for are its trainee's own.
pub proof fn a_trainees_own_omissions_excuse_nothing(plan: Drill, record: Record, step: Step) {
  require was_left_out(record, step) and fits_the_clock(record)
  require not had_time_left(plan, record, step)
  require every own in plan.steps {
    if waited_for(plan.steps, record, step, own) {
      own.station == step.station and judge(plan, record, own) is :mistake(:missed)
    }
  }

  claim judge(plan, record, step) is :mistake(:missed)

  an_omission_is_judged_by_its_chain(plan, record, step)
  if had_time(plan, record, step) { time_left_is_in_the_record(plan, record, step) }
  prove every own in plan.steps {
    if waited_for(plan.steps, record, step, own) {
      was_left_out(record, own) and not had_time(plan, record, own)
    }
  } by {
    an_omission_is_judged_by_its_chain(plan, record, own)
  }
}
