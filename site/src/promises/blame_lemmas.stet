// What the proofs in blame.stet rest on. Nothing here is a rule of its own.
part of judge

// Whether the chain that leads to a step may have broken at this link.
spec fn is_cause(plan: Plan, record: Record, step: Step, link: Step) -> Bool {
  (link == step or waited_for(plan.steps, record, step, link)) and is_free(plan, record, link)
}

spec fn is_free(plan: Plan, record: Record, step: Step) -> Bool {
  every earlier in plan.steps {
    not (step.after.has(earlier.id) and was_left_out(record, earlier))
  }
}

// Whether there was still time for a step, or for one that it was waiting for.
spec fn was_cut_short(plan: Plan, record: Record, step: Step) -> Bool {
  any link: Step {
    (link == step or waited_for(plan.steps, record, step, link)) and had_time(plan, record, link)
  }
}

spec fn is_own_doing(plan: Plan, record: Record, step: Step) -> Bool {
  not was_cut_short(plan, record, step) and every link: Step {
    if is_cause(plan, record, step, link) { link.station == step.station }
  }
}

spec fn is_their_omission(plan: Plan, record: Record, step: Step, cause: Step) -> Bool {
  is_cause(plan, record, step, cause)
    and cause.station != step.station
    and was_left_out(record, cause)
}

spec fn is_fair_to_name(plan: Plan, record: Record, step: Step, named: Step) -> Bool {
  is_their_omission(plan, record, step, named)
    and not was_cut_short(plan, record, named)
    and (is_own_doing(plan, record, named) or every other: Step {
      if is_their_omission(plan, record, step, other) { not is_own_doing(plan, record, other) }
    })
}

proof fn waits_directly(steps: [Step], record: Record, waiting: Step, earlier: Step) {
  require steps.has(earlier) and waiting.after.has(earlier.id) and is_outstanding(record, earlier)

  claim waited_for(steps, record, waiting, earlier)

  if steps[steps.size - 1] != earlier {
    waits_directly(steps[..steps.size - 1], record, waiting, earlier)
  }
}

proof fn waits_through(steps: [Step], record: Record, waiting: Step, between: Step, earlier: Step) {
  require waits_only_for_earlier(steps)
  require waited_for(steps, record, waiting, between)
    and waited_for(steps, record, between, earlier)

  claim waited_for(steps, record, waiting, earlier)

  spec last = steps[steps.size - 1]
  spec rest = steps[..steps.size - 1]

  // Nothing waits for a drill's last step, so a chain that starts among the rest stays there.
  prove not between.after.has(last.id)
  if waited_for(rest, record, waiting, between) {
    waits_through(rest, record, waiting, between, earlier)
  } else if last != between {
    waits_through(rest, record, last, between, earlier)
  }
}

// Follows omissions back from the step at this position, to one that was free to go ahead.
spec fn first_omission(plan: Plan, record: Record, at: Int) -> Step {
  require waits_only_for_earlier(plan.steps) and 0 <= at < plan.steps.size
  decreases at
  claim is_cause(plan, record, plan.steps[at], result)
  claim result == plan.steps[at] or was_left_out(record, result)

  step = plan.steps[at]
  before = plan.steps.find_where(
    earlier => step.after.has(earlier.id) and was_left_out(record, earlier)
  ) else return step
  found = first_omission(plan, record, before)
  proof waits_directly(plan.steps, record, step, plan.steps[before])
  if found != plan.steps[before] {
    proof waits_through(plan.steps, record, step, plan.steps[before], found)
  }

  found
}

proof fn causes_carry_over(plan: Plan, record: Record, waiting: Step, earlier: Step) {
  require waits_only_for_earlier(plan.steps) and waited_for(plan.steps, record, waiting, earlier)

  claim every link: Step {
    if is_cause(plan, record, earlier, link) { is_cause(plan, record, waiting, link) }
  }

  claim if was_cut_short(plan, record, earlier) { was_cut_short(plan, record, waiting) }

  prove every link: Step {
    if waited_for(plan.steps, record, earlier, link) {
      waited_for(plan.steps, record, waiting, link)
    }
  } by {
    waits_through(plan.steps, record, waiting, earlier, link)
  }
}

proof fn an_omission_is_judged_by_its_causes(plan: Plan, record: Record, step: Step) {
  require waits_only_for_earlier(plan.steps) and was_left_out(record, step)

  spec outcome = judge(plan, record, step)
  claim outcome is :mistake(:missed) | :doubt(:blocked(_) | :cue_unseen(_) | :cut_short)
  claim (outcome is :mistake(:missed)) == is_own_doing(plan, record, step)
  claim if outcome is :doubt(:cut_short) { was_cut_short(plan, record, step) }

  prove every link: Step {
    if is_cause(plan, record, step, link) and was_cut_short(plan, record, link) {
      was_cut_short(plan, record, step)
    }
  } by {
    if link != step { causes_carry_over(plan, record, step, link) }
  }
}

proof fn what_is_named(plan: Drill, record: Record, step: Step, named: Step) {
  require plan.steps.has(named) and judge(plan, record, step) == Outcome.doubt(:blocked(named.id))

  claim is_fair_to_name(plan, record, step, named)

  prove every other in plan.steps {
    if other.id == named.id { other == named }
  }
}

proof fn time_left_is_in_the_record(plan: Plan, record: Record, step: Step) {
  require fits_the_clock(record) and is_outstanding(record, step) and had_time(plan, record, step)

  claim had_time_left(plan, record, step)

  if cue_as_of(plan, record, step, record.length) is some(cued) {
    prove facts.was_cued_at(plan, record, step, cued, record.length)
  }
}
