// What the proofs in blame.stet rest on. Nothing here is a rule of its own.
part of judge

// Whether a step waited for a colleague's that broke the chain.
spec fn was_blocked(plan: Plan, record: Record, step: Step) -> Bool {
  any link in plan.steps {
    waited_for(plan.steps, record, step, link)
      and link.station != step.station
      and broke_the_chain(plan, record, link)
  }
}

// Whether there was still time for a step, or for an omission that it was waiting for.
spec fn was_cut_short(plan: Plan, record: Record, step: Step) -> Bool {
  had_time(plan, record, step) or any link in plan.steps {
    waited_for(plan.steps, record, step, link)
      and was_left_out(record, link)
      and had_time(plan, record, link)
  }
}

spec fn waited_for_a_gap(plan: Plan, record: Record, step: Step) -> Bool {
  any earlier in plan.steps {
    waited_for(plan.steps, record, step, earlier) and not was_left_out(record, earlier)
  }
}

proof fn waits_directly(steps: [Step], record: Record, waiting: Step, earlier: Step) {
  require steps.has(earlier) and waiting.after.has(earlier.id) and is_outstanding(record, earlier)

  claim waited_for(steps, record, waiting, earlier)

  if steps[steps.size - 1] != earlier {
    waits_directly(steps[..steps.size - 1], record, waiting, earlier)
  }
}

// A step that had all that it waits for directly was left waiting for nothing at all.
proof fn a_cued_step_has_no_chain(steps: [Step], record: Record, step: Step) {
  require every earlier in steps {
    not (step.after.has(earlier.id) and is_outstanding(record, earlier))
  }

  claim every link: Step { not waited_for(steps, record, step, link) }

  if not steps.is_empty() {
    a_cued_step_has_no_chain(steps[..steps.size - 1], record, step)
  }
}

proof fn waits_through(steps: [Step], record: Record, waiting: Step, between: Step, earlier: Step) {
  require waits_only_for_earlier(steps)
  require waited_for(steps, record, waiting, between)
    and waited_for(steps, record, between, earlier)

  claim waited_for(steps, record, waiting, earlier)

  spec last = steps[steps.size - 1]
  spec rest = steps[..steps.size - 1]

  // Nothing waits for a drill's last step, so a chain that starts among the rest stays there.
  prove not between.after.has(last.id)
  if waited_for(rest, record, waiting, between) {
    waits_through(rest, record, waiting, between, earlier)
  } else if last != between {
    waits_through(rest, record, last, between, earlier)
  }
}

// Follows outstanding steps back from the one at this position, to one that waited for nothing.
spec fn start_of_chain(plan: Plan, record: Record, at: Int) -> Step {
  require waits_only_for_earlier(plan.steps) and 0 <= at < plan.steps.size
  decreases at
  claim result == plan.steps[at] or waited_for(plan.steps, record, plan.steps[at], result)
  claim every earlier in plan.steps {
    not (result.after.has(earlier.id) and is_outstanding(record, earlier))
  }

  step = plan.steps[at]
  before = plan.steps.find_where(
    earlier => step.after.has(earlier.id) and is_outstanding(record, earlier)
  ) else return step
  found = start_of_chain(plan, record, before)
  proof waits_directly(plan.steps, record, step, plan.steps[before])
  if found != plan.steps[before] {
    proof waits_through(plan.steps, record, step, plan.steps[before], found)
  }

  found
}

proof fn waits_carry_over(plan: Plan, record: Record, waiting: Step, earlier: Step) {
  require waits_only_for_earlier(plan.steps) and waited_for(plan.steps, record, waiting, earlier)

  claim every link: Step {
    if waited_for(plan.steps, record, earlier, link) {
      waited_for(plan.steps, record, waiting, link)
    }
  } by {
    waits_through(plan.steps, record, waiting, earlier, link)
  }
}

proof fn an_omission_is_judged_by_its_chain(plan: Plan, record: Record, step: Step) {
  require was_left_out(record, step)

  spec outcome = judge(plan, record, step)
  claim if was_overdue_at_a_call(plan, record, step) {
    outcome is :mistake(:missed)
  } else if was_blocked(plan, record, step) {
    outcome is :doubt(:blocked(_))
  } else if was_cut_short(plan, record, step) {
    outcome is :doubt(:cut_short)
  } else if waited_for_a_gap(plan, record, step) {
    outcome is :doubt(:cue_unseen(_))
  } else {
    outcome is :mistake(:missed)
  }

  if standing(plan, record, step) is :in_time | :out_of_time {
    a_cued_step_has_no_chain(plan.steps, record, step)
  } else if standing(plan, record, step) is :waiting {
    prove is_omission(record, step)
    prove if not was_blocked(plan, record, step)
        and not was_cut_short(plan, record, step)
        and not waited_for_a_gap(plan, record, step) {
      excuse(plan, record, step) is none
    }
  }
}

proof fn time_left_is_in_the_record(plan: Plan, record: Record, step: Step) {
  require fits_the_clock(record) and is_outstanding(record, step) and had_time(plan, record, step)

  claim had_time_left(plan, record, step)

  if cue_as_of(plan, record, step, record.length) is some(cued) {
    prove facts.was_cued_at(plan, record, step, cued, record.length)
  }
}
