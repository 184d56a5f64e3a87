// Lemmas that tie the judge's cues to the marks. Nothing here is a rule of its own.
part of promises

proof fn cue_is_found(plan: Plan, record: Record, step: Step, cued: Time, now: Time) {
  require was_cued_at(plan, record, step, cued, now)
  require step.condition is not :if_called(_) or was_allowed(record, step, now)

  claim cue_as_of(plan, record, step, now) == cued
}

proof fn earliest_cue_is_found(plan: Plan, record: Record, step: Step, since: Int, now: Time) {
  require was_in_order(plan, record, step, now)
  require was_allowed(record, step, now)

  claim (earliest_cue(plan, record, step, now) >= since)
    == was_cued_since(plan, record, step, since, now)
}

// Only a call that forbids a step, or gives it a response to wait for, can take its deadline away.
proof fn stays_due(plan: Plan, record: Record, step: Step, now: Time, later: Time) {
  require now <= later and was_due_by(plan, record, step, now)
  decreases later - now

  claim was_due_by(plan, record, step, later) or was_overdue_at_a_call(plan, record, step)

  if now < later and not was_overdue_at_a_call(plan, record, step) {
    stays_due(plan, record, step, now + 1, later)
  }
}

proof fn a_finding_takes_only_its_own_ruling(
  plan: Plan,
  record: Record,
  rulings: Map<StepId, Ruling>,
  step: Step,
) {
  require rulings.get(step.id) == record.rulings.get(step.id)

  spec other = Record { ..record, rulings }
  claim counts_as(plan, other, step) == counts_as(plan, record, step)
}
