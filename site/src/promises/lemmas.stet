// Lemmas that tie the judge's cues to the marks. Nothing here is a rule of its own.
part of promises

proof fn cue_is_found(plan: Plan, record: Record, step: Step, cued: Time) {
  require was_cued_at(plan, record, step, cued, moment_of(record, step))
  require step.condition is not :if_called(_) or was_allowed(record, step, moment_of(record, step))

  claim cue(plan, record, step) == cued
}

proof fn earliest_cue_is_found(plan: Plan, record: Record, step: Step, since: Int) {
  require was_in_order(plan, record, step, moment_of(record, step))
  require was_allowed(record, step, moment_of(record, step))

  claim (earliest_cue(plan, record, step) >= since)
    == was_cued_since(plan, record, step, since, moment_of(record, step))
}
