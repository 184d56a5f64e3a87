// Adds up the steps into a result for each trainee, and one for the crew.
import ./close_calls { finding }
import ./drill { Plan, StationId, Step }
import ./judge { Outcome, is_required }
import ./record { Record, Time, tenths_a_second }

pub table Verdict | label: Str {
  pass            | "Pass"
  not_passed      | "Not passed"
  incomplete      | "Incomplete"
}

// What decided a trainee's result. The first of these that applies is the one that's given.
pub table Reason    | verdict: Verdict {
  critical_unseen   | :incomplete
  record_unfinished | :incomplete
  needs_a_ruling    | :incomplete
  critical_mistake  | :not_passed
  too_many_slips    | :not_passed
  critical_in_doubt | :incomplete
  nothing_seen      | :incomplete
  met_the_standard  | :pass
}

pub fn reason(plan: Plan, record: Record, station: StationId) -> Reason {
  own = plan.steps_of(station)
  critical = own.filter(step => step.is_critical)
  if critical.any(step => counts_as(plan, record, step) is :doubt(:unseen)) {
    return :critical_unseen
  }

  if own.any(step => counts_as(plan, record, step) is :doubt(:unmarked)) {
    return :record_unfinished
  }

  if own.any(step => counts_as(plan, record, step) is :doubt(:unruled)) { return :needs_a_ruling }

  if critical.any(step => is_mistake(plan, record, step)) { return :critical_mistake }
  if own.count(step => is_mistake(plan, record, step)) > plan.allowed_slips {
    return :too_many_slips
  }

  if critical.any(step => counts_as(plan, record, step) is :doubt(_)) { return :critical_in_doubt }

  if own.all(step => record.done_at(step.id) is none) { return :nothing_seen }

  :met_the_standard
}

pub fn verdict(plan: Plan, record: Record, station: StationId) -> Verdict {
  reason(plan, record, station).verdict
}

// A result takes nothing else from a finding.
pub fn counts_as(plan: Plan, record: Record, step: Step) -> Outcome {
  finding(plan, record, step).outcome
}

pub fn is_mistake(plan: Plan, record: Record, step: Step) -> Bool {
  counts_as(plan, record, step) is :mistake(_)
}

// The drill's overall limit is the crew's to meet together, so it's in nobody's own result.
pub fn crew_verdict(plan: Plan, record: Record, stand_ins: Set<StationId>) -> Verdict {
  assessed = plan.stations.filter(station => not stand_ins.has(station.id))
  gap = stand_in_gap(plan, record, stand_ins)
  if gap is some(:critical_unseen | :record_unfinished)
      or assessed.any(station => verdict(plan, record, station.id) is :incomplete) {
    return :incomplete
  }

  all_passed = assessed.all(station => verdict(plan, record, station.id) is :pass)
  if not all_passed or time_over_limit(plan, record) > 0 { return :not_passed }

  match gap {
    none => :pass
    some(:critical_left_out) => :not_passed
    else => :incomplete
  }
}

// A crew needs no pass from a stand-in, but it can't pass with one of these among their steps. The
// first that applies is the one that's given.
pub type Gap =
  | critical_unseen
  | record_unfinished
  | critical_left_out  // It wasn't done, by the stand-in's own mistake.
  | critical_excused   // It wasn't done, and counts neither way.

pub fn stand_in_gap(plan: Plan, record: Record, stand_ins: Set<StationId>) -> Gap? {
  theirs = plan.steps.filter(step => stand_ins.has(step.station))
  if theirs.any(step => step.is_critical and record.is_unseen(step.id)) { return :critical_unseen }
  if theirs.any(step => counts_as(plan, record, step) is :doubt(:unmarked)) {
    return :record_unfinished
  }

  undone = theirs.filter(step => {
    step.is_critical and is_required(record, step) and record.done_at(step.id) is none
  })

  if undone.any(step => is_mistake(plan, record, step)) { return :critical_left_out }
  if undone.is_empty() { none } else { :critical_excused }
}

// When the crew's last step was done.
pub fn crew_time(plan: Plan, record: Record) -> Time {
  plan.steps.map(step => record.done_at(step.id) else 0).max() else 0
}

pub fn time_over_limit(plan: Plan, record: Record) -> Int {
  max(0, crew_time(plan, record) - plan.limit * tenths_a_second)
}
