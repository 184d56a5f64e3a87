// Traces the time that a trainee lost because colleagues overran their deadlines.
import ./close_calls { finding }
import ./cue { called_at, cue, gate, moment_of }
import ./drill { Drill, Plan, StationId, Step, StepId }
import ./judge { Outcome }
import ./record { Record }

// A delay, at the step where a colleague passed it on. Its sources are the colleagues' late steps
// that led up to it, earliest first.
pub data Holdup { step: Step, length: Int, sources: List<Overrun> }
pub data Overrun { step: Step, by: Int }

// For each step, how much sooner its cue would have come if this station's colleagues had all met
// their deadlines. A late colleague costs nothing while the step is waiting for something else too.
pub fn time_lost(plan: Plan, record: Record, station: StationId) -> Map<StepId, Int> {
  var lost = Map<StepId, Int>()
  var could_be_sooner = Map<StepId, Int>()
  for step in plan.steps {
    // Whoever had no cue, or went ahead of it, lost no time by waiting.
    cued = cue(plan, record, step) else continue
    if record.done_at(step.id) is some(at) and at < cued { continue }

    found = finding(plan, record, step)
    if not has_waited(found.as_recorded) { continue }

    wait = cued - soonest_cue(plan, record, step, could_be_sooner)
    lost[step.id] = wait

    // Only a call can release those that waited for an omission, and that would have come no
    // sooner.
    if record.done_at(step.id) is none { continue }
    passed_on = if step.station == station { 0 } else { overrun(found.outcome) }
    could_be_sooner[step.id] = wait + passed_on
  }

  lost
}

pub fn holdups(plan: Drill, record: Record, station: StationId) -> List<Holdup> {
  claim every holdup in result {
    holdup.step.station == station
      and every source in holdup.sources { is_colleagues_overrun(plan, record, station, source) }
  }

  lost = time_lost(plan, record, station)
  var found = List<Holdup>()
  for step in plan.steps_of(station) {
    giver = delay_giver(plan, record, station, lost, step) else continue
    if giver.station == station { continue }

    // One delay can reach a trainee at several steps, and listing each would make it look longer.
    length = lost[step.id]
    sources = overruns_before(plan, record, lost, step)
    if found.any(listed => listed.sources == sources and listed.length >= length) { continue }
    found.push(Holdup { step, length, sources })
  }

  found
}

// Nobody is said to have held a trainee up but a colleague, whose own finding is that they were
// late by just that much.
spec fn is_colleagues_overrun(
  plan: Plan,
  record: Record,
  station: StationId,
  source: Overrun,
) -> Bool {
  plan.steps.has(source.step)
    and source.step.station != station
    and own_lateness(plan, record, source.step) == source.by
}

// By how much a step is found late, if that's its trainee's mistake.
pub spec fn own_lateness(plan: Plan, record: Record, step: Step) -> Int? {
  opaque

  if finding(plan, record, step).outcome is :mistake(:late(by)) { by } else { none }
}

// The earlier step that was the last to be done, and so gave this one its cue. In a tie, it's a
// colleague's.
pub fn cue_giver(plan: Plan, record: Record, step: Step) -> Step? {
  claim if result is some(giver) { plan.steps.has(giver) and step.after.has(giver.id) }

  cue_givers(plan, record, step).min_by(giver => giver.station == step.station)
}

// The earlier step that passed a delay on to this one, given the station's `time_lost`. In a tie,
// nobody waited the longer for a late step if another was on time, nor for more than the least that
// one was held up.
fn delay_giver(
  plan: Plan,
  record: Record,
  station: StationId,
  lost: Map<StepId, Int>,
  step: Step,
) -> Step? {
  claim if result is some(giver) { plan.steps.has(giver) }

  if (lost.get(step.id) else 0) == 0 { return none }

  cue_givers(plan, record, step).min_by(giver => {
    is_late = colleagues_overrun(plan, record, station, giver) > 0
    (is_late, lost[giver.id], giver.station == step.station)
  })
}

// The earlier steps that were done at the moment of this one's cue.
fn cue_givers(plan: Plan, record: Record, step: Step) -> List<Step> {
  cued = cue(plan, record, step) else return []
  plan.prerequisites(step).filter(earlier => {
    record.done_at(earlier.id) == cued
      and gate(record, earlier, moment_of(plan, record, step)) == :open(cued)
  })
}

// A step that was needless or against a call, or that the record says too little of, wasn't held
// up. That goes by the recorded time, whatever is ruled.
fn has_waited(outcome: Outcome) -> Bool {
  outcome is :correct | :mistake(:late(_) | :missed) | :doubt(:cut_short)
}

// A close call's lateness counts only once it's ruled the trainee's mistake.
fn overrun(outcome: Outcome) -> Int {
  if outcome is :mistake(:late(by)) { by } else { 0 }
}

fn colleagues_overrun(plan: Plan, record: Record, station: StationId, step: Step) -> Int {
  if step.station == station { 0 } else { overrun(finding(plan, record, step).outcome) }
}

fn soonest_cue(plan: Plan, record: Record, step: Step, could_be_sooner: Map<StepId, Int>) -> Int {
  var soonest: Int = called_at(record, step) else 0
  for earlier in plan.prerequisites(step) {
    if gate(record, earlier, moment_of(plan, record, step)) is :open(at) {
      soonest = max(soonest, at - (could_be_sooner.get(earlier.id) else 0))
    }
  }

  soonest
}

// Follows a delay back from a step to where it began, and collects the colleagues' late steps.
fn overruns_before(
  plan: Drill,
  record: Record,
  lost: Map<StepId, Int>,
  step: Step,
) -> List<Overrun> {
  claim every source in result { is_colleagues_overrun(plan, record, step.station, source) }

  var found = List<Overrun>()
  var giver = delay_giver(plan, record, step.station, lost, step)
  while giver is some(link) {
    invariant if giver is some(next) { plan.steps.has(next) }

    by = colleagues_overrun(plan, record, step.station, link)
    if by > 0 {
      prove own_lateness(plan, record, link) == by
      found.push(Overrun { step: link, by })
    }

    giver = delay_giver(plan, record, step.station, lost, link)
  }

  found.reversed()
}
