// Traces the time that a trainee lost because colleagues overran their deadlines.
import ./close_calls { Finding, finding }
import ./cue { called_at, cue, cue_givers, gate, moment_of }
import ./drill { Drill, Plan, StationId, Step, StepId }
import ./judge { Outcome }
import ./record { Record }

// A colleague's step that was late. A close call counts only once it's ruled their mistake.
pub data Overrun { step: Step, by: Int }

// How a station's colleagues delayed one step. `lost` is how much sooner its cue would have come if
// they had all met their deadlines, and `overrun` is what the step itself then added.
pub data Delay { lost: Int, overrun: Overrun? }

// A delay, at the step where a colleague passed it on. Its sources are the colleagues' late steps
// that led up to it, earliest first.
pub data Holdup { step: Step, length: Int, sources: List<Overrun> }

// The delay at each step that waited for its cue, whoever's step it is. A late colleague costs
// nothing while the step is waiting for something else too.
pub fn delays(plan: Plan, record: Record, station: StationId) -> Map<StepId, Delay> {
  claim blames_only_colleagues(plan, record, station, result)

  var found = Map<StepId, Delay>()
  for step in plan.steps {
    // Whoever had no cue, or went ahead of it, lost no time by waiting.
    cued = cue(plan, record, step) else continue
    if record.done_at(step.id) is some(at) and at < cued { continue }

    Finding { as_recorded, outcome, .. } = finding(plan, record, step)
    if not has_waited(as_recorded) { continue }

    lost = cued - soonest_cue(plan, record, step, found)
    overrun: Overrun? = match outcome {
      :mistake(:late(by)) if step.station != station => Overrun { step, by }
      else => none
    }

    found[step.id] = Delay { lost, overrun }
  }

  found
}

// A step that was needless or against a call, or that the record says too little of, wasn't held
// up. That goes by the recorded time, whatever is ruled.
fn has_waited(as_recorded: Outcome) -> Bool {
  as_recorded is :correct | :mistake(:late(_) | :missed) | :doubt(:cut_short)
}

// When a step's cue would have come without the delays at the steps before it.
fn soonest_cue(plan: Plan, record: Record, step: Step, found: Map<StepId, Delay>) -> Int {
  var soonest: Int = called_at(record, step) else 0
  for earlier in plan.prerequisites(step) {
    :open(at) = gate(record, earlier, moment_of(plan, record, step)) else continue

    // Only a call can release those that waited for a step that wasn't done, and that would have
    // come no sooner.
    saved = match found.get(earlier.id) {
      some(delay) if record.done_at(earlier.id) is not none =>
        delay.lost + (delay.overrun?.by else 0)
      else => 0
    }

    soonest = max(soonest, at - saved)
  }

  soonest
}

pub fn holdups(plan: Drill, record: Record, station: StationId) -> List<Holdup> {
  claim every holdup in result {
    holdup.step.station == station
      and every source in holdup.sources { is_colleagues_overrun(plan, record, station, source) }
  }

  found = delays(plan, record, station)
  var listed = List<Holdup>()
  for step in plan.steps_of(station) {
    giver = passed_on_by(plan, record, found, step) else continue
    if giver.station == station { continue }

    // One delay can reach a trainee at several steps, and listing each would make it look longer.
    length = found[step.id].lost
    sources = overruns_up_to(plan, record, found, giver)
    if listed.any(other => other.sources == sources and other.length >= length) { continue }
    listed.push(Holdup { step, length, sources })
  }

  listed
}

// The earlier step that passed a delay on to this one, if it lost any time.
fn passed_on_by(plan: Plan, record: Record, found: Map<StepId, Delay>, step: Step) -> Step? {
  if (found.get(step.id)?.lost else 0) == 0 { return none }

  cue_givers(plan, record, step).min_by(giver => {
    // The cue could have come sooner only if each of its givers could have, so each has an entry.
    delay = found.get(giver.id) else panic("whatever gave a delayed cue has a delay")

    // In a tie, nobody waited the longer for a late step if another was on time, nor for more than
    // the least that one was held up.
    is_late = delay.overrun is not none
    (is_late, delay.lost)
  })
}

// Follows a delay back from the step that passed it on, and collects the colleagues' late steps.
fn overruns_up_to(
  plan: Drill,
  record: Record,
  found: Map<StepId, Delay>,
  last: Step,
) -> List<Overrun> {
  claim every source in result {
    any _, delay in found { delay.overrun == source }
  }

  var sources = List<Overrun>()
  var giver: Step? = last
  while giver is some(link) {
    if found[link.id].overrun is some(overrun) { sources.push(overrun) }
    giver = passed_on_by(plan, record, found, link)
  }

  sources.reversed()
}

spec fn blames_only_colleagues(
  plan: Plan,
  record: Record,
  station: StationId,
  found: Map<StepId, Delay>,
) -> Bool {
  every _, delay in found {
    if delay.overrun is some(source) { is_colleagues_overrun(plan, record, station, source) }
  }
}

// Nobody is said to have held a trainee up but a colleague, whose own finding is that they were
// late by just that much.
spec fn is_colleagues_overrun(
  plan: Plan,
  record: Record,
  station: StationId,
  source: Overrun,
) -> Bool {
  plan.steps.has(source.step)
    and source.step.station != station
    and own_lateness(plan, record, source.step) == source.by
}

// By how much a step is found late, if that's its trainee's mistake.
pub spec fn own_lateness(plan: Plan, record: Record, step: Step) -> Int? {
  opaque

  if finding(plan, record, step).outcome is :mistake(:late(by)) { by } else { none }
}
