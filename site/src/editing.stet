// The changes that can be made to a drill. Each leaves it sound, or is refused by giving none.
import ./drill { Complication, ComplicationId, Drill, Name, Plan, Station, StationId }
import ./drill { Step, StepId, can_follow }

// Adds a step, or replaces the one with its id.
pub fn with_step(plan: Drill, step: Step) -> Drill? {
  var steps = copy plan.steps
  if steps.find_where(other => other.id == step.id) is some(at) {
    steps[at] = step
  } else {
    steps.push(step)
  }

  Drill.of(Plan { ..plan, steps: try in_working_order(steps) })
}

// Moves a step to a station, above another step or else to the end. It goes no higher than the
// steps that it waits for allow.
pub fn with_step_moved(plan: Drill, id: StepId, station: StationId, above: StepId?) -> Drill? {
  moved = Step { ..(try plan.step(id)), station }
  var steps = plan.steps.filter(step => step.id != id)
  steps.insert(steps.find_where(step => step.id == above) else steps.size, moved)
  Drill.of(Plan { ..plan, steps: try in_working_order(steps) })
}

// Those that waited for the step wait for its prerequisites instead. Otherwise their deadlines
// would jump back to the start of the drill.
pub fn without_step(plan: Drill, id: StepId) -> Drill {
  removed = plan.step(id) else return plan
  var steps = plan.steps.filter(step => step.id != id)
  for edit step in steps {
    if not step.after.has(id) { continue }
    kept = step.after.filter(earlier => earlier != id and not removed.after.has(earlier))
    step.after = kept + removed.after
  }

  Plan { ..plan, steps }
}

pub fn with_station(plan: Drill, station: Station) -> Drill? {
  var stations = copy plan.stations
  if stations.find_where(other => other.id == station.id) is some(at) {
    stations[at] = station
  } else {
    stations.push(station)
  }

  Drill.of(Plan { ..plan, stations })
}

pub fn without_station(plan: Drill, id: StationId) -> Drill? {
  var rest = plan
  for step in plan.steps_of(id) { rest = without_step(rest, step.id) }

  Drill.of(Plan { ..rest, stations: rest.stations.filter(station => station.id != id) })
}

pub fn with_complication(plan: Drill, complication: Complication) -> Drill {
  var complications = copy plan.complications
  if complications.find_where(other => other.id == complication.id) is some(at) {
    complications[at] = complication
  } else {
    complications.push(complication)
  }

  Plan { ..plan, complications }
}

// What's left is the drill as it ran when this complication wasn't called. Nobody waited for its
// responses then, so they hand nothing on, and a step that waited only for them had no deadline.
pub fn without_complication(plan: Drill, id: ComplicationId) -> Drill {
  responses = plan.steps.filter(step => step.condition == :if_called(id)).map(step => step.id)
  var rest = Plan { ..plan, steps: plan.steps.filter(step => not responses.has(step.id)) }
  for edit step in rest.steps {
    if step.condition == :unless_called(id) { step.condition = :always }
    if step.after.is_empty() { continue }

    step.after.retain(earlier => not responses.has(earlier))
    if step.after.is_empty() and step.condition is not :if_called(_) { step.within = none }
  }

  rest.complications.retain(complication => complication.id != id)
  rest
}

// The steps that one could be made to wait for, which are those that don't depend on it.
pub fn possible_prerequisites(plan: Drill, id: StepId) -> List<Step> {
  var dependent: List<StepId> = [id]
  for step in plan.steps {
    if step.after.any(earlier => dependent.has(earlier)) { dependent.push(step.id) }
  }

  plan.steps.filter(step => not dependent.has(step.id))
}

// The lowest number from 1 up that isn't one of these ids.
pub fn unused_id(ids: [Int]) -> Int {
  claim not ids.has(result)

  var id = 1
  while ids.has(id) { id += 1 }

  id
}

// Puts each step after those that it waits for, and keeps each station's own order wherever it can.
// It's none if some steps wait for each other.
fn in_working_order(steps: [Step]) -> List<Step>? {
  var waiting: List<Step> = copy steps, placed = List<Step>()
  while not waiting.is_empty() {
    free = waiting.filter(step => can_follow(step, placed))
    next = free.first_where(step => is_first_at_its_station(step, waiting)) else try free.first()
    waiting.retain(step => step.id != next.id)
    placed.push(next)
  }

  placed
}

fn is_first_at_its_station(step: Step, steps: [Step]) -> Bool {
  steps.first_where(other => other.station == step.station)?.id == step.id
}
