// The changes that can be made to a drill. Each leaves it sound, or is refused by giving none.
import ./drill { Complication, ComplicationId, Drill, Name, Plan, Station, StationId }
import ./drill { Step, StepId }

// Adds a step, or replaces the one with its id.
pub fn with_step(plan: Drill, step: Step) -> Drill? {
  var steps = copy plan.steps
  if steps.find_where(other => other.id == step.id) is some(at) {
    steps[at] = step
  } else {
    steps.push(step)
  }

  // If some station's order has to give way, it's this step's own where that's enough.
  stations = plan.stations.sorted_by(station => station.id == step.station)
  columns = stations.map(station => column_of(steps, station.id))
  Drill.of(Plan { ..plan, steps: try in_working_order(steps, columns) })
}

// Moves a step to a station, above another step or else to the end. It goes only as far as the
// dependencies allow while the other stations keep their order.
pub fn with_step_moved(plan: Drill, id: StepId, station: StationId, above: StepId?) -> Drill? {
  original = try plan.step(id)
  var steps = plan.steps.filter(step => step.id != id)

  // Only within its own station can a step take those that wait for it along.
  unmoved = plan.stations
    .filter(other => other.id != station or station != original.station)
    .map(other => column_of(steps, other.id))

  place = steps.find_where(step => step.id == above) else steps.size
  steps.insert(place, Step { ..original, station })
  ordered = try in_working_order(steps, unmoved + [column_of(steps, station)])
  if column_of(ordered, station) == column_of(plan.steps, station) { return plan }

  Drill.of(Plan { ..plan, steps: ordered })
}

// Those that waited for the step wait for its prerequisites instead. Otherwise their deadlines
// would jump back to the start of the drill.
pub fn without_step(plan: Drill, id: StepId) -> Drill {
  removed = plan.step(id) else return plan
  var steps = plan.steps.filter(step => step.id != id)
  for edit step in steps {
    if not step.after.has(id) { continue }
    kept = step.after.filter(earlier => earlier != id and not removed.after.has(earlier))
    step.after = kept + removed.after
  }

  Plan { ..plan, steps }
}

pub fn with_station(plan: Drill, station: Station) -> Drill? {
  var stations = copy plan.stations
  if stations.find_where(other => other.id == station.id) is some(at) {
    stations[at] = station
  } else {
    stations.push(station)
  }

  Drill.of(Plan { ..plan, stations })
}

pub fn without_station(plan: Drill, id: StationId) -> Drill? {
  var rest = plan
  for step in plan.steps_of(id) { rest = without_step(rest, step.id) }

  Drill.of(Plan { ..rest, stations: rest.stations.filter(station => station.id != id) })
}

pub fn with_complication(plan: Drill, complication: Complication) -> Drill {
  var complications = copy plan.complications
  if complications.find_where(other => other.id == complication.id) is some(at) {
    complications[at] = complication
  } else {
    complications.push(complication)
  }

  Plan { ..plan, complications }
}

// What's left is the drill as it ran when this complication wasn't called. Nobody waited for its
// responses then, so they hand nothing on, and a step that waited only for them had no deadline.
pub fn without_complication(plan: Drill, id: ComplicationId) -> Drill {
  responses = plan.steps.filter(step => step.condition == :if_called(id)).map(step => step.id)
  var rest = Plan { ..plan, steps: plan.steps.filter(step => not responses.has(step.id)) }
  for edit step in rest.steps {
    if step.condition == :unless_called(id) { step.condition = :always }
    if step.after.is_empty() { continue }

    step.after.retain(earlier => not responses.has(earlier))
    if step.is_timed_from_the_start() { step.within = none }
  }

  rest.complications.retain(complication => complication.id != id)
  rest
}

// The steps that one could be made to wait for, which are those that don't depend on it.
pub fn possible_prerequisites(plan: Drill, id: StepId) -> List<Step> {
  var dependent: List<StepId> = [id]
  for step in plan.steps {
    if step.after.any(earlier => dependent.has(earlier)) { dependent.push(step.id) }
  }

  plan.steps.filter(step => not dependent.has(step.id))
}

// The lowest number from 1 up that isn't one of these ids.
pub fn unused_id(ids: [Int]) -> Int {
  claim not ids.has(result)

  var id = 1
  while ids.has(id) { id += 1 }

  id
}

// A station's steps, from top to bottom.
fn column_of(steps: [Step], station: StationId) -> List<StepId> {
  steps.filter(step => step.station == station).map(step => step.id)
}

// Puts each step after those that it waits for, and keeps each column's order if it can, with the
// earlier columns coming first where they clash. It's none if some steps wait for each other.
fn in_working_order(steps: [Step], columns: [List<StepId>]) -> List<Step>? {
  var bound: List<Step> = copy steps, giving_way = List<List<StepId>>()
  for column in columns {
    if nearest_order(bound, column) == column {
      bind(edit bound, column)
    } else {
      giving_way.push(column)
    }
  }

  for column in giving_way { bind(edit bound, try nearest_order(bound, column)) }

  order = try nearest_order(bound, steps.map(step => step.id))
  order.filter_map(id => steps.first_where(step => step.id == id))
}

// Settles a column's order, by making each of its steps wait for the one above.
fn bind(edit steps: [Step], column: [StepId]) {
  for edit step in steps {
    if column.find(step.id) is some(at) and at > 0 { step.after.push(column[at - 1]) }
  }
}

// The wanted order, but with each step held back until all that it waits for has had its turn,
// directly or through steps that aren't among the wanted.
fn nearest_order(steps: [Step], wanted: [StepId]) -> List<StepId>? {
  var waiting = steps.sorted_by(step => wanted.find(step.id) else -1), placed = Set<StepId>()
  while not waiting.is_empty() {
    next = try waiting.find_where(step => step.after.all(id => placed.has(id)))
    placed.add(waiting.remove(next).id)
  }

  placed.keys().filter(id => wanted.has(id))
}
