// What a drill asks of a crew. The page calls a step an "action", which is a keyword in Stet.
import json { Json }

pub const max_stations = 6
pub const max_seconds = 1800

pub type StationId = distinct Int
pub type ComplicationId = distinct Int
pub type StepId = distinct Int

pub type Name = Text where not it.is_blank(), "can't be blank"
pub type Seconds = Int where 1 <= it <= max_seconds, "must be from 1 to 1800 seconds"
pub type Margin = Int where 0 <= it <= 5, "must be from 0 to 5 seconds"

// The post that one trainee takes, such as a door.
pub data Station { key id: StationId, name: Name }

// Something that the assessor may announce. `script` is what she says.
pub data Complication { key id: ComplicationId, name: Name, script: Text = "" }

// A complication can bring a step into the drill, or forbid one that's normally required.
pub type Condition = always | if_called(ComplicationId) | unless_called(ComplicationId)

pub data Step {
  key id: StepId,
  station: StationId,
  title: Name,
  is_critical: Bool = false,
  // The steps that have to come first, which may be a colleague's.
  after: List<StepId> = [],
  // The time allowed, counted from the last thing that this step waits for.
  within: Seconds? = none,
  condition: Condition = :always,
}

// A drill as it's being written, which may not make sense yet.
pub data Plan {
  name: Name,
  limit: Seconds = 90,
  // How many mistakes in steps that aren't critical a trainee may make, and still pass.
  allowed_slips: u8 = 1,
  // How many seconds the assessor's taps may be off by. Drills from before there was one have 0.
  tap_margin: Margin = 0,
  stations: List<Station>,
  complications: List<Complication> = [],
  steps: List<Step> = [],
}

pub Plan is Json { is_saved = true }

// The only kind of plan that's saved or assessed. Its steps are listed in an order that satisfies
// every dependency, so they can't wait for each other in a circle.
pub type Drill = Plan where is_sound(it), "has actions that don't fit together"

pub fn is_sound(plan: Plan) -> Bool {
  claim if result { waits_only_for_earlier(plan.steps) }

  1 <= plan.stations.size <= max_stations
    and are_distinct(plan.stations.map(station => Int(station.id)))
    and are_distinct(plan.complications.map(complication => Int(complication.id)))
    and are_distinct(plan.steps.map(step => Int(step.id)))
    and plan.steps.all(step => plan.has_parts_for(step))
    and is_in_order(plan.steps)
}

// Whether each step is listed after every one that it waits for, which rules out a circle.
pub spec fn waits_only_for_earlier(steps: [Step]) -> Bool {
  every later in 0..steps.size {
    every earlier in 0..steps.size {
      if steps[later].after.has(steps[earlier].id) { earlier < later }
    }
  }
}

fn are_distinct(ids: [Int]) -> Bool {
  claim if result { ids.all_distinct(id => id) }

  Set.of(ids).size == ids.size
}

fn Plan.has_parts_for(self, step: Step) -> Bool {
  has_complication = if step.condition.complication() is some(id) {
    @complications.any(complication => complication.id == id)
  } else {
    true
  }

  has_complication
    and @stations.any(station => station.id == step.station)
    and are_distinct(step.after.map(id => Int(id)))
}

fn is_in_order(steps: [Step]) -> Bool {
  claim result == (every at in 0..steps.size { can_follow(steps[at], steps[..at]) })

  for at, step in steps {
    if not can_follow(step, steps[..at]) { return false }
  }

  true
}

// Whether all that a step waits for is among `earlier`.
fn can_follow(step: Step, earlier: [Step]) -> Bool {
  step.after.all(id => earlier.any(other => other.id == id))
}

pub fn Condition.complication(self) -> ComplicationId? {
  match self {
    :always => none
    :if_called(id) | :unless_called(id) => id
  }
}

// Whether a step waits for no other step, and for no call.
pub fn Step.is_timed_from_the_start(self) -> Bool {
  @after.is_empty() and @condition is not :if_called(_)
}

pub fn Plan.step(self, id: StepId) -> Step? { @steps.first_where(step => step.id == id) }

pub fn Plan.steps_of(self, station: StationId) -> List<Step> {
  @steps.filter(step => step.station == station)
}

pub fn Plan.prerequisites(self, step: Step) -> List<Step> {
  @steps.filter(other => step.after.has(other.id))
}

pub fn Plan.station_name(self, id: StationId) -> Text {
  @stations.first_where(station => station.id == id)?.name else panic("no station has this id")
}

pub fn Plan.complication_name(self, id: ComplicationId) -> Text {
  found = @complications.first_where(complication => complication.id == id)
  found?.name else panic("no complication has this id")
}
