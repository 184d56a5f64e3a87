// Says in words what a drill asks of a step.
import ./drill { Condition, Plan, Seconds, Step }

// A step's name wherever the drill's steps are listed together.
pub fn full_title(plan: Plan, step: Step) -> Text {
  "{plan.station_name(step.station)}: {step.title}"
}

pub fn condition_text(plan: Plan, condition: Condition) -> Text {
  match condition {
    :always => "Always"
    :if_called(id) => "Only once “{plan.complication_name(id)}” is called"
    :unless_called(id) => "Forbidden once “{plan.complication_name(id)}” is called"
  }
}

// What a step waits for, and how long it then has.
pub fn timing_text(plan: Plan, step: Step) -> Text {
  var cues = plan.prerequisites(step).map(earlier => {
    if earlier.station == step.station {
      "“{earlier.title}”"
    } else {
      "“{full_title(plan, earlier)}”"
    }
  })

  if step.condition is :if_called(_) { cues.push("the call") }

  listed = cues.join(" and ")
  match (step.within, cues.size) {
    (none, 0) => "At any time"
    (none, _) => "After {listed}"
    (some(allowed), 0) => "Within {allowed} s of the start"
    (some(allowed), 1) => "Within {allowed} s of {listed}"
    (some(allowed), _) => "Within {allowed} s of the last of {listed}"
  }
}
