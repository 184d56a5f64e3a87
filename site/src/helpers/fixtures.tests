// Short ways to write drills and records in tests.
import ../drill {
  ComplicationId, Condition, Drill, Plan, Seconds, Station, StationId, Step, StepId,
}
import ../drill { Complication }
import ../record { Mark, Record, Time }
import ../session { Session }

pub const ana = StationId(1)
pub const ben = StationId(2)
pub const cat = StationId(3)
pub const fire = ComplicationId(1)

pub fn step(
  id: Int,
  station: StationId,
  after: List<Int> = [],
  within: Seconds? = none,
  is_critical: Bool = false,
  condition: Condition = :always,
) -> Step {
  ids = after.map(number => StepId(number))
  Step { id: StepId(id), station, title: "Step {id}", after: ids, within, is_critical, condition }
}

pub fn drill_of(steps: List<Step>) -> Drill {
  Plan {
    name: "Test",
    stations: [ana, ben, cat].map(id => Station { id, name: "Door {Int(id)}" }),
    complications: [Complication { id: fire, name: "Fire" }],
    steps,
  }
}

// The marks are those of steps 1, 2, 3 and so on.
pub fn record_of(marks: List<Mark?>, fire_at: Time? = none, length: Time = 900) -> Record {
  var record = Record { length }
  for at, mark in marks { record.set_mark(StepId(at + 1), mark) }
  record.set_call(fire, fire_at)
  record
}

pub fn session_of(steps: List<Step>, record: Record) -> Session {
  Session { drill: drill_of(steps), created: Clock.now(), record }
}
