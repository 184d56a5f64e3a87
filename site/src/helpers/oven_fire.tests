// Runs of Galley oven fire, with Ana as Firefighter, Ben as Communicator and Cat as Backup.
import ../drill { ComplicationId, StepId }
import ../record { Mark, Record, Time }
import ../samples
import ../session { Session }
import ./fixtures { ana, ben, cat }

pub const extinguisher_empty = ComplicationId(1)

pub const alarm = StepId(1)
pub const cut_power = StepId(2)
pub const call_flight_deck = StepId(3)
pub const extinguisher = StepId(5)
pub const hood = StepId(6)
pub const fight = StepId(7)
pub const spare = StepId(8)
pub const move_oxygen = StepId(9)
pub const move_passengers = StepId(10)
pub const declare_out = StepId(11)
pub const update_flight_deck = StepId(12)

// Every run begins with these three actions, which are in time.
const opening: List<(StepId, Time)> = [(alarm, 30), (cut_power, 60), (call_flight_deck, 80)]

pub fn oven_fire_run(times: List<(StepId, Time)>, stopped: Time) -> Session {
  var record = Record { length: stopped }
  for (id, at) in opening + times { record.tap(id, at) }

  Session {
    drill: samples.oven_fire(),
    created: Clock.now(),
    trainees: Map.of_pairs([(ana, "Ana"), (ben, "Ben"), (cat, "Cat")]),
    stopwatch: :stopped,
    record,
  }
}

// README.md's example, in which Cat's extinguisher is 7.0 s late and all else is in time.
pub fn late_extinguisher(changes: List<(StepId, Mark)> = []) -> Session {
  times: List<(StepId, Time)> = [
    (hood, 120), (move_passengers, 140), (extinguisher, 200), (fight, 240), (move_oxygen, 260),
    (declare_out, 350), (update_flight_deck, 380),
  ]
  var session = oven_fire_run(times, 410)
  for (id, mark) in changes { session.record.set_mark(id, mark) }

  session
}
