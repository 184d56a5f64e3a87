// Runs of the oven fire drill, with Ana as Firefighter, Ben as Communicator and Cat as Backup.
import ./drill { StepId }
import ./helpers/fixtures { ana, ben, cat }
import ./record { Record, Time }
import ./samples
import ./session { Session }
import ./helpers/debriefs { debrief_of, said }

pub fn run(times: List<(Int, Time)>, stopped: Time) -> Session {
  var record = Record { length: stopped }
  for (id, at) in times { record.tap(StepId(id), at) }

  Session {
    drill: samples.oven_fire(),
    created: Clock.now(),
    trainees: Map.of_pairs([(ana, "Ana"), (ben, "Ben"), (cat, "Cat")]),
    stopwatch: :stopped,
    record,
  }
}

// Ana has her hood on just in time, at 18.0 s, and is then late to fight the fire.
fn late_extinguisher(at: Time) -> Session {
  times: List<(Int, Time)> = [
    (1, 30),
    (2, 60),
    (3, 80),
    (5, at),
    (6, 180),
    (10, 200),
    (9, 220),
    (7, 280),
    (11, 350),
    (12, 380),
  ]
  run(times, 410)
}

test "lateness that kept nobody waiting isn't named for a delay further on" {
  session = late_extinguisher(180)
  expect said(debrief_of(session, "Ben").received)
    == ["Update flight deck: Held up by 4.0 s. Ana's “Fight the fire” was 4.0 s late."]
  expect said(debrief_of(session, "Ana").caused)
    == ["Fight the fire: Held up Ben's “Update flight deck” by 4.0 s."]

  backup = debrief_of(session, "Cat")
  expect backup.verdict == :not_passed and backup.caused.is_empty()
  expect said(backup.mistakes) == [
    "Bring extinguisher: 5.0 s late. It took 15.0 s from Ana's “Raise the alarm”, and 10.0 s is allowed.",
  ]
}

test "lateness that kept somebody waiting for 0.1 s is named" {
  expect said(debrief_of(late_extinguisher(181), "Ben").received) == [
    "Update flight deck: Held up by 4.0 s. Cat's “Bring extinguisher” was 5.1 s late. Ana's “Fight the fire” was 3.9 s late.",
  ]
}
