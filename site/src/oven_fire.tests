// Who is named for a delay in runs of Galley oven fire.
import ./drill { StepId }
import ./helpers/debriefs { debrief_of, results, said }
import ./helpers/oven_fire { declare_out, extinguisher, extinguisher_empty, fight, hood }
import ./helpers/oven_fire { late_extinguisher, move_oxygen, move_passengers, oven_fire_run, spare }
import ./helpers/oven_fire { update_flight_deck }
import ./record { Time }
import ./session { Session }

// Ana has her hood on just in time, at 18.0 s, and is then late to fight the fire.
fn late_to_fight(extinguisher_at: Time) -> Session {
  times: List<(StepId, Time)> = [
    (extinguisher, extinguisher_at), (hood, 180), (move_passengers, 200), (move_oxygen, 220),
    (fight, 280), (declare_out, 350), (update_flight_deck, 380),
  ]
  oven_fire_run(times, 410)
}

test "lateness that kept nobody waiting isn't named for a delay further on" {
  session = late_to_fight(180)
  expect said(debrief_of(session, "Ben").received)
    == ["Update flight deck: Held up by 4.0 s. Ana's “Fight the fire” was 4.0 s late."]
  expect said(debrief_of(session, "Ana").caused)
    == ["Fight the fire: Held up Ben's “Update flight deck” by 4.0 s."]

  backup = debrief_of(session, "Cat")
  expect backup.verdict == :not_passed and backup.caused.is_empty()
  expect said(backup.mistakes) == [
    "Bring extinguisher: 5.0 s late. It took 15.0 s from Ana's “Raise the alarm”, and 10.0 s is allowed.",
  ]
}

test "lateness that kept somebody waiting for 0.1 s is named" {
  expect said(debrief_of(late_to_fight(181), "Ben").received) == [
    "Update flight deck: Held up by 4.0 s. Cat's “Bring extinguisher” was 5.1 s late. Ana's “Fight the fire” was 3.9 s late.",
  ]
}

test "a trainee who is late twice is named for each delay that got through" {
  var session = late_extinguisher(changes: [
    (spare, :done(390)),
    (declare_out, :done(420)),
    (update_flight_deck, :done(450)),
  ])
  session.record.call(extinguisher_empty, 250)
  session.record.length = 480

  by_the_spare = "Held up by 4.0 s. Cat's “Bring a spare” was 4.0 s late."
  expect said(debrief_of(session, "Ana").received) == [
    "Fight the fire: Held up by 7.0 s. Cat's “Bring extinguisher” was 7.0 s late.",
    "Declare fire out: {by_the_spare}",
  ]
  expect said(debrief_of(session, "Ben").received) == ["Update flight deck: {by_the_spare}"]
  expect said(debrief_of(session, "Cat").mistakes) == [
    "Bring extinguisher: 7.0 s late. It took 17.0 s from Ana's “Raise the alarm”, and 10.0 s is allowed.",
    "Bring a spare: 4.0 s late. It took 14.0 s from the call, and 10.0 s is allowed.",
  ]
  expect results(session) == [:pass, :pass, :not_passed, :not_passed]
}
