// The clean run of the evacuation drill, with somebody standing in at a station.
import json
import ./clean_run { run }
import ./drill { StationId, StepId }
import ./record { Mark }
import ./session { Session }
import ./stopping { results }

const amara = StationId(1)
const ben = StationId(2)
const chloe = StationId(3)
const dev = StationId(4)
const devs_door = StepId(16)

// Dev stands in, unless others are named.
pub fn stood_in(changes: List<(StepId, Mark?)> = [], by: List<StationId> = [dev]) -> Session {
  var session = run(changes: changes)
  for station in by { session.set_stand_in(station, true) }

  session
}

test "the last trainee can't be made a stand-in, until another is a trainee again" {
  var session = stood_in(by: [amara, ben, dev, chloe])
  expect session.stand_ins.keys() == [amara, ben, dev]
  session.set_stand_in(ben, false)
  session.set_stand_in(chloe, true)
  expect session.stand_ins == Set.of([amara, chloe, dev])
}

test "stand-ins are saved with their assessment" {
  expect json.decode<Session>(json.encode(stood_in())).stand_ins.keys() == [dev]
}

pub const saved_before_stand_ins: [u8] = embed "golden/assessment_before_stand_ins.json"

test "an assessment from before there were stand-ins has none, and is judged as it was" {
  session = json.decode<Session>(saved_before_stand_ins.utf8_lossy())
  expect session.record == run(changes: [(devs_door, :done(190))]).record
  expect session.stand_ins.is_empty()
  expect results(session) == [:pass, :pass, :pass, :not_passed, :not_passed]
}
