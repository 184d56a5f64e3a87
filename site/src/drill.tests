import json

fn step(id: Int, after: List<Int> = []) -> Step {
  Step {
    id: StepId(id),
    station: StationId(1),
    title: "Step {id}",
    after: after.map(n => StepId(n)),
  }
}

fn plan(steps: List<Step>) -> Plan {
  Plan { name: "Test", stations: [Station { id: StationId(1), name: "Door" }], steps }
}

test "a drill lists each step after those that it waits for" {
  expect is_sound(plan([step(1), step(2, after: [1]), step(3, after: [2, 1])]))
  expect not is_sound(plan([step(2, after: [1]), step(1)]))
}

test "steps can't wait for themselves, or for each other" {
  expect not is_sound(plan([step(1, after: [1])]))
  expect not is_sound(plan([step(1, after: [2]), step(2, after: [1])]))
}

test "a step can't name a part that the drill lacks" {
  expect not is_sound(plan([step(1, after: [9])]))
  expect not is_sound(plan([Step { ..step(1), station: StationId(9) }]))
  expect not is_sound(plan([Step { ..step(1), condition: :if_called(ComplicationId(9)) }]))
}

test "a drill needs a station, and no two steps share an id" {
  expect not is_sound(Plan { name: "Test", stations: [] })
  expect not is_sound(plan([step(1), step(1)]))
}

test "a saved drill is read back only if it's sound" {
  sound = plan([step(1), step(2, after: [1])])
  expect json.try_decode<Drill>(json.encode(sound)) == Drill.of(sound)
  expect json.try_decode<Drill>(json.encode(plan([step(1, after: [1])]))) is none
}

fn stations(ids: [Int]) -> List<Station> {
  ids.map(id => Station { id: StationId(id), name: "Door" })
}

test "a drill has at most six stations" {
  expect is_sound(Plan { name: "Test", stations: stations([1, 2, 3, 4, 5, 6]) })
  expect not is_sound(Plan { name: "Test", stations: stations([1, 2, 3, 4, 5, 6, 7]) })
}

test "no station, complication or prerequisite is listed twice" {
  fire = Complication { id: ComplicationId(1), name: "Fire" }
  expect is_sound(Plan { ..plan([]), complications: [fire] })
  expect not is_sound(Plan { ..plan([]), complications: [fire, fire] })
  expect not is_sound(Plan { name: "Test", stations: stations([1, 1]) })
  expect not is_sound(plan([step(1), step(2, after: [1, 1])]))
}
