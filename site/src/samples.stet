// The drills that come with the page, and a finished assessment to look at. They're made up for
// illustration, and aren't any airline's procedures.
import ./drill { Complication, ComplicationId, Condition, Drill, Plan, Seconds }
import ./drill { Station, StationId, Step, StepId }
import ./record { Record, Time }
import ./session { Session }

const critical = true
const minor = false
const tap_margin = 3

fn step(
  id: Int,
  station: Station,
  title: Str,
  is_critical: Bool,
  after: List<Int>,
  within: Seconds?,
  when: Condition = :always,
) -> Step {
  ids = after.map(number => StepId(number))
  Step {
    id: StepId(id),
    station: station.id,
    title,
    is_critical,
    after: ids,
    within,
    condition: when,
  }
}

fn station(id: Int, name: Str) -> Station { Station { id: StationId(id), name } }

fn complication(id: Int, name: Str, script: Str) -> Complication {
  Complication { id: ComplicationId(id), name, script }
}

pub fn blank() -> Drill {
  Plan {
    name: "New drill",
    tap_margin,
    stations: [station(1, "Station 1"), station(2, "Station 2")],
  }
}

pub fn evacuation() -> Drill {
  (l1, r1) = (station(1, "Door L1"), station(2, "Door R1"))
  (l2, r2) = (station(3, "Door L2"), station(4, "Door R2"))
  fire = complication(1, "R1 blocked", "There's fire outside door R1.")
  slide = complication(2, "L2 slide fails", "The slide at L2 hasn't inflated.")
  injury = complication(3, "Injured passenger", "A passenger in row 28 can't walk.")

  Plan {
    name: "Land evacuation",
    tap_margin,
    stations: [l1, r1, l2, r2],
    complications: [fire, slide, injury],
    steps: [
      step(1, l1, "Order evacuation", critical, [], 6),
      step(2, l1, "Check outside", critical, [1], 6),
      step(3, l1, "Open door", critical, [2], 8),
      step(4, r1, "Shout commands", minor, [1], 4),
      step(5, r1, "Check outside", critical, [1], 6),
      step(6, r1, "Open door", critical, [5], 8, when: :unless_called(fire.id)),
      step(7, r1, "Call exit blocked", critical, [], 5, when: :if_called(fire.id)),
      step(8, r1, "Redirect to L1", minor, [7], 6, when: :if_called(fire.id)),
      step(9, l1, "Start dual lane", minor, [3, 8], 6, when: :if_called(fire.id)),
      step(10, l2, "Shout commands", minor, [1], 4),
      step(11, l2, "Check outside", critical, [1], 6),
      step(12, l2, "Open door", critical, [11], 8),
      step(13, l2, "Inflate by hand", critical, [12], 5, when: :if_called(slide.id)),
      step(14, r2, "Shout commands", minor, [1], 4),
      step(15, r2, "Check outside", critical, [1], 6),
      step(16, r2, "Open door", critical, [15], 8),
      step(17, r2, "Call for help", minor, [], 6, when: :if_called(injury.id)),
      step(18, l2, "Carry passenger", minor, [17], 12, when: :if_called(injury.id)),
      step(19, r1, "Report front clear", minor, [6, 8], none),
      step(20, l1, "Check flight deck", minor, [3], none),
      step(21, r2, "Sweep rear cabin", critical, [16, 18], none),
      step(22, r2, "Take survival kit", minor, [16], none),
      step(23, l2, "Report rear clear", minor, [21], 6),
      step(24, l1, "Order crew out", critical, [19, 20, 23], 6),
    ],
  }
}

pub fn oven_fire() -> Drill {
  (fighter, caller) = (station(1, "Firefighter"), station(2, "Communicator"))
  backup = station(3, "Backup")
  empty = complication(1, "Extinguisher empty", "Your extinguisher has run out.")
  phone = complication(2, "Interphone dead", "There's no answer on the interphone.")

  Plan {
    name: "Galley oven fire",
    limit: 60,
    tap_margin,
    stations: [fighter, caller, backup],
    complications: [empty, phone],
    steps: [
      step(1, fighter, "Raise the alarm", critical, [], 5),
      step(2, fighter, "Cut oven power", critical, [], 10),
      step(3, caller, "Call flight deck", critical, [1], 8),
      step(4, caller, "Knock and report", critical, [], 12, when: :if_called(phone.id)),
      step(5, backup, "Bring extinguisher", critical, [1], 10),
      step(6, fighter, "Put on smoke hood", minor, [1], 15),
      step(7, fighter, "Fight the fire", critical, [2, 5, 6], 6),
      step(8, backup, "Bring a spare", critical, [], 10, when: :if_called(empty.id)),
      step(9, backup, "Move oxygen away", minor, [1], none),
      step(10, caller, "Move passengers", minor, [1], none),
      step(11, fighter, "Declare fire out", minor, [7, 8], none),
      step(12, caller, "Update flight deck", minor, [3, 11], 6),
    ],
  }
}

// Ben is slow to call his exit blocked, which holds up Amara. Dev is slow to call for help, which
// holds up Chloe, and the assessor didn't see whether Chloe checked outside.
pub fn example(created: Moment) -> Session {
  plan = Plan { ..evacuation(), name: "Land evacuation (example)" }
  times: List<(Int, Time)> = [
    (1, 32), (2, 71), (3, 134), (4, 55), (5, 80), (7, 218), (8, 257), (9, 301), (10, 60),
    (12, 146), (14, 49), (15, 76), (16, 128), (17, 465), (18, 562), (19, 604), (20, 488),
    (21, 719), (22, 650), (23, 757), (24, 796),
  ]
  var record = Record { length: 820 }
  for (id, at) in times { record.tap(StepId(id), at) }
  record.set_mark(StepId(11), :unseen)
  record.call(ComplicationId(1), 105)
  record.call(ComplicationId(3), 360)

  var trainees = Map<StationId, Text>()
  for at, name in ["Amara", "Ben", "Chloe", "Dev"] { trainees[plan.stations[at].id] = name }

  Session { drill: plan, created, trainees, stopwatch: :stopped, record }
}
