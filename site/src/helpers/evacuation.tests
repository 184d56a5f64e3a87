// Runs of Land evacuation, with Amara at door L1, Ben at R1, Chloe at L2 and Dev at R2.
import ../drill { ComplicationId, StationId, StepId }
import ../record { Mark, Record, Time }
import ../samples
import ../session { Session }

pub const amara = StationId(1)
pub const ben = StationId(2)
pub const chloe = StationId(3)
pub const dev = StationId(4)

pub const r1_blocked = ComplicationId(1)
pub const slide_fails = ComplicationId(2)
pub const injury = ComplicationId(3)

pub const order = StepId(1)
pub const amaras_check = StepId(2)
pub const amaras_door = StepId(3)
pub const bens_shout = StepId(4)
pub const bens_check = StepId(5)
pub const bens_door = StepId(6)
pub const call_blocked = StepId(7)
pub const redirect = StepId(8)
pub const dual_lane = StepId(9)
pub const chloes_shout = StepId(10)
pub const chloes_check = StepId(11)
pub const chloes_door = StepId(12)
pub const devs_shout = StepId(14)
pub const devs_check = StepId(15)
pub const devs_door = StepId(16)
pub const call_for_help = StepId(17)
pub const carry = StepId(18)
pub const report_front = StepId(19)
pub const check_flight_deck = StepId(20)
pub const sweep = StepId(21)
pub const survival_kit = StepId(22)
pub const report_rear = StepId(23)
pub const order_out = StepId(24)

pub const shouts: List<StepId> = [bens_shout, chloes_shout, devs_shout]
pub const checks: List<StepId> = [amaras_check, bens_check, chloes_check, devs_check]
pub const doors: List<StepId> = [amaras_door, bens_door, chloes_door, devs_door]

// Every run begins with these 30 s, in which all is done in time.
const opening: List<(List<StepId>, Time)> = [
  ([order], 30),
  (shouts, 50),
  (checks, 70),
  (doors, 120),
  ([report_front, check_flight_deck, survival_kit], 300),
]

fn opening_and(marks: List<(StepId, Mark?)>, stopped: Time) -> Session {
  var record = Record { length: stopped }
  for (ids, at) in opening {
    for id in ids { record.tap(id, at) }
  }

  for (id, mark) in marks { record.set_mark(id, mark) }

  Session { ..samples.example(Clock.now()), record }
}

// Unless it's changed, nothing is called, all four pass, and the clock is stopped at 90.0 s.
pub fn clean_run(changes: List<(StepId, Mark?)> = []) -> Session {
  ending: List<(StepId, Mark?)> = [
    (sweep, :done(780)),
    (report_rear, :done(810)),
    (order_out, :done(840)),
  ]
  opening_and(ending + changes, 900)
}

// Chloe carries the passenger at 89.0 s, which is 33 s late, and the rest is marked not done.
pub fn injury_run(
  changes: List<(StepId, Mark?)> = [],
  injured: Time = 400,
  stopped: Time = 900,
) -> Session {
  responses: List<(StepId, Mark?)> = [(call_for_help, :done(440)), (carry, :done(890))]
  var session = opening_and(responses + changes, stopped)
  session.record.call(injury, injured)
  session.mark_rest(:missed)
  session
}

// Ben's door is due at 15.0 s. Everyone answers the call in good time.
pub fn blocked_at(called: Time, door: Mark?) -> Session {
  var session = clean_run(changes: [
    (bens_door, door),
    (call_blocked, :done(called + 20)),
    (redirect, :done(called + 40)),
    (dual_lane, :done(called + 60)),
    (report_front, :done(called + 60)),
  ])
  session.record.call(r1_blocked, called)
  session
}

// Chloe's check is 0.4 s late.
pub fn late_check() -> Session { clean_run(changes: [(chloes_check, :done(94))]) }

// The clean run, in which Dev stands in unless others are named.
pub fn stood_in(changes: List<(StepId, Mark?)> = [], by: List<StationId> = [dev]) -> Session {
  var session = clean_run(changes: changes)
  for station in by { session.set_stand_in(station, true) }

  session
}

// Dev stands in, and his door is 4.0 s late.
pub fn slow_door() -> Session { stood_in(changes: [(devs_door, :done(190))]) }

// Amara stands in, and her last action is 0.4 s past the crew's limit.
pub fn over_the_limit() -> Session {
  var session = stood_in(
    changes: [(sweep, :done(850)), (report_rear, :done(880)), (order_out, :done(904))],
    by: [amara],
  )
  session.record.length = 910
  session
}

// The records of `late_check` and `slow_door`, as older versions of the page saved them.
pub const saved_before_margins: [u8] = embed "../golden/assessment_before_margins.json"
pub const saved_before_stand_ins: [u8] = embed "../golden/assessment_before_stand_ins.json"
