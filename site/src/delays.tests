import ./fixtures { ana, ben, cat, drill_of, fire, record_of, step }
import ./verdict { verdict }

// Each holdup as its step, its length and its sources' steps.
fn traced(steps: List<Step>, record: Record, station: StationId) -> List<(Int, Int, List<Int>)> {
  holdups(drill_of(steps), record, station).map(holdup => {
    (Int(holdup.step.id), holdup.length, holdup.sources.map(source => Int(source.step.id)))
  })
}

test "a delay is traced through a colleague who was on time" {
  steps: List<Step> = [
    step(1, ana, within: 5),
    step(2, ben, after: [1], within: 5),
    step(3, cat, after: [2]),
    step(4, cat, after: [3]),
  ]
  record = record_of([:done(80), :done(100), :done(110), :done(120)])
  expect traced(steps, record, ana) == []
  expect traced(steps, record, ben) == [(2, 30, [1])]
  expect traced(steps, record, cat) == [(3, 30, [1])]
}

test "a late colleague costs only the time that wasn't spent waiting for something else" {
  steps: List<Step> = [step(1, ana, within: 5), step(2, ben), step(3, ben, after: [1, 2])]
  expect traced(steps, record_of([:done(100), :done(90), :done(110)]), ben) == [(3, 10, [1])]
  expect traced(steps, record_of([:done(100), :done(100), :done(110)]), ben) == []
}

test "nor does one cost anything before the complication is called" {
  steps: List<Step> = [
    step(1, ana, within: 5),
    step(2, ben, after: [1], condition: :if_called(fire)),
  ]
  expect traced(steps, record_of([:done(100), :done(110)], fire_at: 95), ben) == [(2, 5, [1])]
}

test "a trainee's own delay that comes back to them isn't a colleague's" {
  steps: List<Step> = [step(1, ana, within: 5), step(2, ben, after: [1]), step(3, ana, after: [2])]
  expect traced(steps, record_of([:done(100), :done(110), :done(120)]), ana) == []
}

test "a delay that comes round again is listed once" {
  steps: List<Step> = [
    step(1, ana, within: 5),
    step(2, ben, after: [1]),
    step(3, ana, after: [2]),
    step(4, ben, after: [3]),
  ]
  record = record_of([:done(80), :done(100), :done(110), :done(120)])
  expect traced(steps, record, ben) == [(2, 30, [1])]
}

test "a response that nobody called for gives no cue, even in a tie" {
  steps: List<Step> = [
    step(1, ana, within: 5),
    step(2, ben, after: [1]),
    step(3, cat, condition: :if_called(fire)),
    step(4, ben, after: [2, 3]),
  ]
  record = record_of([:done(80), :done(100), :done(100), :done(120)])
  expect traced(steps, record, ben) == [(2, 30, [1])]
}

test "someone who didn't wait wasn't held up" {
  steps: List<Step> = [step(1, ana, within: 5), step(2, ben, after: [1])]
  expect traced(steps, record_of([:done(100), :done(90)]), ben) == []
}

// The tests below play out random drills, in which each step is done some time after its cue.
type Small = Int where 0 <= it <= 5
type Reaction = Int where 0 <= it <= 90
data Part { who: Small, waits_for: List<Small>, allowed: Small, is_critical: Bool, takes: Reaction }
type Parts = List<Part> where it.size <= 12

fn random_drill(parts: Parts) -> Drill {
  var steps = List<Step>()
  for at, part in parts {
    after = [1, 2, 3, 4, 5].filter(back => back <= at and part.waits_for.has(back))
    steps.push(
      step(
        at + 1,
        [ana, ben, cat][part.who % 3],
        after: after.map(back => at + 1 - back),
        within: drill.Seconds.of(part.allowed),
        is_critical: part.is_critical,
      )
    )
  }

  drill_of(steps)
}

// Returns when each step was cued, and the record. With `punctual_but`, everyone other than that
// station hurries enough to meet their deadlines.
fn play(plan: Plan, parts: Parts, punctual_but: StationId?) -> (List<Int>, Record) {
  var cues = List<Int>(), times = List<Int>()
  for at, part in parts {
    cued = plan.steps[at].after.map(id => times[Int(id) - 1]).max() else 0
    hurries = punctual_but is some(station) and station != plan.steps[at].station
    takes = if hurries and part.allowed > 0 {
      min(part.takes, part.allowed * 10)
    } else {
      part.takes
    }

    cues.push(cued)
    times.push(cued + takes)
  }

  (cues, record_of(times.map(time => some(record.Mark.done(time))), length: 2000))
}

test "the time lost is what punctual colleagues would have saved" (parts: Parts) {
  plan = random_drill(parts)
  (cues, actual) = play(plan, parts, none)
  (sooner_cues, _) = play(plan, parts, ben)
  lost = time_lost(plan, actual, ben)
  for at, each_step in plan.steps { expect lost.get(each_step.id) == cues[at] - sooner_cues[at] }
  for holdup in holdups(plan, actual, ben) {
    expect holdup.sources.all(source => source.step.station != ben)
    expect holdup.sources.sum(source => source.by) >= holdup.length
  }
}

test "slow colleagues change none of a trainee's findings, nor their result" (parts: Parts) {
  plan = random_drill(parts)
  (_, actual) = play(plan, parts, none)
  (_, punctual) = play(plan, parts, ben)
  expect verdict(plan, actual, ben) == verdict(plan, punctual, ben)
  for own in plan.steps_of(ben) {
    expect judge(plan, actual, own) == judge(plan, punctual, own)
  }
}
