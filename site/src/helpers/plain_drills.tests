// Plays out drawn drills with no complications or omissions, in which each step is done some time
// after its cue. None of the judge's code is used.
import ../drill { Drill, Plan, Seconds, StationId, Step }
import ../record { Mark, Record }
import ./fixtures { ana, ben, cat, drill_of, record_of, step }

pub type Small = Int where 0 <= it <= 5
pub type Reaction = Int where 0 <= it <= 90

pub data PlainPart {
  who: Small,
  waits_for: List<Small>,
  allowed: Small,
  is_critical: Bool,
  takes: Reaction,
}

pub type PlainParts = List<PlainPart> where it.size <= 12

pub fn plain_drill(parts: PlainParts) -> Drill {
  var steps = List<Step>()
  for at, part in parts {
    after = [1, 2, 3, 4, 5].filter(back => back <= at and part.waits_for.has(back))
    steps.push(
      step(
        at + 1,
        [ana, ben, cat][part.who % 3],
        after: after.map(back => at + 1 - back),
        within: Seconds.of(part.allowed),
        is_critical: part.is_critical,
      )
    )
  }

  drill_of(steps)
}

// Returns when each step was cued, and the record. With `punctual_but`, everyone other than that
// station hurries enough to meet their deadlines.
pub fn play_plain(plan: Plan, parts: PlainParts, punctual_but: StationId?) -> (List<Int>, Record) {
  var cues = List<Int>(), times = List<Int>()
  for at, part in parts {
    cued = plan.steps[at].after.map(id => times[Int(id) - 1]).max() else 0
    hurries = punctual_but is some(station) and station != plan.steps[at].station
    takes = if hurries and part.allowed > 0 {
      min(part.takes, part.allowed * 10)
    } else {
      part.takes
    }

    cues.push(cued)
    times.push(cued + takes)
  }

  (cues, record_of(times.map(time => some(Mark.done(time))), length: 2000))
}
