import ./helpers/fixtures { ana, ben, cat, drill_of, fire, record_of, step }
import ./record { Ruling }
import ./helpers/rehearsal {
  Fate, Script, banned_at, beat, draw_scripts, has_signal, record_of_play,
}
import ./helpers/rehearsal { cue_by, last_chance }
import ./verdict { verdict }

// Each holdup as its step, its length and its sources' steps.
fn traced(steps: List<Step>, record: Record, station: StationId) -> List<(Int, Int, List<Int>)> {
  holdups(drill_of(steps), record, station).map(holdup => {
    (Int(holdup.step.id), holdup.length, holdup.sources.map(source => Int(source.step.id)))
  })
}

test "a delay is traced through a colleague who was on time" {
  steps: List<Step> = [
    step(1, ana, within: 5),
    step(2, ben, after: [1], within: 5),
    step(3, cat, after: [2]),
    step(4, cat, after: [3]),
  ]
  record = record_of([:done(80), :done(100), :done(110), :done(120)])
  expect traced(steps, record, ana) == []
  expect traced(steps, record, ben) == [(2, 30, [1])]
  expect traced(steps, record, cat) == [(3, 30, [1])]
}

test "a late colleague costs only the time that wasn't spent waiting for something else" {
  steps: List<Step> = [step(1, ana, within: 5), step(2, ben), step(3, ben, after: [1, 2])]
  expect traced(steps, record_of([:done(100), :done(90), :done(110)]), ben) == [(3, 10, [1])]
  expect traced(steps, record_of([:done(100), :done(100), :done(110)]), ben) == []
}

test "nor does one cost anything before the complication is called" {
  steps: List<Step> = [
    step(1, ana, within: 5),
    step(2, ben, after: [1], condition: :if_called(fire)),
  ]
  expect traced(steps, record_of([:done(100), :done(110)], fire_at: 95), ben) == [(2, 5, [1])]
}

test "a trainee's own delay that comes back to them isn't a colleague's" {
  steps: List<Step> = [step(1, ana, within: 5), step(2, ben, after: [1]), step(3, ana, after: [2])]
  expect traced(steps, record_of([:done(100), :done(110), :done(120)]), ana) == []
}

test "a delay that comes round again is listed once" {
  steps: List<Step> = [
    step(1, ana, within: 5),
    step(2, ben, after: [1]),
    step(3, ana, after: [2]),
    step(4, ben, after: [3]),
  ]
  record = record_of([:done(80), :done(100), :done(110), :done(120)])
  expect traced(steps, record, ben) == [(2, 30, [1])]
}

test "a response that nobody called for gives no cue, even in a tie" {
  steps: List<Step> = [
    step(1, ana, within: 5),
    step(2, ben, after: [1]),
    step(3, cat, condition: :if_called(fire)),
    step(4, ben, after: [2, 3]),
  ]
  record = record_of([:done(80), :done(100), :done(100), :done(120)])
  expect traced(steps, record, ben) == [(2, 30, [1])]
}

test "in a tie between a trainee's own step and a colleague's, the cue is the colleague's" {
  steps: List<Step> = [step(1, ben), step(2, ana), step(3, ben, after: [1, 2])]
  record = record_of([:done(50), :done(50), :done(60)])
  expect cue_giver(drill_of(steps), record, steps[2]) == steps[1]
}

test "a delay is traced through the punctual step of a tie, and not the late one" {
  steps: List<Step> = [
    step(1, ana, within: 5),
    step(2, cat, after: [1], within: 10),
    step(3, ana, after: [1], within: 15),
    step(4, ana, after: [2, 3]),
    step(5, ben, after: [4]),
  ]
  record = record_of([:done(90), :done(240), :done(240), :done(250), :done(260)])
  expect traced(steps, record, ben) == [(5, 40, [1])]
}

test "nor is lateness named if it only brought a later step into a tie" {
  steps: List<Step> = [
    step(1, ana, within: 5),
    step(2, cat, after: [1], within: 5),
    step(3, cat, after: [2]),
    step(4, ana, after: [1]),
    step(5, ben, after: [3, 4]),
  ]
  record = record_of([:done(90), :done(200), :done(240), :done(240), :done(260)])
  expect traced(steps, record, ben) == [(5, 40, [1])]
}

test "of two late colleagues who tie, one is named" {
  steps: List<Step> = [
    step(1, ana, within: 5),
    step(2, cat, within: 8),
    step(3, ben, after: [1, 2]),
  ]
  expect traced(steps, record_of([:done(100), :done(100), :done(110)]), ben) == [(3, 20, [1])]
}

test "an overdue step was held up like any other, but the call that releases the next one wasn't" {
  steps: List<Step> = [
    step(1, ana, within: 5),
    step(2, ben, after: [1], within: 5, condition: :unless_called(fire)),
    step(3, cat, after: [2]),
  ]
  record = record_of([:done(80), :missed, :done(710)], fire_at: 700)
  expect traced(steps, record, ben) == [(2, 30, [1])]
  expect traced(steps, record, cat) == []
}

test "someone who didn't wait wasn't held up" {
  steps: List<Step> = [step(1, ana, within: 5), step(2, ben, after: [1])]
  expect traced(steps, record_of([:done(100), :done(90)]), ben) == []
}

test "a delay that reaches a close call is shown and passed on, whatever is ruled" {
  steps: List<Step> = [
    step(1, ana, within: 5),
    step(2, ben, after: [1], within: 3),
    step(3, cat, after: [2]),
  ]
  plan = Plan { ..drill_of(steps), tap_margin: 3 }
  var record = record_of([:done(90), :done(125), :done(130)])
  ruling = each(none, some(Ruling.tap_was_off), some(:cant_say), some(:trainees_mistake))
  if ruling is some(given) { record.rulings[StepId(2)] = given }

  lengths = [ben, cat].flat_map(who => {
    holdups(plan, record, who).map(it => (it.length, it.sources.map(source => source.by)))
  })

  expect lengths[0] == (40, [40]) and lengths.size == 2
  expect lengths[1] == if ruling == Ruling.trainees_mistake { (45, [40, 5]) } else { (40, [40]) }
}

// The tests below play out random drills, in which each step is done some time after its cue.
type Small = Int where 0 <= it <= 5
type Reaction = Int where 0 <= it <= 90
data Part { who: Small, waits_for: List<Small>, allowed: Small, is_critical: Bool, takes: Reaction }
type Parts = List<Part> where it.size <= 12

fn random_drill(parts: Parts) -> Drill {
  var steps = List<Step>()
  for at, part in parts {
    after = [1, 2, 3, 4, 5].filter(back => back <= at and part.waits_for.has(back))
    steps.push(
      step(
        at + 1,
        [ana, ben, cat][part.who % 3],
        after: after.map(back => at + 1 - back),
        within: drill.Seconds.of(part.allowed),
        is_critical: part.is_critical,
      )
    )
  }

  drill_of(steps)
}

// Returns when each step was cued, and the record. With `punctual_but`, everyone other than that
// station hurries enough to meet their deadlines.
fn play(plan: Plan, parts: Parts, punctual_but: StationId?) -> (List<Int>, Record) {
  var cues = List<Int>(), times = List<Int>()
  for at, part in parts {
    cued = plan.steps[at].after.map(id => times[Int(id) - 1]).max() else 0
    hurries = punctual_but is some(station) and station != plan.steps[at].station
    takes = if hurries and part.allowed > 0 {
      min(part.takes, part.allowed * 10)
    } else {
      part.takes
    }

    cues.push(cued)
    times.push(cued + takes)
  }

  (cues, record_of(times.map(time => some(record.Mark.done(time))), length: 2000))
}

test "the time lost is what punctual colleagues would have saved" (parts: Parts) {
  plan = random_drill(parts)
  (cues, actual) = play(plan, parts, none)
  (sooner_cues, _) = play(plan, parts, ben)
  lost = time_lost(plan, actual, ben)
  for at, each_step in plan.steps { expect lost.get(each_step.id) == cues[at] - sooner_cues[at] }
  for holdup in holdups(plan, actual, ben) {
    expect holdup.sources.all(source => source.step.station != ben)
    expect holdup.sources.sum(source => source.by) >= holdup.length
  }
}

test "colleagues save no time by a close call unless it's ruled their mistake" (
  parts: Parts,
  margin: drill.Margin,
  rulings: List<Ruling?>,
) {
  plan = Plan { ..random_drill(parts), tap_margin: margin }
  (cues, played) = play(plan, parts, none)
  var actual = copy played, hurried = copy parts
  for at, part in parts {
    ruling = rulings.get(at) else none
    if ruling is some(given) { actual.rulings[plan.steps[at].id] = given }

    over = if part.allowed > 0 { part.takes - part.allowed * 10 } else { 0 }
    is_own_lateness = over > margin * 10 or (over > 0 and ruling == Ruling.trainees_mistake)
    if is_own_lateness and plan.steps[at].station != ben { hurried[at].takes = part.allowed * 10 }
  }

  (sooner_cues, _) = play(plan, hurried, none)
  lost = time_lost(plan, actual, ben)
  for at, each_step in plan.steps { expect lost.get(each_step.id) == cues[at] - sooner_cues[at] }
  for holdup in holdups(plan, actual, ben) {
    expect holdup.sources.sum(source => source.by) >= holdup.length
  }
}

test "slow colleagues change none of a trainee's findings, nor their result" (parts: Parts) {
  plan = random_drill(parts)
  (_, actual) = play(plan, parts, none)
  (_, punctual) = play(plan, parts, ben)
  expect verdict(plan, actual, ben) == verdict(plan, punctual, ben)
  for own in plan.steps_of(ben) {
    expect judge(plan, actual, own) == judge(plan, punctual, own)
  }
}

test "a forbidden step gives no cue, even if it's done at the same moment as the one that does" {
  steps: List<Step> = [
    step(1, cat, condition: :unless_called(fire)),
    step(2, ana, within: 5),
    step(3, ben, after: [1, 2]),
  ]
  record = record_of([:done(80), :done(80), :done(90)], fire_at: 20)
  expect traced(steps, record, ben) == [(3, 30, [2])]
}

// The tests below add complications, omissions, unseen marks and an early stop.

// Whether hurrying put a step on the other side of a call, which changes who waits for what.
fn crosses_a_call(script: Script, actual: [Fate], punctual: [Fate]) -> Bool {
  for at, fate in actual {
    sooner = punctual[at].done else continue
    done = fate.done else script.stop + 1
    if sooner < done and script.calls.any((_, called) => sooner <= called <= done) { return true }
  }

  false
}

test "no more time is said to be lost than punctual colleagues would have saved" (seed: u64) {
  for script in draw_scripts(seed) {
    (actual, punctual) = (rehearsal.play(script), rehearsal.play(script, punctual_but: ben))
    lost = time_lost(script.plan, record_of_play(script, actual), ben)
    is_plain =
      not script.parts.any(part => part.is_unseen) and not crosses_a_call(script, actual, punctual)
    for at, part in script.parts {
      said = lost.get(part.step.id) else 0
      overdue = last_chance(script, actual, at)
      [cued, sooner] = [actual, punctual].map(fates => {
        if overdue is some(now) { cue_by(script, fates, part.step, now) } else { fates[at].cued }
      }) else panic("there are two plays")

      saved = (cued else 0) - (sooner else 0)
      expect 0 <= said <= max(saved, 0)

      // Whoever never had a cue, or shouldn't have acted on it, lost nothing by waiting.
      banned = banned_at(script, part.step)
      was_needless =
        overdue is none and banned is some(call) and call < (actual[at].done else call + 1)
      if is_plain {
        expect said == if cued is none or was_needless { 0 } else { saved }
      }
    }
  }
}

test "each delay is listed, and put down to colleagues who really were that late" (seed: u64) {
  for script in draw_scripts(seed) {
    record = record_of_play(script, rehearsal.play(script))
    for who in [ana, ben, cat] {
      (listed, lost) = (holdups(script.plan, record, who), time_lost(script.plan, record, who))
      for own in script.plan.steps_of(who) {
        length = lost.get(own.id) else 0
        expect length == 0 or listed.any(holdup => holdup.length >= length)
      }

      for holdup in listed {
        expect holdup.step.station == who and lost.get(holdup.step.id) == holdup.length
        expect 0 < holdup.length <= holdup.sources.sum(source => source.by)
        for source in holdup.sources {
          part = script.parts[Int(source.step.id) - 1]
          expect part.step.station != who and not part.is_unseen
          expect part.step.within is some(allowed)
            and 0 < source.by <= part.beats * beat - allowed * 10
        }
      }
    }
  }
}

// Whether some step had its cue from `late` and from nothing that was on time, and would have had
// it sooner in the `punctual` play.
fn kept_somebody_waiting(script: Script, actual: [Fate], punctual: [Fate], late: Step) -> Bool {
  done = actual[Int(late.id) - 1].done else return false
  record = record_of_play(script, actual)
  script.plan.steps.filter(it => it.after.has(late.id)).any(waiting => {
    at = Int(waiting.id) - 1
    now = actual[at].done else last_chance(script, actual, at) else script.stop
    ties_with_one_on_time = script.plan.prerequisites(waiting).any(other => {
      record.done_at(other.id) == done and judge(script.plan, record, other) is :correct
    })

    cue_by(script, actual, waiting, now) == done
      and not ties_with_one_on_time
      and cue_by(script, punctual, waiting, now) is some(sooner)
      and sooner < done
  })
}

test "a late step is named only if somebody waited the longer for it" (seed: u64) {
  nobody = StationId(0)
  for script in draw_scripts(seed) {
    actual = rehearsal.play(script)
    record = record_of_play(script, actual)
    listed = [ana, ben, cat].flat_map(who => holdups(script.plan, record, who))
    if listed.is_empty() { continue }

    punctual = rehearsal.play(script, punctual_but: nobody)
    for source in listed.flat_map(holdup => holdup.sources) {
      expect kept_somebody_waiting(script, actual, punctual, source.step)
    }
  }
}

// How much the record shows after such a step depends on how soon the call came, so what follows
// one is checked against what really happened instead.
fn follows_an_unseen_ban(script: Script, own: Step) -> Bool {
  script.parts.any(part => {
    part.is_unseen and own.after.has(part.step.id) and banned_at(script, part.step) is not none
  })
}

// Whether a step that waits for a response was left undone, and overdue at a call, in just one of
// the plays. One that's done after the response is timed from that, as README.md's open question
// says.
fn is_overdue_in_just_one(script: Script, actual: [Fate], punctual: [Fate]) -> Bool {
  script.plan.steps.any(own => {
    at = Int(own.id) - 1
    script.plan.prerequisites(own).any(earlier => earlier.condition is :if_called(_))
      and (last_chance(script, actual, at) is none) != (last_chance(script, punctual, at) is none)
  })
}

test "slow colleagues put nobody at fault, and change no finding if the clock runs on" (seed: u64) {
  for script in draw_scripts(seed) {
    (actual, punctual) = (rehearsal.play(script), rehearsal.play(script, punctual_but: ben))
    if crosses_a_call(script, actual, punctual) { continue }
    if is_overdue_in_just_one(script, actual, punctual) { continue }

    (slow, brisk) = (record_of_play(script, actual), record_of_play(script, punctual))
    for own in script.plan.steps_of(ben).filter(it => not follows_an_unseen_ban(script, it)) {
      (found, otherwise) = (judge(script.plan, slow, own), judge(script.plan, brisk, own))

      // A sooner cue can bring a deadline ahead of the call that would have excused the step.
      at = Int(own.id) - 1
      is_caught_out =
        last_chance(script, punctual, at) is not none and last_chance(script, actual, at) is none
      if script.stop == rehearsal.full_length and not is_caught_out { expect found == otherwise }
      if found is not :mistake(_) or otherwise is :mistake(_) { continue }

      // The clock doesn't always excuse an omission that follows the trainee's own.
      expect found is :mistake(:missed)
      expect script.plan.steps_of(ben).any(earlier => {
        earlier.id < own.id and judge(script.plan, slow, earlier) is :mistake(:missed)
      })
    }
  }
}

test "whatever went unseen, a step is called late or correct only if it really was" (seed: u64) {
  for script in draw_scripts(seed) {
    fates = rehearsal.play(script)
    record = record_of_play(script, fates)
    for at, part in script.parts {
      done = fates[at].done else continue
      allowed = if has_signal(script, part.step, done) { part.step.within } else { none }
      over = part.beats * beat - (allowed else part.beats) * 10
      match judge(script.plan, record, part.step) {
        :correct => expect over <= 0
        :mistake(:late(by)) => expect by <= over
        :mistake(:uncalled) => expect part.conduct is :answers_early and fates[at].cued is none
        :mistake(mistake) => expect mistake is :forbidden and part.conduct is :ignores_ban
        else => expect script.parts.any(
          other => other.is_unseen and (other == part or part.step.after.has(other.step.id))
        )
      }
    }
  }
}

test "a trainee who does everything right makes no mistake, whatever colleagues do" (seed: u64) {
  for drawn in draw_scripts(seed) {
    var script = copy drawn
    for edit part in script.parts {
      if part.step.station != ben { continue }
      beats = min(part.beats, part.step.within else part.beats)
      part = rehearsal.Part { step: part.step, beats, conduct: :follows, is_unseen: false }
    }

    fates = rehearsal.play(script)
    record = record_of_play(script, fates)
    expect script.plan.steps_of(ben).all(own => judge(script.plan, record, own) is not :mistake(_))
  }
}

test "the drawn drills often have a delay beside each kind of trouble" {
  var troubles = List<Outcome>()
  for script in draw_scripts(0) {
    record = record_of_play(script, rehearsal.play(script))
    if [ana, ben, cat].all(who => holdups(script.plan, record, who).is_empty()) { continue }
    troubles.extend(script.plan.steps.map(each_step => judge(script.plan, record, each_step)))
  }

  counts = [
    troubles.count(it => it is :not_needed),
    troubles.count(it => it is :mistake(:forbidden)),
    troubles.count(it => it is :mistake(:uncalled)),
    troubles.count(it => it is :mistake(:missed)),
    troubles.count(it => it is :doubt(:blocked(_))),
    troubles.count(it => it is :doubt(:cue_unseen(_))),
    troubles.count(it => it is :doubt(:cut_short)),
  ]
  expect counts.all(count => count >= 5)
}
