import ./helpers/fixtures { ana, ben, cat, drill_of, fire, record_of, step }
import ./helpers/plain_drills { PlainParts, plain_drill, play_plain }
import ./helpers/rehearsal { Fate, Script, banned_at, beat, crosses_a_call, cue_by, draw_scripts }
import ./helpers/rehearsal { last_chance, play, record_of_play }
import ./judge { judge }
import ./record { Ruling }

// Each holdup as its step, its length and its sources' steps.
fn traced(steps: List<Step>, record: Record, station: StationId) -> List<(Int, Int, List<Int>)> {
  holdups(drill_of(steps), record, station).map(holdup => {
    (Int(holdup.step.id), holdup.length, holdup.sources.map(source => Int(source.step.id)))
  })
}

fn time_lost(plan: Plan, record: Record, station: StationId) -> Map<StepId, Int> {
  Map.of_pairs(delays(plan, record, station).map((id, delay) => (id, delay.lost)))
}

test "a delay is traced through a colleague who was on time" {
  steps: List<Step> = [
    step(1, ana, within: 5),
    step(2, ben, after: [1], within: 5),
    step(3, cat, after: [2]),
    step(4, cat, after: [3]),
  ]
  record = record_of([:done(80), :done(100), :done(110), :done(120)])
  expect traced(steps, record, ana) == []
  expect traced(steps, record, ben) == [(2, 30, [1])]
  expect traced(steps, record, cat) == [(3, 30, [1])]
}

test "a late colleague costs only the time that wasn't spent waiting for something else" {
  steps: List<Step> = [step(1, ana, within: 5), step(2, ben), step(3, ben, after: [1, 2])]
  expect traced(steps, record_of([:done(100), :done(90), :done(110)]), ben) == [(3, 10, [1])]
  expect traced(steps, record_of([:done(100), :done(100), :done(110)]), ben) == []
}

test "nor does one cost anything before the complication is called" {
  steps: List<Step> = [
    step(1, ana, within: 5),
    step(2, ben, after: [1], condition: :if_called(fire)),
  ]
  expect traced(steps, record_of([:done(100), :done(110)], fire_at: 95), ben) == [(2, 5, [1])]
}

test "a trainee's own delay that comes back to them isn't a colleague's" {
  steps: List<Step> = [step(1, ana, within: 5), step(2, ben, after: [1]), step(3, ana, after: [2])]
  expect traced(steps, record_of([:done(100), :done(110), :done(120)]), ana) == []
}

test "a delay that comes round again is listed once" {
  steps: List<Step> = [
    step(1, ana, within: 5),
    step(2, ben, after: [1]),
    step(3, ana, after: [2]),
    step(4, ben, after: [3]),
  ]
  record = record_of([:done(80), :done(100), :done(110), :done(120)])
  expect traced(steps, record, ben) == [(2, 30, [1])]
}

test "a response that nobody called for gives no cue, even in a tie" {
  steps: List<Step> = [
    step(1, ana, within: 5),
    step(2, ben, after: [1]),
    step(3, cat, condition: :if_called(fire)),
    step(4, ben, after: [2, 3]),
  ]
  record = record_of([:done(80), :done(100), :done(100), :done(120)])
  expect traced(steps, record, ben) == [(2, 30, [1])]
}

test "a forbidden step gives no cue, even if it's done at the same moment as the one that does" {
  steps: List<Step> = [
    step(1, cat, condition: :unless_called(fire)),
    step(2, ana, within: 5),
    step(3, ben, after: [1, 2]),
  ]
  record = record_of([:done(80), :done(80), :done(90)], fire_at: 20)
  expect traced(steps, record, ben) == [(3, 30, [2])]
}

test "a delay is traced through the punctual step of a tie, and not the late one" {
  steps: List<Step> = [
    step(1, ana, within: 5),
    step(2, cat, after: [1], within: 10),
    step(3, ana, after: [1], within: 15),
    step(4, ana, after: [2, 3]),
    step(5, ben, after: [4]),
  ]
  record = record_of([:done(90), :done(240), :done(240), :done(250), :done(260)])
  expect traced(steps, record, ben) == [(5, 40, [1])]
}

test "nor is lateness named if it only brought a later step into a tie" {
  steps: List<Step> = [
    step(1, ana, within: 5),
    step(2, cat, after: [1], within: 5),
    step(3, cat, after: [2]),
    step(4, ana, after: [1]),
    step(5, ben, after: [3, 4]),
  ]
  record = record_of([:done(90), :done(200), :done(240), :done(240), :done(260)])
  expect traced(steps, record, ben) == [(5, 40, [1])]
}

test "of two late colleagues who tie, one is named" {
  steps: List<Step> = [
    step(1, ana, within: 5),
    step(2, cat, within: 8),
    step(3, ben, after: [1, 2]),
  ]
  expect traced(steps, record_of([:done(100), :done(100), :done(110)]), ben) == [(3, 20, [1])]
}

test "an overdue step was held up like any other, but the call that releases the next one wasn't" {
  steps: List<Step> = [
    step(1, ana, within: 5),
    step(2, ben, after: [1], within: 5, condition: :unless_called(fire)),
    step(3, cat, after: [2]),
  ]
  record = record_of([:done(80), :missed, :done(710)], fire_at: 700)
  expect traced(steps, record, ben) == [(2, 30, [1])]
  expect traced(steps, record, cat) == []
}

test "someone who didn't wait wasn't held up" {
  steps: List<Step> = [step(1, ana, within: 5), step(2, ben, after: [1])]
  expect traced(steps, record_of([:done(100), :done(90)]), ben) == []
}

test "a delay that reaches a close call is shown and passed on, whatever is ruled" {
  steps: List<Step> = [
    step(1, ana, within: 5),
    step(2, ben, after: [1], within: 3),
    step(3, cat, after: [2]),
  ]
  plan = Plan { ..drill_of(steps), tap_margin: 3 }
  var record = record_of([:done(90), :done(125), :done(130)])
  ruling = each(none, some(Ruling.tap_was_off), some(:cant_say), some(:trainees_mistake))
  if ruling is some(given) { record.rulings[StepId(2)] = given }

  lengths = [ben, cat].flat_map(who => {
    holdups(plan, record, who).map(it => (it.length, it.sources.map(source => source.by)))
  })

  expect lengths[0] == (40, [40]) and lengths.size == 2
  expect lengths[1] == if ruling == Ruling.trainees_mistake { (45, [40, 5]) } else { (40, [40]) }
}

// The tests below play out plain drills, in which each step is done some time after its cue.

test "the time lost is what punctual colleagues would have saved" (parts: PlainParts) {
  plan = plain_drill(parts)
  (cues, actual) = play_plain(plan, parts, none)
  (sooner_cues, _) = play_plain(plan, parts, ben)
  lost = time_lost(plan, actual, ben)
  for at, each_step in plan.steps { expect lost.get(each_step.id) == cues[at] - sooner_cues[at] }
  for holdup in holdups(plan, actual, ben) {
    expect holdup.sources.all(source => source.step.station != ben)
    expect holdup.sources.sum(source => source.by) >= holdup.length
  }
}

test "colleagues save no time by a close call unless it's ruled their mistake" (
  parts: PlainParts,
  margin: drill.Margin,
  rulings: List<Ruling?>,
) {
  plan = Plan { ..plain_drill(parts), tap_margin: margin }
  (cues, played) = play_plain(plan, parts, none)
  var actual = copy played, hurried = copy parts
  for at, part in parts {
    ruling = rulings.get(at) else none
    if ruling is some(given) { actual.rulings[plan.steps[at].id] = given }

    over = if part.allowed > 0 { part.takes - part.allowed * 10 } else { 0 }
    is_own_lateness = over > margin * 10 or (over > 0 and ruling == Ruling.trainees_mistake)
    if is_own_lateness and plan.steps[at].station != ben { hurried[at].takes = part.allowed * 10 }
  }

  (sooner_cues, _) = play_plain(plan, hurried, none)
  lost = time_lost(plan, actual, ben)
  for at, each_step in plan.steps { expect lost.get(each_step.id) == cues[at] - sooner_cues[at] }
  for holdup in holdups(plan, actual, ben) {
    expect holdup.sources.sum(source => source.by) >= holdup.length
  }
}

// The tests below add complications, omissions, unseen marks and an early stop.

test "no more time is said to be lost than punctual colleagues would have saved" (seed: u64) {
  for script in draw_scripts(seed) {
    (actual, punctual) = (play(script), play(script, punctual_but: ben))
    lost = time_lost(script.plan, record_of_play(script, actual), ben)
    is_plain =
      not script.parts.any(part => part.is_unseen) and not crosses_a_call(script, actual, punctual)
    for at, part in script.parts {
      said = lost.get(part.step.id) else 0
      overdue = last_chance(script, actual, at)
      [cued, sooner] = [actual, punctual].map(fates => {
        if overdue is some(now) { cue_by(script, fates, part.step, now) } else { fates[at].cued }
      }) else panic("there are two plays")

      saved = (cued else 0) - (sooner else 0)
      expect 0 <= said <= max(saved, 0)

      // Whoever never had a cue, or shouldn't have acted on it, lost nothing by waiting.
      banned = banned_at(script, part.step)
      was_needless =
        overdue is none and banned is some(call) and call < (actual[at].done else call + 1)
      if is_plain {
        expect said == if cued is none or was_needless { 0 } else { saved }
      }
    }
  }
}

test "each delay is listed, and put down to colleagues who really were that late" (seed: u64) {
  for script in draw_scripts(seed) {
    record = record_of_play(script, play(script))
    for who in [ana, ben, cat] {
      (listed, lost) = (holdups(script.plan, record, who), time_lost(script.plan, record, who))
      for own in script.plan.steps_of(who) {
        length = lost.get(own.id) else 0
        expect length == 0 or listed.any(holdup => holdup.length >= length)
      }

      for holdup in listed {
        expect holdup.step.station == who and lost.get(holdup.step.id) == holdup.length
        expect 0 < holdup.length <= holdup.sources.sum(source => source.by)
        for source in holdup.sources {
          part = script.parts[Int(source.step.id) - 1]
          expect part.step.station != who and not part.is_unseen
          expect part.step.within is some(allowed)
            and 0 < source.by <= part.beats * beat - allowed * 10
        }
      }
    }
  }
}

// Whether some step had its cue from `late` and from nothing that was on time, and would have had
// it sooner in the `punctual` play.
fn kept_somebody_waiting(script: Script, actual: [Fate], punctual: [Fate], late: Step) -> Bool {
  done = actual[Int(late.id) - 1].done else return false
  record = record_of_play(script, actual)
  script.plan.steps.filter(it => it.after.has(late.id)).any(waiting => {
    at = Int(waiting.id) - 1
    now = actual[at].done else last_chance(script, actual, at) else script.stop
    ties_with_one_on_time = script.plan.prerequisites(waiting).any(other => {
      record.done_at(other.id) == done and judge(script.plan, record, other) is :correct
    })

    cue_by(script, actual, waiting, now) == done
      and not ties_with_one_on_time
      and cue_by(script, punctual, waiting, now) is some(sooner)
      and sooner < done
  })
}

test "a late step is named only if somebody waited the longer for it" (seed: u64) {
  nobody = StationId(0)
  for script in draw_scripts(seed) {
    actual = play(script)
    record = record_of_play(script, actual)
    listed = [ana, ben, cat].flat_map(who => holdups(script.plan, record, who))
    if listed.is_empty() { continue }

    punctual = play(script, punctual_but: nobody)
    for source in listed.flat_map(holdup => holdup.sources) {
      expect kept_somebody_waiting(script, actual, punctual, source.step)
    }
  }
}

test "the drawn drills often have a delay beside each kind of trouble" {
  var troubles = List<Outcome>()
  for script in draw_scripts(0) {
    record = record_of_play(script, play(script))
    if [ana, ben, cat].all(who => holdups(script.plan, record, who).is_empty()) { continue }
    troubles.extend(script.plan.steps.map(each_step => judge(script.plan, record, each_step)))
  }

  counts = [
    troubles.count(it => it is :not_needed),
    troubles.count(it => it is :mistake(:forbidden)),
    troubles.count(it => it is :mistake(:uncalled)),
    troubles.count(it => it is :mistake(:missed)),
    troubles.count(it => it is :doubt(:blocked(_))),
    troubles.count(it => it is :doubt(:cue_unseen(_))),
    troubles.count(it => it is :doubt(:cut_short)),
  ]
  expect counts.all(count => count >= 5)
}
