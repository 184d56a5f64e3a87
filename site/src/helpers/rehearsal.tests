// Plays out drawn drills beat by beat, with complications, omissions, unseen marks and a clock that
// may stop at any time. The crew acts on what really happens, and none of the judge's code is used.
import random
import ../drill { Complication, ComplicationId, Condition, Drill, Plan, Seconds, StationId, Step }
import ./fixtures { ana, ben, cat, drill_of, fire, step }
import ../record { Mark, Record, Time }

// In tenths of a second. It's coarse, so that actions and calls often tie.
pub const beat = 10

// By this time, any drill has been over for more than 15 s.
pub const full_length = 80 * beat

const smoke = ComplicationId(2)

// What a trainee does about one step. One who ignores a ban still waits for their cue, and one who
// answers early does so after their usual time, if there has been no call by then.
pub type Conduct = follows | omits | ignores_ban | answers_early

pub data Part { step: Step, beats: Int, conduct: Conduct, is_unseen: Bool }
pub data Script { plan: Drill, parts: List<Part>, calls: Map<ComplicationId, Time>, stop: Time }

// Few drills have a delay and a tie in the same place, so each input of a test draws many.
pub fn draw_scripts(seed: u64) -> List<Script> {
  var rng = random.new(seed), scripts = List<Script>()
  for _ in 0..500 { scripts.push(draw_script(edit rng)) }

  scripts
}

fn draw_script(edit rng: random.Rng) -> Script {
  var parts = List<Part>()
  for id in 1..=(2 + rng.below(8)) {
    complication = [fire, smoke][rng.below(2)]
    condition: Condition = match rng.below(6) {
      0 => :if_called(complication)
      1 => :unless_called(complication)
      else => :always
    }

    var after = List<Int>()
    for earlier in max(1, id - 4)..id {
      if rng.below(5) < 2 { after.push(earlier) }
    }

    who = [ana, ben, cat][rng.below(3)]
    drawn = step(
      id,
      who,
      after: after,
      within: Seconds.of(rng.below(4)),
      is_critical: rng.below(3) == 0,
      condition: condition,
    )
    conduct: Conduct = match rng.below(10) {
      0 => :omits
      1..=3 => :ignores_ban
      4..=6 if condition is :if_called(_) => :answers_early
      else => :follows
    }

    parts.push(Part { step: drawn, beats: rng.below(6), conduct, is_unseen: rng.below(10) == 0 })
  }

  var calls = Map<ComplicationId, Time>()
  stop: Time = if rng.below(2) == 0 { rng.below(20) * beat } else { full_length }
  for complication in [fire, smoke] {
    at = rng.below(12) * beat
    if at <= stop and rng.below(3) > 0 { calls[complication] = at }
  }

  plain = drill_of([])
  complications = plain.complications + [Complication { id: smoke, name: "Smoke" }]
  Script {
    plan: Plan { ..plain, complications, steps: parts.map(part => part.step) },
    parts,
    calls,
    stop,
  }
}

// What really happened to a step. It has a cue only if that stood when it was done, or at the end.
pub data Fate { cued: Int? = none, done: Int? = none }

// With `punctual_but`, everyone other than that station hurries enough to meet their deadlines.
pub fn play(script: Script, punctual_but: StationId? = none) -> List<Fate> {
  var fates = List.filled(script.parts.size, Fate {})
  for now in 0..=script.stop by beat {
    for at, part in script.parts {
      if fates[at].done is not none { continue }
      fates[at].cued = cue_by(script, fates, part.step, now)

      hurries = punctual_but is some(station)
        and station != part.step.station
        and has_signal(script, part.step, now)
      beats = if hurries { min(part.beats, part.step.within else part.beats) } else { part.beats }
      is_due = fates[at].cued is some(cued) and now >= cued + beats * beat
      is_banned = banned_at(script, part.step) is some(banned) and banned < now
      is_willing = part.conduct is :ignores_ban or (part.conduct is not :omits and not is_banned)
      is_early = part.conduct is :answers_early
        and now == part.beats * beat
        and not is_asked_by(script, part.step, now)
      if (is_due and is_willing) or is_early { fates[at].done = now }
    }
  }

  fates
}

pub fn banned_at(script: Script, own: Step) -> Time? {
  if own.condition is :unless_called(id) { script.calls.get(id) } else { none }
}

// When a step was asked for, which is the start unless it answers a complication.
pub fn asked_at(script: Script, own: Step) -> Time? {
  if own.condition is :if_called(id) { script.calls.get(id) } else { 0 }
}

fn is_asked_by(script: Script, own: Step, now: Int) -> Bool {
  asked_at(script, own) is some(asked) and asked <= now
}

// A step that waits only for responses that haven't been called for is free, but has no deadline.
pub fn has_signal(script: Script, own: Step, now: Int) -> Bool {
  own.after.is_empty()
    or own.condition is :if_called(_)
    or script.plan.steps.any(
      earlier => own.after.has(earlier.id) and is_asked_by(script, earlier, now)
    )
}

// Whether a step's time was up at this beat, and no call had forbidden it yet.
pub fn is_out_of_time(script: Script, fates: [Fate], own: Step, now: Int) -> Bool {
  if banned_at(script, own) is some(banned) and banned <= now { return false }

  has_signal(script, own, now)
    and own.within is some(allowed)
    and cue_by(script, fates, own, now) is some(cued)
    and cued + allowed * 10 <= now
}

// If a step was never done, the beat before a call that came when its time was seen to be up, and
// forbade it or gave it a response to wait for.
pub fn last_chance(script: Script, fates: [Fate], at: Int) -> Int? {
  if fates[at].done is not none { return none }

  own = script.plan.steps[at]
  seen =
    List.filled_by(fates.size, it => if script.parts[it].is_unseen { Fate {} } else { fates[it] })
  asked = script.plan.prerequisites(own).map(earlier => asked_at(script, earlier))
  ([banned_at(script, own)] + asked)
    .filter_map(called => called.map(time => time - beat))
    .first_where(now => is_out_of_time(script, seen, own, now))
}

pub fn cue_by(script: Script, fates: [Fate], own: Step, now: Int) -> Int? {
  var cued: Int = try asked_at(script, own)
  for at, part in script.parts {
    if not own.after.has(part.step.id) or not is_asked_by(script, part.step, now) { continue }

    // A response is no cue until it's called for, however early it came.
    cued = max(cued, asked_at(script, part.step) else 0)
    never_yet = now + 1
    cued =
      max(cued, min(fates[at].done else never_yet, banned_at(script, part.step) else never_yet))
  }

  if cued <= now { cued } else { none }
}

// Whether hurrying put a step on the other side of a call, which changes who waits for what.
pub fn crosses_a_call(script: Script, actual: [Fate], punctual: [Fate]) -> Bool {
  for at, fate in actual {
    sooner = punctual[at].done else continue
    done = fate.done else script.stop + 1
    if sooner < done and script.calls.any((_, called) => sooner <= called <= done) { return true }
  }

  false
}

// What the assessor hands in, once she has marked the rest as not done.
pub fn record_of_play(script: Script, fates: [Fate]) -> Record {
  var record = Record { calls: script.calls, length: script.stop }
  for at, part in script.parts {
    mark: Mark = match fates[at].done {
      _ if part.is_unseen => :unseen
      some(time) => :done(time)
      none => :missed
    }

    record.set_mark(part.step.id, mark)
  }

  record
}
