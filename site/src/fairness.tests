// Plays out drawn drills, to see that the judge holds a trainee only to what they really did.
import ./drill { Step }
import ./helpers/fixtures { ben }
import ./helpers/plain_drills { PlainParts, plain_drill, play_plain }
import ./helpers/rehearsal { Fate, Part, Script, banned_at, beat, crosses_a_call, draw_scripts }
import ./helpers/rehearsal { full_length, has_signal, last_chance, play, record_of_play }
import ./judge { judge }
import ./verdict { verdict }

test "slow colleagues change none of a trainee's findings, nor their result" (parts: PlainParts) {
  plan = plain_drill(parts)
  (_, actual) = play_plain(plan, parts, none)
  (_, punctual) = play_plain(plan, parts, ben)
  expect verdict(plan, actual, ben) == verdict(plan, punctual, ben)
  for own in plan.steps_of(ben) {
    expect judge(plan, actual, own) == judge(plan, punctual, own)
  }
}

// How much the record shows after such a step depends on how soon the call came, so what follows
// one is checked against what really happened instead.
fn follows_an_unseen_ban(script: Script, own: Step) -> Bool {
  script.parts.any(part => {
    part.is_unseen and own.after.has(part.step.id) and banned_at(script, part.step) is not none
  })
}

// Whether a step that waits for a response was left undone, and overdue at a call, in just one of
// the plays. The two are then rightly judged apart, since one that's done after the response is
// timed from that.
fn is_overdue_in_just_one(script: Script, actual: [Fate], punctual: [Fate]) -> Bool {
  script.plan.steps.any(own => {
    at = Int(own.id) - 1
    script.plan.prerequisites(own).any(earlier => earlier.condition is :if_called(_))
      and (last_chance(script, actual, at) is none) != (last_chance(script, punctual, at) is none)
  })
}

test "slow colleagues put nobody at fault, and change no finding if the clock runs on" (seed: u64) {
  for script in draw_scripts(seed) {
    (actual, punctual) = (play(script), play(script, punctual_but: ben))
    if crosses_a_call(script, actual, punctual) { continue }
    if is_overdue_in_just_one(script, actual, punctual) { continue }

    (slow, brisk) = (record_of_play(script, actual), record_of_play(script, punctual))
    for own in script.plan.steps_of(ben).filter(it => not follows_an_unseen_ban(script, it)) {
      (found, otherwise) = (judge(script.plan, slow, own), judge(script.plan, brisk, own))

      // A sooner cue can bring a deadline ahead of the call that would have excused the step.
      at = Int(own.id) - 1
      is_caught_out =
        last_chance(script, punctual, at) is not none and last_chance(script, actual, at) is none
      if script.stop == full_length and not is_caught_out { expect found == otherwise }
      if found is not :mistake(_) or otherwise is :mistake(_) { continue }

      // The clock doesn't always excuse an omission that follows the trainee's own.
      expect found is :mistake(:missed)
      expect script.plan.steps_of(ben).any(earlier => {
        earlier.id < own.id and judge(script.plan, slow, earlier) is :mistake(:missed)
      })
    }
  }
}

test "whatever went unseen, a step is called late or correct only if it really was" (seed: u64) {
  for script in draw_scripts(seed) {
    fates = play(script)
    record = record_of_play(script, fates)
    for at, part in script.parts {
      done = fates[at].done else continue
      allowed = if has_signal(script, part.step, done) { part.step.within } else { none }
      over = part.beats * beat - (allowed else part.beats) * 10
      match judge(script.plan, record, part.step) {
        :correct => expect over <= 0
        :mistake(:late(by)) => expect by <= over
        :mistake(:uncalled) => expect part.conduct is :answers_early and fates[at].cued is none
        :mistake(mistake) => expect mistake is :forbidden and part.conduct is :ignores_ban
        else => expect script.parts.any(
          other => other.is_unseen and (other == part or part.step.after.has(other.step.id))
        )
      }
    }
  }
}

test "a trainee who does everything right makes no mistake, whatever colleagues do" (seed: u64) {
  for drawn in draw_scripts(seed) {
    var script = copy drawn
    for edit part in script.parts {
      if part.step.station != ben { continue }
      beats = min(part.beats, part.step.within else part.beats)
      part = Part { step: part.step, beats, conduct: :follows, is_unseen: false }
    }

    fates = play(script)
    record = record_of_play(script, fates)
    expect script.plan.steps_of(ben).all(own => judge(script.plan, record, own) is not :mistake(_))
  }
}
