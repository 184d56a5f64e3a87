import random
import ./drill { Margin, StepId }
import ./helpers/fixtures { ana, ben, cat, drill_of, fire, record_of, step }
import ./helpers/rehearsal { draw_scripts }

// What the last of these steps would be with its tap put right, if it's a close call.
fn otherwise(steps: List<Step>, record: Record, margin: Margin = 3) -> Outcome? {
  plan = Plan { ..drill_of(steps), tap_margin: margin }
  finding(plan, record, steps[steps.size - 1]).close_call?.otherwise
}

const correct: Outcome? = :correct

test "a late step is a close call up to the end of the margin, and never if that's 0" {
  steps: List<Step> = [step(1, ana, within: 6)]
  expect [60, 61, 90, 91].map(at => otherwise(steps, record_of([:done(at)])))
    == [none, correct, correct, none]
  expect otherwise(steps, record_of([:done(61)]), margin: 0) is none
}

test "so is one that's ahead of an earlier step or its call, or after its ban" {
  follower: List<Step> = [step(1, ana), step(2, ben, after: [1])]
  response: List<Step> = [step(1, ana, condition: :if_called(fire))]
  banned: List<Step> = [step(1, ana, condition: :unless_called(fire))]
  for (off_by, expected) in [(1, correct), (30, correct), (31, none)] {
    expect otherwise(follower, record_of([:done(50), :done(50 - off_by)])) == expected
    expect otherwise(response, record_of([:done(50 - off_by)], fire_at: 50)) == expected
    expect otherwise(banned, record_of([:done(50 + off_by)], fire_at: 50)) == expected
  }
}

test "an omission is no close call, and nor is going past one" {
  steps: List<Step> = [step(1, ana), step(2, ben, after: [1], within: 1)]
  expect otherwise(steps, record_of([:done(10), :missed], length: 21)) is none
  expect otherwise(steps, record_of([:missed, :done(10)])) is none
}

test "a step that would only be another mistake is no close call" {
  steps: List<Step> = [step(1, ana, within: 5, condition: :unless_called(fire))]
  expect otherwise(steps, record_of([:done(81)], fire_at: 80)) is none
  expect otherwise(steps, record_of([:done(80)], fire_at: 79)) == correct
}

test "one moment inside the margin is enough, though both its ends are mistakes" {
  steps: List<Step> = [step(1, ana), step(2, ben, after: [1], condition: :unless_called(fire))]
  expect otherwise(steps, record_of([:done(50), :done(45)], fire_at: 50)) == correct
  expect otherwise(steps, record_of([:done(51), :done(45)], fire_at: 50)) is none
}

test "a step stays in doubt only if it could be judged at none of the other times" {
  steps: List<Step> = [
    step(1, cat, condition: :if_called(fire)),
    step(2, ana),
    step(3, ben, after: [1, 2]),
  ]
  marks: List<record.Mark?> = [:unseen, :done(50), :done(45)]
  expect otherwise(steps, record_of(marks, fire_at: 51)) == correct
  expect otherwise(steps, record_of(marks, fire_at: 50)) == Outcome.doubt(:cue_unseen(StepId(1)))
}

test "the margin stops at the start of the drill and at the end of the clock" {
  steps: List<Step> = [step(1, ana), step(2, ben, after: [1], within: 1)]
  expect otherwise(steps, record_of([:done(1), :done(0)])) == correct
  expect otherwise(steps, record_of([:done(35_989), :done(36_000)], length: 36_000)) == correct
}

// Drills with any margin, whose marks and calls are scattered over the first twelve seconds.
fn draw_records(seed: u64) -> List<(drill.Drill, Record)> {
  var rng = random.new(seed), drawn = List<(drill.Drill, Record)>()
  for script in draw_scripts(seed)[..100] {
    var record = Record { length: 120 }
    for id, _ in script.calls { record.call(id, rng.below(121)) }
    for each_step in script.plan.steps {
      match rng.below(10) {
        0 => {}
        1 => record.set_mark(each_step.id, :missed)
        2 => record.set_mark(each_step.id, :unseen)
        else => record.tap(each_step.id, rng.below(121))
      }
    }

    drawn.push((Plan { ..script.plan, tap_margin: rng.below(6) }, record))
  }

  drawn
}

// A slow model, which moves the mark to each tenth of the margin and judges it there.
fn slow_close_call(plan: Plan, record: Record, own: Step) -> CloseCall? {
  some(:done(at)) = record.marks.get(own.id) else return none
  :mistake(mistake) = judge(plan, record, own) else return none
  var best: Outcome? = none
  for time in max(0, at - plan.tap_margin * 10)..=at + plan.tap_margin * 10 {
    var moved = copy record
    moved.set_mark(own.id, :done(time))
    outcome = judge(plan, moved, own)
    if outcome is :correct or (outcome is :doubt(_) and best is none) { best = outcome }
  }

  CloseCall { at, mistake, otherwise: try best, ruling: record.rulings.get(own.id) }
}

test "the close calls are those that trying every tenth of the margin finds" (seed: u64) {
  for (plan, record) in draw_records(seed) {
    for own in plan.steps {
      expect finding(plan, record, own).close_call == slow_close_call(plan, record, own)
    }
  }
}

test "the drawn records have each kind of close call" {
  found = draw_records(0).flat_map(((plan, record)) => {
    plan.steps.filter_map(own => finding(plan, record, own).close_call)
  })

  counts = [
    found.count(it => it.mistake is :late(_)),
    found.count(it => it.mistake is :out_of_order(_)),
    found.count(it => it.mistake is :forbidden),
    found.count(it => it.mistake is :uncalled),
    found.count(it => it.otherwise is :doubt(_)),
  ]
  expect counts.all(count => count >= 2)
}
