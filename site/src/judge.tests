import ./helpers/fixtures { ana, ben, cat, drill_of, fire, record_of, step }
import ./helpers/rehearsal { banned_at, beat, draw_scripts, is_out_of_time, play, record_of_play }
import ./verdict { crew_verdict, verdict }

fn outcomes(steps: List<Step>, record: Record) -> List<Outcome> {
  plan = drill_of(steps)
  steps.map(each_step => judge(plan, record, each_step))
}

fn last(steps: List<Step>, record: Record) -> Outcome { outcomes(steps, record)[steps.size - 1] }

test "steps that don't wait for each other may come in either order" {
  steps: List<Step> = [step(1, ana), step(2, ana), step(3, ana, after: [1, 2])]
  for (first, second) in [(10, 20), (20, 10), (30, 30)] {
    record = record_of([:done(first), :done(second), :done(30)])
    expect outcomes(steps, record) == [:correct, :correct, :correct]
  }
}

test "going ahead of a step, or without it, is out of order" {
  steps: List<Step> = [step(1, ana), step(2, ben, after: [1])]
  jumped = Outcome.mistake(:out_of_order(StepId(1)))
  expect outcomes(steps, record_of([:done(31), :done(30)])) == [:correct, jumped]
  expect outcomes(steps, record_of([:missed, :done(30)])) == [:mistake(:missed), jumped]
}

test "a deadline starts when the colleague acts, however late that is" {
  steps: List<Step> = [step(1, ana, within: 5), step(2, ben, after: [1], within: 3)]
  expect outcomes(steps, record_of([:done(400), :done(430)])) == [:mistake(:late(350)), :correct]
  expect outcomes(steps, record_of([:done(50), :done(81)])) == [:correct, :mistake(:late(1))]
}

test "a step can't be timed or ordered against one that wasn't seen" {
  steps: List<Step> = [step(1, ana), step(2, ben, after: [1], within: 3)]
  unsure = Outcome.doubt(:cue_unseen(StepId(1)))
  expect outcomes(steps, record_of([:unseen, :done(400)])) == [:doubt(:unseen), unsure]
  expect outcomes(steps, record_of([none, :missed])) == [:doubt(:unmarked), unsure]
}

test "a known mistake isn't hidden by another step that wasn't seen" {
  steps: List<Step> = [step(1, ana), step(2, cat), step(3, ben, after: [1, 2])]
  expect last(steps, record_of([:unseen, :done(50), :done(40)]))
    == :mistake(:out_of_order(StepId(2)))
}

test "a colleague's omission excuses all that waited for it" {
  steps: List<Step> = [step(1, ana), step(2, ben, after: [1]), step(3, ben, after: [2])]
  blocked = Outcome.doubt(:blocked(StepId(1)))
  expect outcomes(steps, record_of([:missed, :missed, :missed]))
    == [:mistake(:missed), blocked, blocked]
}

test "a trainee's own omission excuses nothing, even by way of a colleague" {
  steps: List<Step> = [step(1, ana), step(2, ben, after: [1]), step(3, ana, after: [2])]
  expect outcomes(steps, record_of([:missed, :missed, :missed]))
    == [:mistake(:missed), :doubt(:blocked(StepId(1))), :mistake(:missed)]
}

// Ben's report was due at 6.0 s, unless the call comes by then and gives it an answer to wait for.
test "nor does one that was overdue before a call" {
  steps: List<Step> = [
    step(1, ana, condition: :if_called(fire)),
    step(2, ben),
    step(3, ben, after: [1, 2], within: 5),
    step(4, ben, after: [3], is_critical: true),
  ]
  var plan = drill_of(steps)
  plan.stations.retain(station => station.id != cat)

  overdue = record_of([:done(720), :done(10), :missed, :missed], fire_at: 700, length: 750)
  expect outcomes(steps, overdue)[2..] == [:mistake(:missed), :mistake(:missed)]
  expect [ana, ben].map(who => verdict(plan, overdue, who)) == [:pass, :not_passed]
  expect crew_verdict(plan, overdue, Set()) == :not_passed

  in_time = record_of([:done(80), :done(10), :missed, :missed], fire_at: 60, length: 110)
  expect outcomes(steps, in_time)[2..] == [:doubt(:cut_short), :doubt(:cut_short)]
  expect verdict(plan, in_time, ben) == :incomplete
}

test "an omission that somebody went past no longer excuses the next step" {
  steps: List<Step> = [step(1, ana), step(2, ben, after: [1]), step(3, cat, after: [2])]
  expect last(steps, record_of([:missed, :done(40), :missed])) == :mistake(:missed)
}

test "stopping the clock while a trainee has time left isn't their mistake" {
  steps: List<Step> = [step(1, ana), step(2, ben, after: [1], within: 5), step(3, ben, after: [2])]
  marks: List<record.Mark?> = [:done(870), :missed, :missed]
  expect outcomes(steps, record_of(marks, length: 919))[1..]
    == [:doubt(:cut_short), :doubt(:cut_short)]
  expect outcomes(steps, record_of(marks, length: 920))[1..]
    == [:mistake(:missed), :mistake(:missed)]
}

test "a step with no deadline has 15 seconds, whoever or whatever gave its cue" {
  cases: List<(List<Step>, List<record.Mark?>, Time)> = [
    ([step(1, ana)], [:missed], 0),
    ([step(1, ana, condition: :if_called(fire))], [:missed], 50),
    ([step(1, ana), step(2, ana, after: [1])], [:done(70), :missed], 70),
    ([step(1, ben), step(2, ana, after: [1])], [:done(70), :missed], 70),
    (
      [step(1, ben, condition: :unless_called(fire)), step(2, ana, after: [1])],
      [none, :missed],
      50,
    ),
  ]
  for (steps, marks, cued) in cases {
    expect last(steps, record_of(marks, fire_at: 50, length: cued + 149)) == :doubt(:cut_short)
    expect last(steps, record_of(marks, fire_at: 50, length: cued + 150)) == :mistake(:missed)
  }
}

test "the 15 seconds aren't for a step that follows the trainee's own omission" {
  own: List<Step> = [step(1, ana), step(2, ana, after: [1])]
  expect outcomes(own, record_of([:unseen, :missed], length: 149))
    == [:doubt(:unseen), :doubt(:cut_short)]
  expect outcomes(own, record_of([:unseen, :missed], length: 150))
    == [:doubt(:unseen), :doubt(:cue_unseen(StepId(1)))]

  after_an_omission: List<Step> = [step(1, ana, within: 1), step(2, ana, after: [1])]
  expect last(after_an_omission, record_of([:missed, :missed], length: 10)) == :mistake(:missed)

  never_cued: List<Step> = [step(1, ben, condition: :if_called(fire)), step(2, ana, after: [1])]
  expect last(never_cued, record_of([none, :missed], length: 10)) == :doubt(:cut_short)
}

test "a deadline can't start before the colleague acts, whatever else it waited for" {
  steps: List<Step> = [step(1, ana), step(2, ben), step(3, ana, after: [1, 2], within: 6)]
  for own in [record.Mark.unseen, record.Mark.missed] {
    expect last(steps, record_of([own, :done(841), :missed])) == :doubt(:cut_short)
  }

  expect last(steps, record_of([:missed, :done(840), :missed])) == :mistake(:missed)
  expect last(steps, record_of([:unseen, :done(840), :missed])) == :doubt(:cue_unseen(StepId(1)))
}

test "of several steps that have no time, a colleague's is named first" {
  steps: List<Step> = [step(1, ben), step(2, ana), step(3, ana, after: [1, 2])]
  expect last(steps, record_of([:unseen, :unseen, :missed])) == :doubt(:cue_unseen(StepId(1)))
}

test "an own step that's unseen or unmarked leaves all that waited for it in doubt" {
  steps: List<Step> = [
    step(1, ana),
    step(2, ana, after: [1]),
    step(3, ana, after: [2]),
    step(4, ana, after: [1, 3]),
  ]
  unsure = Outcome.doubt(:cue_unseen(StepId(2)))
  for gap in [some(record.Mark.unseen), none] {
    expect outcomes(steps, record_of([:done(10), gap, :missed, :missed]))[2..] == [unsure, unsure]
    expect outcomes(steps, record_of([:missed, gap, :missed, :missed]))[2..] == [unsure, unsure]
  }
}

test "what waits for an omission that had time is cut short, despite an unseen or own one" {
  for who in [ana, ben] {
    steps: List<Step> = [
      step(1, who, within: 99),
      step(2, cat),
      step(3, ben),
      step(4, ben, after: [1, 2, 3]),
    ]
    expect last(steps, record_of([:missed, :unseen, :missed, :missed])) == :doubt(:cut_short)
  }
}

test "an omission that had time isn't blamed even where an unseen step comes before it" {
  steps: List<Step> = [
    step(1, ana, within: 99),
    step(2, ana, after: [1]),
    step(3, ben, after: [2]),
    step(4, cat, after: [3]),
  ]
  cut_short = Outcome.doubt(:cut_short)
  expect outcomes(steps, record_of([:missed, :unseen, :missed, :missed]))[2..]
    == [cut_short, cut_short]
}

test "an unseen step leaves a cue unknown all the way down, even if it had time" {
  steps: List<Step> = [
    step(1, ana, within: 99),
    step(2, [ana, ben][each(0..2)], after: [1]),
    step(3, ben, after: [2]),
    step(4, cat, after: [3]),
  ]
  unsure = Outcome.doubt(:cue_unseen(StepId(1)))
  expect outcomes(steps, record_of([:unseen, :missed, :missed, :missed]))[1..]
    == [unsure, unsure, unsure]
}

test "a canceled step is a mistake only if it's done after the call" {
  steps: List<Step> = [step(1, ana, condition: :unless_called(fire))]
  expect last(steps, record_of([:done(51)], fire_at: 50)) == :mistake(:forbidden)
  expect last(steps, record_of([:done(50)], fire_at: 50)) == :correct
  expect last(steps, record_of([:missed], fire_at: 50)) == :not_needed
  expect last(steps, record_of([none], fire_at: 50)) == :not_needed
  expect last(steps, record_of([:missed])) == :mistake(:missed)
}

test "a ban excuses a step that has no deadline, or whose cue has no time" {
  steps: List<Step> = [
    step(1, ben),
    step(2, ana, after: [1], within: 5, condition: :unless_called(fire)),
  ]
  for mark in [some(record.Mark.missed), none] {
    for earlier in [some(record.Mark.unseen), some(record.Mark.missed), none] {
      expect last(steps, record_of([earlier, mark], fire_at: 700)) == :not_needed
    }
  }

  expect last(steps, record_of([:done(10), none], fire_at: 700)) == :doubt(:unmarked)
  expect last(steps, record_of([:done(10), :missed], fire_at: 700)) == :mistake(:missed)

  untimed: List<Step> = [steps[0], Step { ..steps[1], within: none }]
  expect last(untimed, record_of([:done(10), :missed], fire_at: 700)) == :not_needed
}

test "those that waited for an overdue step are released by its ban, and timed from it" {
  steps: List<Step> = [
    step(1, ana, within: 5, condition: :unless_called(fire)),
    step(2, ben, after: [1], within: 3),
  ]
  for mark in [some(record.Mark.missed), none] {
    expect last(steps, record_of([mark, :done(730)], fire_at: 700)) == :correct
    expect last(steps, record_of([mark, :done(731)], fire_at: 700)) == :mistake(:late(1))
    expect last(steps, record_of([mark, :missed], fire_at: 700)) == :mistake(:missed)
  }
}

test "a canceled step that wasn't overdue needs a mark only if somebody went past it" {
  steps: List<Step> = [step(1, ana, condition: :unless_called(fire)), step(2, ben, after: [1])]
  expect outcomes(steps, record_of([none, :done(50)], fire_at: 50)) == [:not_needed, :correct]
  expect outcomes(steps, record_of([none, :done(49)], fire_at: 50))
    == [:doubt(:unmarked), :doubt(:cue_unseen(StepId(1)))]
  expect outcomes(steps, record_of([:missed, :done(49)], fire_at: 50))
    == [:not_needed, :mistake(:out_of_order(StepId(1)))]
}

test "a response is needed, and timed, from its call" {
  steps: List<Step> = [step(1, ana, within: 4, condition: :if_called(fire))]
  expect last(steps, record_of([none])) == :not_needed
  expect last(steps, record_of([:done(40)])) == :mistake(:uncalled)
  expect last(steps, record_of([:done(49)], fire_at: 50)) == :mistake(:uncalled)
  expect last(steps, record_of([:done(90)], fire_at: 50)) == :correct
  expect last(steps, record_of([:done(92)], fire_at: 50)) == :mistake(:late(2))
  expect last(steps, record_of([:missed], fire_at: 50)) == :mistake(:missed)
}

test "a deadline that waits for an undone response can't have started before its call" {
  steps: List<Step> = [
    step(1, ana, within: 1, condition: :if_called(fire)),
    step(2, ana, after: [1], within: 5),
  ]
  expect outcomes(steps, record_of([:missed, :missed], fire_at: 851))
    == [:mistake(:missed), :doubt(:cut_short)]
  expect last(steps, record_of([:missed, :missed], fire_at: 850)) == :mistake(:missed)
}

// Step 1 goes unseen, and is canceled at 5.0 s.
fn after_an_unseen_ban(mark: record.Mark, within: drill.Seconds?, length: Time = 900) -> Outcome {
  steps: List<Step> = [
    step(1, ana, condition: :unless_called(fire)),
    step(2, ben, after: [1], within: within),
  ]
  last(steps, record_of([:unseen, mark], fire_at: 50, length: length))
}

test "a call releases those that waited for a step, even if it went unseen" {
  expect after_an_unseen_ban(:done(49), none) == :doubt(:cue_unseen(StepId(1)))
  expect after_an_unseen_ban(:done(50), none) == :correct
  expect after_an_unseen_ban(:missed, none, length: 199) == :doubt(:cut_short)
  expect after_an_unseen_ban(:missed, none, length: 200) == :mistake(:missed)
}

test "a deadline is then met or missed only if it would be whenever the unseen step was done" {
  untimed = Outcome.doubt(:untimed(StepId(1)))
  expect after_an_unseen_ban(:done(60), 6) == :correct
  expect after_an_unseen_ban(:done(61), 6) == untimed
  expect after_an_unseen_ban(:done(110), 6) == untimed
  expect after_an_unseen_ban(:done(111), 6) == :mistake(:late(1))
}

test "a cue that comes after the call leaves no doubt about the unseen step" {
  steps: List<Step> = [
    step(1, ben, condition: :unless_called(fire)),
    step(2, ana),
    step(3, ben, after: [1, 2], within: 3),
  ]
  expect last(steps, record_of([:unseen, :done(200), :done(230)], fire_at: 50)) == :correct
  expect last(steps, record_of([:unseen, :done(890), :missed], fire_at: 50)) == :doubt(:cut_short)
}

test "a real omission is named ahead of one that can't be judged, whichever is listed first" {
  real_first: List<Step> = [
    step(1, ana),
    step(2, ana),
    step(3, cat, after: [2]),
    step(4, ben, after: [1, 3]),
  ]
  expect last(real_first, record_of([:missed, :unseen, :missed, :missed]))
    == :doubt(:blocked(StepId(1)))

  real_last: List<Step> = [
    step(1, ana),
    step(2, cat, after: [1]),
    step(3, ana),
    step(4, ben, after: [2, 3]),
  ]
  expect last(real_last, record_of([:unseen, :missed, :missed, :missed]))
    == :doubt(:blocked(StepId(3)))
}

test "an omission is traced to its source through an unseen step" {
  steps: List<Step> = [
    step(1, ana),
    step(2, ana, after: [1]),
    step(3, ben, after: [2]),
    step(4, cat, after: [3]),
  ]
  blocked = Outcome.doubt(:blocked(StepId(1)))
  expect outcomes(steps, record_of([:missed, :unseen, :missed, :missed]))[2..] == [blocked, blocked]
}

test "an omission is a mistake if its time was ever up, and a ban excuses any other" (seed: u64) {
  for drawn in draw_scripts(seed) {
    var script = copy drawn
    for edit part in script.parts { part.is_unseen = false }

    fates = play(script)
    record = record_of_play(script, fates)
    beats = List.filled_by(script.stop / beat + 1, count => count * beat)
    for at, own in script.plan.steps {
      if fates[at].done is not none { continue }

      if beats.any(now => is_out_of_time(script, fates, own, now)) {
        expect judge(script.plan, record, own) == :mistake(:missed)
      } else if banned_at(script, own) is not none {
        expect judge(script.plan, record, own) == :not_needed
      }
    }
  }
}
