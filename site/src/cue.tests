import ./helpers/fixtures { ana, ben, cat, drill_of, fire, record_of, step }

fn last_cue(steps: List<Step>, record: Record) -> Time? {
  cue(drill_of(steps), record, steps[steps.size - 1])
}

test "a step that waits for nothing is cued by the start" {
  expect last_cue([step(1, ana)], record_of([:done(70)])) == 0
}

test "a step is cued by the last of those that it waits for" {
  steps: List<Step> = [step(1, ana), step(2, ben), step(3, cat, after: [1, 2])]
  expect last_cue(steps, record_of([:done(40), :done(70)])) == 70
  expect last_cue(steps, record_of([:done(80), :done(70)])) == 80
}

test "there's no cue until all that a step waits for is known to be done" {
  steps: List<Step> = [step(1, ana), step(2, ben), step(3, cat, after: [1, 2])]
  expect last_cue(steps, record_of([:done(40), none])) is none
  expect last_cue(steps, record_of([:done(40), :unseen])) is none
  expect last_cue(steps, record_of([:done(40), :missed])) is none
}

test "a response to a complication is cued by the call, or by what it waits for if that's later" {
  steps: List<Step> = [step(1, ana), step(2, ben, after: [1], condition: :if_called(fire))]
  expect last_cue(steps, record_of([:done(40)])) is none
  expect last_cue(steps, record_of([:done(40)], fire_at: 90)) == 90
  expect last_cue(steps, record_of([:done(95)], fire_at: 90)) == 95
}

test "a canceled step releases those that wait for it at the call" {
  steps: List<Step> = [step(1, ana, condition: :unless_called(fire)), step(2, ben, after: [1])]
  expect last_cue(steps, record_of([none], fire_at: 90)) == 90
  expect last_cue(steps, record_of([:done(50)], fire_at: 90)) == 50
  expect last_cue(steps, record_of([:done(120)], fire_at: 90)) == 90
}

test "nobody waits for the response to a complication that hadn't been called" {
  response = step(2, ana, condition: :if_called(fire))
  steps: List<Step> = [step(1, ana), response, step(3, ben, after: [1, 2])]
  expect last_cue(steps, record_of([:done(40), none, :done(60)])) == 40
  expect last_cue(steps, record_of([:done(40), :done(99), :done(60)], fire_at: 90)) == 40
  expect last_cue(steps, record_of([:done(40), :done(99), :done(110)], fire_at: 90)) == 99
}

test "a step that waits only for an uncalled response is never cued" {
  steps: List<Step> = [step(1, ana, condition: :if_called(fire)), step(2, ben, after: [1])]
  expect last_cue(steps, record_of([none, :done(60)])) is none
}

test "in a tie between a trainee's own step and a colleague's, the cue is the colleague's" {
  steps: List<Step> = [step(1, ben), step(2, ana), step(3, ben, after: [1, 2])]
  record = record_of([:done(50), :done(50), :done(60)])
  expect cue_givers(drill_of(steps), record, steps[2]) == [steps[1], steps[0]]
}
