import ./helpers/fixtures { ana, ben, cat, drill_of, fire, record_of, step }
import ./judge { judge }
import ./helpers/rehearsal { draw_scripts, play, record_of_play }
import ./samples

fn ids(steps: [Step]) -> List<Int> { steps.map(it => Int(it.id)) }

fn chain() -> Drill {
  drill_of([step(1, ana), step(2, ben, after: [1]), step(3, ana, after: [2])])
}

test "a step that's made to wait for a later one moves down" {
  edited = with_step(drill_of([step(1, ana), step(2, ana)]), step(1, ana, after: [2]))
  expect edited.map(plan => ids(plan.steps)) == [2, 1]
}

test "a circle is refused, and isn't offered" {
  expect with_step(chain(), step(1, ana, after: [3])) is none
  expect ids(possible_prerequisites(chain(), StepId(1))) == []
  expect ids(possible_prerequisites(chain(), StepId(2))) == [1]
  expect ids(possible_prerequisites(chain(), StepId(9))) == [1, 2, 3]
}

test "a step can be moved up, but not above one that it depends on" {
  plan = drill_of([step(1, ana), step(2, ben), step(3, ben), step(4, ana, after: [3])])
  expect with_step_moved(plan, StepId(4), ana, StepId(1)).map(it => ids(it.steps)) == [2, 3, 4, 1]
  expect with_step_moved(chain(), StepId(3), ana, StepId(1)) == chain()
}

test "removing a step, or its station, keeps the order of those around it" {
  bridged: List<Step> = [step(1, ana), step(3, ana, after: [1])]
  expect without_step(chain(), StepId(2)).steps == bridged
  expect without_station(chain(), ben)?.steps == bridged
}

test "the last station can't be removed" {
  alone = without_station(without_station(chain(), ben) else panic("two remain"), cat)
  expect without_station(alone else panic("one remains"), ana) is none
}

test "removing a complication removes its responses, and lifts its bans" {
  plan = drill_of([
    step(1, ana, condition: :unless_called(fire)),
    step(2, ana, condition: :if_called(fire)),
  ])
  expect without_complication(plan, fire).steps == [step(1, ana)]
}

test "removing a complication doesn't time what followed its response from the start" {
  plan = drill_of([step(1, ana, condition: :if_called(fire)), step(2, ben, after: [1], within: 5)])
  record = record_of([none, :done(300)])
  expect judge(plan, record, plan.steps[1]) == :correct

  rest = without_complication(plan, fire)
  expect judge(rest, record, rest.steps[0]) == :correct
}

type Number = Int where 1 <= it <= 24

test "just the offered prerequisites are accepted, and no step is lost" (
  id: Number,
  other: Number,
) {
  plan = samples.evacuation()
  changed = Step { ..(plan.step(StepId(id)) else panic("ids run to 24")), after: [StepId(other)] }
  edited = with_step(plan, changed)
  expect (edited is not none) == ids(possible_prerequisites(plan, changed.id)).has(other)
  if edited is some(sound) {
    expect sound.steps.size == 24
    expect plan.steps.all(it => sound.step(it.id) == if it.id == changed.id { changed } else { it })
  }
}

test "any steps can be removed in any order" (removals: List<Number>) {
  var plan = samples.evacuation()
  for id in removals { plan = without_step(plan, StepId(id)) }
  expect plan.steps.size == 24 - Set.of(removals).size
}

// All that has to come before a step, directly or through others.
fn ancestors(plan: Plan, later: Step) -> List<Int> {
  direct = plan.prerequisites(later)
  Set.of(ids(direct) + direct.flat_map(earlier => ancestors(plan, earlier))).keys().sorted()
}

test "removing a step or a station neither frees nor adds any order among the rest" (seed: u64) {
  for script in draw_scripts(seed)[..50] {
    plan = script.plan
    shortened = plan.steps.map(gone => without_step(plan, gone.id))
    for rest in shortened + [without_station(plan, ben) else panic("two stations remain")] {
      for kept in rest.steps {
        before = plan.step(kept.id) else panic("no step is added")
        expect Step { ..kept, after: before.after } == before
        expect ancestors(rest, kept)
          == ancestors(plan, before).filter(id => ids(rest.steps).has(id))
      }
    }
  }
}

test "removing a complication changes no finding in a run where it wasn't called" (seed: u64) {
  for drawn in draw_scripts(seed)[..100] {
    var script = copy drawn
    _ = script.calls.swap_remove(fire)
    record = record_of_play(script, play(script))
    rest = without_complication(script.plan, fire)
    before = script.plan.steps.filter(it => it.condition != :if_called(fire))
    expect ids(rest.steps) == ids(before)
    for at, kept in rest.steps {
      expect judge(rest, record, kept) == judge(script.plan, record, before[at])
    }
  }
}

fn listed(plan: Plan, station: StationId) -> List<Int> { ids(plan.steps_of(station)) }

// Whether the steps can be done with each of these columns taken from top to bottom.
fn can_work_down(steps: [Step], columns: [List<Int>]) -> Bool {
  var waits = steps.flat_map(later => later.after.map(earlier => (Int(earlier), Int(later.id))))
  for column in columns {
    for at in 1..column.size { waits.push((column[at - 1], column[at])) }
  }

  // Only a circle outlasts this.
  for _ in steps {
    waits = waits.filter(wait => waits.any(other => other.1 == wait.0))
  }

  waits.is_empty()
}

test "an edit reorders a station only if it must, and its own before any other" (seed: u64) {
  for script in draw_scripts(seed)[..10] {
    plan = script.plan
    for original in plan.steps {
      expect with_step(plan, original) == plan
      for earlier in possible_prerequisites(plan, original.id) {
        after = original.after.filter(id => id != earlier.id) + [earlier.id]
        edited = with_step(plan, Step { ..original, after }) else panic("it was offered")
        kept = [ana, ben, cat].filter(who => listed(edited, who) == listed(plan, who))
        others = kept.filter(who => who != original.station).map(who => listed(plan, who))
        for who in [ana, ben, cat] {
          expect kept.has(who) or not can_work_down(edited.steps, others + [listed(plan, who)])
        }
      }
    }
  }
}

fn check_move(plan: Drill, original: Step, station: StationId, place: Int) {
  id = Int(original.id)
  rest = without_step(plan, original.id)
  above = rest.steps_of(station).get(place)?.id
  moved = with_step_moved(plan, original.id, station, above) else panic("a move makes no circle")
  expect moved.step(original.id) == Step { ..original, station }

  for who in [ana, ben, cat] {
    is_within = who == station and who == original.station
    expect is_within or listed(moved, who).filter(other => other != id) == listed(rest, who)
  }

  var wanted = listed(rest, station)
  wanted.insert(place, id)
  others = [ana, ben, cat].filter(who => who != station).map(who => listed(rest, who))
  expect (listed(moved, station) == wanted) == can_work_down(plan.steps, others + [wanted])
  if listed(moved, station).find(id) == listed(plan, station).find(id) { expect moved == plan }
}

test "a move lands wherever it fits, reorders no other station, or changes nothing" (seed: u64) {
  for script in draw_scripts(seed)[..5] {
    for original in script.plan.steps {
      for station in [ana, ben, cat] {
        places = script.plan.steps_of(station).count(other => other != original)
        for place in 0..=places { check_move(script.plan, original, station, place) }
      }
    }
  }
}
