import ./helpers/debriefs { debriefs, said }
import ./helpers/fixtures { ana, ben, cat, drill_of, fire, record_of, session_of, step }
import ./record { Mark, Record, Time }
import ./helpers/rehearsal { draw_scripts, play, record_of_play }
import ./samples

fn reports_on(steps: List<Step>, record: Record) -> List<Debrief> {
  debriefs(session_of(steps, record))
}

test "a trainee who was held up and then late is told of each separately" {
  steps: List<Step> = [
    step(1, ana, within: 5),
    step(2, ben, after: [1], within: 3),
    step(3, cat, after: [2]),
  ]
  reports = reports_on(steps, record_of([:done(90), :done(135), :done(140)]))
  expect said(reports[0].mistakes)
    == ["Step 1: 4.0 s late. It took 9.0 s from the start, and 5.0 s is allowed."]
  expect said(reports[1].mistakes)
    == ["Step 2: 1.5 s late. It took 4.5 s from Door 1's “Step 1”, and 3.0 s is allowed."]
  expect said(reports[1].received)
    == ["Step 2: Held up by 4.0 s. Door 1's “Step 1” was 4.0 s late."]
  expect said(reports[2].received) == [
    "Step 3: Held up by 5.5 s. Door 1's “Step 1” was 4.0 s late. Door 2's “Step 2” was 1.5 s late.",
  ]
  expect said(reports[0].caused) == [
    "Step 1: Held up Door 2's “Step 2” by 4.0 s.",
    "Step 1: Helped to hold up Door 3's “Step 3” by 5.5 s.",
  ]
  expect reports[2].mistakes.is_empty() and reports[2].summary == "No mistakes of their own."
}

test "an omission is one trainee's mistake, and is passed on to the one who waited" {
  steps: List<Step> = [step(1, ana), step(2, ben, after: [1]), step(3, cat, after: [1])]
  reports = reports_on(steps, record_of([:missed, :missed, :done(40)]))
  expect said(reports[0].mistakes) == ["Step 1: Not done."]
  expect said(reports[0].caused) == ["Step 1: Left Door 2's “Step 2” with no cue."]
  expect reports[1].mistakes.is_empty()
  expect said(reports[1].received)
    == ["Step 2: The cue never came, since Door 1's “Step 1” wasn't done."]
  expect said(reports[2].mistakes)
    == ["Step 3: Done at 4.0 s without Door 1's “Step 1”, which has to come first."]
}

test "mistakes of order, and against a call, give their times" {
  steps: List<Step> = [
    step(1, ana, condition: :unless_called(fire)),
    step(2, ana, condition: :if_called(fire)),
    step(3, ana),
    step(4, ana, after: [3]),
  ]
  report =
    reports_on(steps, record_of([:done(60), :done(40), :done(30), :done(20)], fire_at: 50))[0]
  expect said(report.mistakes) == [
    "Step 1: Done at 6.0 s, after the call “Fire” had ruled it out.",
    "Step 2: Done at 4.0 s, ahead of the call “Fire”.",
    "Step 4: Done at 2.0 s, before “Step 3” at 3.0 s.",
  ]
  expect report.summary == "3 minor mistakes, where the drill allows 1."
}

test "a critical action that may have been late is said to be in order, and yields no pass" {
  steps: List<Step> = [
    step(1, ana, condition: :unless_called(fire)),
    step(2, ben, after: [1], within: 3, is_critical: true),
  ]
  report = reports_on(steps, record_of([:unseen, :done(60)], fire_at: 50))[1]
  expect report.verdict == :incomplete and report.mistakes.is_empty()
  expect said(report.doubts) == [
    "Step 2: This was in order, but can't be timed, since the record has no time for Door 1's “Step 1”.",
  ]
}

test "an incomplete result says what stands in the way of a pass" {
  steps: List<Step> = [
    step(1, ana),
    step(2, ben),
    step(3, ben, after: [1], is_critical: true),
    step(4, cat),
  ]
  expect reports_on(steps, record_of([:unseen, :done(10), :done(20), none])).map(it => it.summary)
    == [
      "No action was seen to be done, so there can be no pass.",
      "A critical action couldn't be judged, so there can be no pass.",
      "Some actions have no mark yet. Finish the record on the tap sheet.",
    ]
}

// Ana answers the fire at 10.0 s, though it isn't called until 50.0 s. Ben waits for her.
fn after_an_early_answer(mark: Mark, within: drill.Seconds?, length: Time = 900) -> List<Debrief> {
  steps: List<Step> = [
    step(1, ana, condition: :if_called(fire)),
    step(2, ben, after: [1], within: within, is_critical: true),
  ]
  reports_on(steps, record_of([:done(100), mark], fire_at: 500, length: length))
}

test "whoever waited for an early answer is timed from the call" {
  for at in [490, 510, 550] {
    reports = after_an_early_answer(:done(at), 5)
    expect reports[1].verdict == :pass and reports[1].mistakes.is_empty()
    expect said(reports[0].mistakes) == ["Step 1: Done at 10.0 s, ahead of the call “Fire”."]
  }

  late = after_an_early_answer(:done(551), 5)[1]
  expect late.verdict == :not_passed and late.received.is_empty()
  expect said(late.mistakes)
    == ["Step 2: 0.1 s late. It took 5.1 s from the call, and 5.0 s is allowed."]
}

test "the 15.0 s after an early answer run from the call too" {
  expect after_an_early_answer(:missed, none, length: 649)[1].verdict == :incomplete
  expect after_an_early_answer(:missed, none, length: 650)[1].verdict == :not_passed
}

test "an omission that waited only for an uncalled response has 15.0 s, whatever its deadline" {
  steps: List<Step> = [
    step(1, ana, condition: :if_called(fire)),
    step(2, ben, after: [1], within: drill.Seconds.of(each(0, 5, 60)), is_critical: true),
  ]
  early = reports_on(steps, record_of([:done(100), :missed], length: 149))[1]
  expect early.verdict == :incomplete
  expect said(early.doubts) == ["Step 2: The clock was stopped while there was still time."]
  expect reports_on(steps, record_of([:done(100), :missed], length: 150))[1].verdict == :not_passed
}

// Ben has 8 s from Cat's step, and from Ana's response too once the fire is called.
fn with_a_response_to_wait_for(answer: Mark, called: Time) -> List<Debrief> {
  steps: List<Step> = [
    step(1, cat),
    step(2, ana, condition: :if_called(fire)),
    step(3, ben, after: [1, 2], within: 8),
    step(4, cat, after: [3]),
  ]
  reports_on(steps, record_of([:done(70), answer, :missed, :missed], fire_at: called))
}

test "a call that gives an overdue action a response to wait for doesn't excuse it" {
  answer = each(Mark.missed, Mark.unseen, Mark.done(890))
  expect with_a_response_to_wait_for(answer, 150)[1].mistakes.is_empty()

  reports = with_a_response_to_wait_for(answer, 151)
  expect said(reports[1].mistakes)
    == ["Step 3: Not done. It was due at 15.0 s, before the call “Fire” at 15.1 s."]
  expect said(reports[1].caused) == ["Step 3: Left Door 3's “Step 4” with no cue."]
  expect reports[0].caused.is_empty() and reports[1].received.is_empty()
}

// With so few times, many marks and calls tie or come in the wrong order.
type Beat = Int where 0 <= it <= 12
type Sighting = done(Beat) | on_cue(Beat) | missed | unseen | unmarked

fn any_session(sightings: [Sighting], calls: [Beat?]) -> Session {
  plan = samples.evacuation()
  var record = Record { length: 9000 }
  for at, complication in plan.complications {
    if calls.get(at) is some(some(beat)) { record.call(complication.id, beat * 30) }
  }

  for at, each_step in plan.steps {
    mark: Mark? = match sightings.get(at) else Sighting.on_cue(at % 13) {
      :done(beat) => :done(beat * 30)
      :on_cue(beat) => :done((cue(plan, record, each_step) else 0) + beat * 10)
      :missed => :missed
      :unseen => :unseen
      :unmarked => none
    }

    record.set_mark(each_step.id, mark)
  }

  Session { drill: plan, created: Clock.now(), stopwatch: :stopped, record }
}

test "any record's debrief has just own mistakes, and a colleague behind each delay" (
  sightings: List<Sighting>,
  calls: [Beat?; 3],
) {
  session = any_session(sightings, calls)
  (plan, record) = (session.drill, session.record)
  for station in plan.stations {
    report = debrief(session, station)
    expect report.mistakes.map(point => point.step)
      == plan.steps_of(station.id).filter(own => is_mistake(plan, record, own))
    for holdup in holdups(plan, record, station.id) {
      expect holdup.sources.all(source => source.step.station != station.id)
      expect holdup.sources.sum(source => source.by) >= holdup.length
    }
  }
}

test "the crew's line counts every required or overdue action that's marked not done, and no other" (
  sightings: List<Sighting>,
  calls: [Beat?; 3],
) {
  session = any_session(sightings, calls)
  marked = session.drill.steps.filter(it => session.record.marks.get(it.id) == some(Mark.missed))
  undone = marked.count(it => match it.condition {
    :always => true
    :if_called(id) => session.record.calls.has(id)
    :unless_called(id) => if session.record.calls.get(id) is some(called) {
      // The one such action is Ben's door, which has 8 s from his check.
      session.record.done_at(it.after[0]) is some(checked) and checked + 80 < called
    } else {
      true
    }
  })

  expect crew_line(session).cut_text("s limit.").1 == match undone {
    0 => ""
    1 => " 1 action wasn't done."
    else => " {undone} actions weren't done."
  }
}

// The tests below stop a random drill at 20 s, when some of its steps still have time.
type Small = Int where 0 <= it <= 5
data Part { who: Small, waits_for: List<Small>, allowed: Small, seen: Small, done_at: Small }
type Parts = List<Part> where it.size <= 8

fn stopped_early(parts: Parts) -> (List<Step>, Record) {
  var steps = List<Step>(), marks = List<Mark?>()
  for at, part in parts {
    backs = [1, 2, 3].filter(back => back <= at and part.waits_for.any(it => it % 3 + 1 == back))
    steps.push(
      step(
        at + 1,
        [ana, ben, cat][part.who % 3],
        after: backs.map(back => at + 1 - back),
        within: drill.Seconds.of(part.allowed * 6),
      )
    )
    marks.push(match part.seen {
      4 => :done(part.done_at * 40)
      5 => :unseen
      else => :missed
    })
  }

  (steps, record_of(marks, length: 200))
}

// All that a step waited for in vain, directly or through others.
fn awaited(plan: drill.Plan, record: Record, waiting: Step) -> List<Step> {
  undone = plan.prerequisites(waiting).filter(earlier => record.done_at(earlier.id) is none)
  undone + undone.flat_map(earlier => awaited(plan, record, earlier))
}

test "a debrief blames a trainee only for their own mistakes" (parts: Parts) {
  (steps, record) = stopped_early(parts)
  for report in reports_on(steps, record) {
    for point in report.caused {
      expect judge(drill_of(steps), record, point.step) is :mistake(_)
    }
  }
}

test "what waited for such an omission is cut short too, unless a colleague really left it waiting" (
  parts: Parts,
) {
  (steps, record) = stopped_early(parts)
  plan = drill_of(steps)
  for waiting in steps.filter(it => record.marks.get(it.id) == some(Mark.missed)) {
    earlier = awaited(plan, record, waiting)
    if not earlier.any(it => judge(plan, record, it) is :doubt(:cut_short)) { continue }

    theirs = earlier.filter(it => it.station != waiting.station)
    outcome = judge(plan, record, waiting)
    if theirs.any(it => judge(plan, record, it) is :mistake(:missed)) {
      expect outcome is :doubt(:blocked(_))
    } else {
      expect outcome is :doubt(:cut_short)
    }
  }
}

// Whether there's a point about one step that mentions the other.
fn names(points: [Point], about: Step, other: Step) -> Bool {
  points.any(point => point.step == about and point.text.contains("“{other.title}”"))
}

test "whoever was kept waiting is told by whom, and that colleague is told too" (seed: u64) {
  for script in draw_scripts(seed)[..100] {
    (plan, record) = (script.plan, record_of_play(script, play(script)))
    var pairs = List<(Step, Step)>()
    for station in plan.stations {
      for holdup in holdups(plan, record, station.id) {
        pairs.extend(holdup.sources.map(source => (holdup.step, source.step)))
      }
    }

    for waiting in plan.steps {
      :doubt(:blocked(id)) = judge(plan, record, waiting) else continue
      pairs.push((waiting, plan.step(id) else panic("a drill has the step that's named")))
    }

    reports = debriefs(Session { drill: plan, created: Clock.now(), record })
    expect reports.sum(report => report.caused.size) == pairs.size
    for (waiting, at_fault) in pairs {
      expect names(reports[Int(waiting.station) - 1].received, waiting, at_fault)
      expect names(reports[Int(at_fault.station) - 1].caused, at_fault, waiting)
    }
  }
}
