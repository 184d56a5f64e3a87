// Puts the findings into sentences, with each trainee's own mistakes kept apart from the rest.
import ./close_calls { CloseCall, finding, ruling_text }
import ./cue { cue, cue_givers, late_call }
import ./delays { Holdup, holdups, own_lateness }
import ./drill { Station, StationId, Step, StepId }
import ./judge { Doubt, Mistake, judge, nobody_is_blamed_for_what_they_could_not_help }
import ./session { Session }
import ./verdict { Gap }
import ./verdict { Reason, Verdict, crew_time, is_mistake, reason, time_over_limit, verdict }
import ./words { seconds }

part promises/debriefs

// Something to say about one of the trainee's steps.
pub data Point { step: Step, text: Text }

pub data Debrief {
  station: Station,
  name: Text,
  // A stand-in has none.
  verdict: Verdict?,
  summary: Text,
  mistakes: List<Point> = [],
  // What colleagues' mistakes cost this trainee, and what this trainee's cost them.
  received: List<Point> = [],
  caused: List<Point> = [],
  doubts: List<Point> = [],
  close_calls: List<Point> = [],
}

pub fn debrief(session: Session, station: Station) -> Debrief {
  claim if session.stand_ins.has(station.id) {
    result.verdict is none
  } else {
    result.verdict == verdict(session.drill, session.record, station.id)
  }

  debrief_given(session, station, session.stand_ins.has(station.id))
}

// Nothing from here on reads who else stands in, so that can't change a debrief.
fn debrief_given(session: Session, station: Station, is_stand_in: Bool) -> Debrief {
  spec own = session.drill.steps_of(station.id)
  claim if is_stand_in {
    result.verdict is none and result.summary == "Not assessed."
  } else {
    result.verdict == verdict(session.drill, session.record, station.id)
  }

  // Each of the trainee's own mistakes is listed once, and nothing else is.
  claim result.mistakes.map(point => point.step)
    == own.filter(step => finding(session.drill, session.record, step).outcome is :mistake(_))

  // So is each of their close calls, whatever was ruled.
  claim result.close_calls.map(point => point.step)
    == own.filter(step => finding(session.drill, session.record, step).close_call is not none)

  claim every point in result.caused {
    point.step.station == station.id and is_answerable(session, point.step)
  }

  // A step that counts neither way is passed on by a colleague if one is named, and is otherwise a
  // doubt.
  claim every step in own {
    match finding(session.drill, session.record, step).outcome {
      :doubt(:blocked(_)) => result.received.any(point => point.step == step)
      :doubt(_) => result.doubts.any(point => point.step == step)
      else => true
    }
  }

  why: Reason? = if is_stand_in { none } else { reason(session.drill, session.record, station.id) }
  var report = Debrief {
    station,
    name: session.name_at(station.id),
    verdict: why?.verdict,
    summary: why.map(it => summary(session, station, it)) else "Not assessed.",
    caused: effects_on_colleagues(session, station),
    close_calls: close_call_points(session, station, is_stand_in),
  }

  for holdup in holdups(session.drill, session.record, station.id) {
    report.received.push(Point { step: holdup.step, text: holdup_text(session, holdup) })
  }

  for at, step in session.drill.steps_of(station.id) {
    invariant report.mistakes.map(point => point.step)
      == own[..at].filter(it => finding(session.drill, session.record, it).outcome is :mistake(_))

    match finding(session.drill, session.record, step).outcome {
      :mistake(mistake) =>
        report.mistakes.push(Point { step, text: mistake_text(session, step, mistake) })
      :doubt(doubt) => {
        point = Point { step, text: doubt_text(session, step, doubt) }
        if doubt is :blocked(_) { report.received.push(point) } else { report.doubts.push(point) }
      }
      :correct | :not_needed => {}
    }
  }

  report
}

// How the crew did against the drill's limit, what they left undone, whether excused or not, and
// how often the assessor put a close call down to herself.
pub fn crew_line(session: Session) -> Text {
  (plan, record) = (session.drill, session.record)
  over = time_over_limit(plan, record)
  margin = if over > 0 { "{seconds(over)} over" } else { "within" }
  var line = "Last action at {seconds(crew_time(plan, record))}, {margin} the {plan.limit} s limit."
  undone = plan.steps.count(step => {
    record.marks.get(step.id) is some(:missed)
      and finding(plan, record, step).outcome is not :not_needed
  })

  if undone > 0 {
    line.add(" {undone.with_noun("action wasn't", "actions weren't")} done.")
  }

  taps = plan.steps.count(step => {
    record.rulings.has(step.id)
      and finding(plan, record, step).close_call?.ruling is some(:tap_was_off)
  })

  if taps == 0 { return line }

  "{line} {taps.with_noun("close call was", "close calls were")} put down to the assessor's taps."
}

// A stand-in has no summary to say why the crew can't pass, so the crew's result says it.
pub table gap_text(gap: Gap) -> Text {
  :critical_unseen                        => "A stand-in's critical action went unseen, so the crew can't pass."
  :record_unfinished                      => "A stand-in's action has no mark yet. Finish the record on the tap sheet."
  :critical_left_out or :critical_excused => "A stand-in's critical action wasn't done, so the crew can't pass."
}

fn summary(session: Session, station: Station, why: Reason) -> Text {
  count = session.drill.steps_of(station.id)
    .count(step => is_mistake(session.drill, session.record, step))
  slips = "{count.with_noun("minor mistake", "minor mistakes")}, where the drill allows {session.drill.allowed_slips}."
  match why {
    :critical_unseen => "A critical action went unseen, so there can be no pass."
    :record_unfinished => "Some actions have no mark yet. Finish the record on the tap sheet."
    :needs_a_ruling => "A close call needs a ruling on the tap sheet."
    :critical_mistake => "There was a mistake in a critical action."
    :too_many_slips => slips
    :critical_in_doubt => "A critical action couldn't be judged, so there can be no pass."
    :nothing_seen => "No action was seen to be done, so there can be no pass."
    :met_the_standard => if count == 0 { "No mistakes of their own." } else { slips }
  }
}

pub fn mistake_text(session: Session, step: Step, mistake: Mistake) -> Text {
  record = session.record
  at = record.done_at(step.id) else 0
  match mistake {
    :missed => {
      call = late_call(session.drill, record, step) else return "Not done."
      name = session.drill.complication_name(call.complication)
      "Not done. It was due at {seconds(call.due)}, before the call “{name}” at {seconds(call.at)}."
    }
    :late(by) => {
      took = at - (cue(session.drill, record, step) else panic("a late step has a cue"))
      "{seconds(by)} late. It took {seconds(took)} from {cue_text(session, step)}, and {seconds(took - by)} is allowed."
    }
    :out_of_order(earlier) => match record.done_at(earlier) {
      some(later) =>
        "Done at {seconds(at)}, before {mention(session, step, earlier)} at {seconds(later)}."
      none =>
        "Done at {seconds(at)} without {mention(session, step, earlier)}, which has to come first."
    }
    :forbidden => "Done at {seconds(at)}, after {call_text(session, step)} had ruled it out."
    :uncalled => "Done at {seconds(at)}, ahead of {call_text(session, step)}."
  }
}

fn close_call_points(session: Session, station: Station, is_stand_in: Bool) -> List<Point> {
  claim result.map(point => point.step) == session.drill.steps_of(station.id)
    .filter(step => finding(session.drill, session.record, step).close_call is not none)

  var points = List<Point>()
  for step in session.drill.steps_of(station.id) {
    close = finding(session.drill, session.record, step).close_call else continue
    points.push(Point { step, text: close_call_text(session, step, close, is_stand_in) })
  }

  points
}

fn close_call_text(session: Session, step: Step, close: CloseCall, is_stand_in: Bool) -> Text {
  lead = if close.ruling is none { "" } else { "Assessor's ruling: " }
  "{mistake_text(session, step, close.mistake)} {lead}{ruling_text(close.ruling, is_stand_in)}."
}

fn doubt_text(session: Session, step: Step, doubt: Doubt) -> Text {
  match doubt {
    :unmarked => "This has no mark yet."
    :unseen => "The assessor didn't see this."
    :cue_unseen(earlier) =>
      "This can't be judged, since the record has no time for {mention(session, step, earlier)}."
    :untimed(earlier) => "This was in order, but can't be timed, since the record has no time for {mention(session, step, earlier)}."
    :blocked(earlier) => "The cue never came, since {mention(session, step, earlier)} wasn't done."
    :cut_short => "The clock was stopped while there was still time."
    :unruled => "This is a close call, and has no ruling yet."
    :undecided => "This is a close call, and the assessor can't say whether it was a mistake."
  }
}

fn holdup_text(session: Session, holdup: Holdup) -> Text {
  sources = holdup.sources.map(source => {
    "{mention(session, holdup.step, source.step.id)} was {seconds(source.by)} late."
  })

  "Held up by {seconds(holdup.length)}. {sources.join(" ")}"
}

fn effects_on_colleagues(session: Session, station: Station) -> List<Point> {
  claim every point in result {
    point.step.station == station.id and is_answerable(session, point.step)
  }

  var points = List<Point>()
  for colleague in session.drill.stations.filter(other => other.id != station.id) {
    for holdup in holdups(session.drill, session.record, colleague.id) {
      for source in holdup.sources.filter(source => source.step.station == station.id) {
        waiting = mention(session, source.step, holdup.step.id)
        share = if holdup.sources.size > 1 { "Helped to hold" } else { "Held" }
        points.push(Point {
          step: source.step,
          text: "{share} up {waiting} by {seconds(holdup.length)}.",
        })
      }
    }
  }

  for step in session.drill.steps {
    :doubt(:blocked(id)) = judge(session.drill, session.record, step) else continue
    if session.drill.step(id) is some(cause) and cause.station == station.id {
      points.push(Point {
        step: cause,
        text: "Left {mention(session, cause, step.id)} with no cue.",
      })
    }
  }

  points
}

// What started a step's deadline.
fn cue_text(session: Session, step: Step) -> Text {
  if cue_givers(session.drill, session.record, step).first() is some(giver) {
    return mention(session, step, giver.id)
  }

  if step.is_timed_from_the_start() { "the start" } else { "the call" }
}

fn call_text(session: Session, step: Step) -> Text {
  id = step.condition.complication() else panic("only a conditional step has a call")
  "the call “{session.drill.complication_name(id)}”"
}

// Names another step in a sentence about `subject`, and says whose it is if it's a colleague's.
fn mention(session: Session, subject: Step, id: StepId) -> Text {
  other = session.drill.step(id) else panic("a sound drill has every step that it names")
  whose = if other.station == subject.station { "" } else { "{session.name_at(other.station)}'s " }
  "{whose}“{other.title}”"
}
