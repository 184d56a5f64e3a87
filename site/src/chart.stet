// Lays a record out along a line of time. Everything here is in tenths of a second, and in rows.
import ./close_calls { Finding, finding }
import ./cue { cue, cue_givers, due, moment_of }
import ./delays { delays }
import ./drill { Station, Step }
import ./record { Time, tenths_a_second }
import ./session { Session }
import ./verdict { crew_time }

pub data Span { from: Int, to: Int }

pub data Row {
  step: Step,
  finding: Finding,
  cued: Time?,
  done: Time?,
  // The wait that colleagues caused, which ends at the cue.
  held_up: Span?,
  // These begin at the cue, and `taken` stops at the deadline, where `overrun` begins. Only a
  // mistake has an overrun, so a late close call that isn't one runs on past the deadline.
  allowed: Span?,
  taken: Span?,
  overrun: Span?,
}

// A station's steps, leaving out those that weren't needed.
pub fn rows(session: Session, station: Station) -> List<Row> {
  found = delays(session.drill, session.record, station.id)
  all = session.drill.steps_of(station.id)
    .map(step => row(session, step, found.get(step.id)?.lost else 0))
  all.filter(it => it.finding.outcome is not :not_needed)
}

fn row(session: Session, step: Step, lost: Int) -> Row {
  found = finding(session.drill, session.record, step)
  cued = cue(session.drill, session.record, step)
  done = session.record.done_at(step.id)
  last = due(session.drill, session.record, step, moment_of(session.drill, session.record, step))
  is_timed = found.as_recorded is :correct | :mistake(:late(_))
  is_late = found.outcome is :mistake(:late(_))
  Row {
    step,
    finding: found,
    cued,
    done,
    held_up: span(cued.map(at => at - lost), cued),
    allowed: span(cued, last),
    taken: if is_timed {
      span(cued, if is_late { last } else { done })
    } else {
      none
    },
    overrun: if is_late { span(last, done) } else { none },
  }
}

fn span(from: Int?, to: Int?) -> Span? {
  found = Span { from: try from, to: try to }
  if found.from < found.to { found } else { none }
}

// The colleague's step that gave this one its cue, if it was a colleague's.
pub fn handed_over_by(session: Session, step: Step) -> Step? {
  cue_givers(session.drill, session.record, step).first_where(it => it.station != step.station)
}

// The axis runs from 0 to `end`, with a label every `interval`.
pub data Axis { end: Int, interval: Int }

// The axis fits what happened, and so may stop short of the drill's limit.
pub fn axis(session: Session) -> Axis {
  last_call = session.record.calls.values().max() else 0
  latest = max(crew_time(session.drill, session.record), last_call)
  choices = [1, 2, 5, 10, 20, 30, 60, 120].map(whole => whole * tenths_a_second)
  interval = choices.first_where(choice => choice * 12 > latest) else (600 * tenths_a_second)
  Axis { end: (latest / interval + 1) * interval, interval }
}
