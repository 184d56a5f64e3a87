// What each step's tile on the tap sheet says, in as few words as can be read at a glance.
import ./close_calls { CloseCall, Finding, finding }
import ./cue { due, gate }
import ./drill { Condition, Plan, Step }
import ./judge { Mistake, Outcome, is_required }
import ./record { Time, tenths_a_second }
import ./session { Session }
import ./words { seconds }

pub type Look =
  | idle
  | waiting
  | ready
  | overdue
  | done
  | faulty
  | unseen
  | unsure
  | unmarked
  | unruled
  | ruled_out

// `percent_left` is how much of a running deadline remains.
pub data Tile { look: Look, note: Text, percent_left: Int? = none }

// A tile shows a step as it stands at the end of the record. So while the clock runs, give this the
// session `as_of` the present moment.
pub fn tile(session: Session, step: Step) -> Tile {
  Finding { close_call, outcome, .. } = finding(session.drill, session.record, step)
  if close_call is some(close) { return close_call_tile(close) }

  match session.record.marks.get(step.id) {
    some(:done(at)) => done_tile(outcome, at)
    some(:unseen) => Tile { look: :unseen, note: "Unseen" }
    none if session.stopwatch is :stopped and outcome is :doubt(:unmarked) => Tile {
      look: :unmarked,
      note: "Needs a mark",
    }
    some(:missed) if outcome is not :not_needed => missed_tile(outcome)
    none if is_required(session.record, step) => pending_tile(session, step)
    else => spare_tile(session.drill, step.condition)
  }
}

fn done_tile(outcome: Outcome, at: Time) -> Tile {
  match outcome {
    :mistake(mistake) => Tile { look: :faulty, note: "{seconds(at)} · {fault(mistake)}" }
    :doubt(_) => Tile { look: :unsure, note: "{seconds(at)} · cue unknown" }
    :correct | :not_needed => Tile { look: :done, note: seconds(at) }
  }
}

fn close_call_tile(close: CloseCall) -> Tile {
  note = "{seconds(close.at)} · close call"
  match close.ruling {
    none => Tile { look: :unruled, note }
    some(:tap_was_off) => Tile {
      look: if close.otherwise is :correct { :done } else { :unsure },
      note: "{note}, my tap",
    }
    some(:trainees_mistake) => done_tile(:mistake(close.mistake), close.at)
    some(:cant_say) => Tile { look: :unsure, note: "{note}, can't say" }
  }
}

fn missed_tile(outcome: Outcome) -> Tile {
  match outcome {
    :doubt(:blocked(_)) => Tile { look: :unsure, note: "Not done · never cued" }
    :doubt(:cut_short) => Tile { look: :unsure, note: "Not done · had time left" }
    :doubt(_) => Tile { look: :unsure, note: "Not done · cue unknown" }
    else => Tile { look: :faulty, note: "Not done" }
  }
}

pub table fault(mistake: Mistake) -> Text {
  :out_of_order(_) => "out of order"
  :late(by)        => "{seconds(by)} late"
  :missed          => "not done"
  :forbidden       => "ruled out"
  :uncalled        => "not called for"
}

// A step that isn't required keeps its place, so that no tile moves under the assessor's finger.
fn spare_tile(plan: Plan, condition: Condition) -> Tile {
  match condition {
    :if_called(id) => Tile { look: :idle, note: "If {plan.complication_name(id)}" }
    :unless_called(id) => Tile { look: :ruled_out, note: "Must not: {plan.complication_name(id)}" }
    :always => panic("this step is always required")
  }
}

fn pending_tile(session: Session, step: Step) -> Tile {
  end = session.record.length
  if awaited(session, step) is some(earlier) {
    whose = if earlier.station == step.station {
      ""
    } else {
      "{session.name_at(earlier.station)}: "
    }

    return Tile { look: :waiting, note: "After {whose}{earlier.title}" }
  }

  last = due(session.drill, session.record, step, end)
    else return Tile { look: :ready, note: "Ready" }
  left = last - end
  if left < 0 {
    return Tile { look: :overdue, note: "{seconds(-left)} over" }
  }

  percent_left = step.within.map(allowed => left * 100 / (allowed * tenths_a_second))
  Tile { look: :ready, note: "{seconds(left)} left", percent_left }
}

// The first step that this one is still waiting for. One that went unseen may well be done.
fn awaited(session: Session, step: Step) -> Step? {
  session.drill.prerequisites(step).first_where(earlier => {
    gate(session.record, earlier, session.record.length).is_awaited()
      and not session.record.is_unseen(earlier.id)
  })
}
