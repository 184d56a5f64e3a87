// Finds the mistakes that may only be the assessor's taps, which can be off by the drill's margin,
// and applies her rulings on them.
import ./cue { gate }
import ./drill { Drill, Plan, Step, StepId }
import ./judge { Mistake, Outcome, is_jumped, judge, judge_done }
import ./record { Mark, Record, Ruling, Time, tenths_a_second }

part promises/rulings

// All that's found of one step. Results, debriefs and every display read it from here.
pub data Finding {
  // What it is at its recorded time.
  as_recorded: Outcome,
  close_call: CloseCall?,
  // What it counts as, which differs from that only for a close call.
  outcome: Outcome,
}

// A step that's a mistake at its recorded time, but wouldn't be at another within the margin.
// `otherwise` is the best that it would then be, which is correct or else a doubt.
pub data CloseCall { at: Time, mistake: Mistake, otherwise: Outcome, ruling: Ruling? }

pub fn finding(plan: Plan, record: Record, step: Step) -> Finding {
  as_recorded = judge(plan, record, step)
  close = close_call(plan, record, step, as_recorded)
    else return Finding { as_recorded, close_call: none, outcome: as_recorded }

  outcome: Outcome = match close.ruling {
    none => :doubt(:unruled)
    some(:tap_was_off) => close.otherwise
    some(:trainees_mistake) => as_recorded
    some(:cant_say) => :doubt(:undecided)
  }

  Finding { as_recorded, close_call: close, outcome }
}

fn close_call(plan: Plan, record: Record, step: Step, as_recorded: Outcome) -> CloseCall? {
  if plan.tap_margin == 0 { return none }

  :mistake(mistake) = as_recorded else return none
  at = try record.done_at(step.id)
  ruling = record.rulings.get(step.id)
  nearby = times_to_try(plan, record, step, at).map(time => judge_done(plan, record, step, time))
  if nearby.has(:correct) {
    return CloseCall { at, mistake, otherwise: :correct, ruling }
  }

  CloseCall { at, mistake, otherwise: try nearby.first_where(other => other is :doubt(_)), ruling }
}

// What a debrief and its table say of a close call's ruling.
pub table ruling_text(ruling: Ruling?, is_stand_in: Bool) -> Text {
  some(given) | _     => given.label
  none        | true  => "Needs no ruling"
  none        | false => "Needs a ruling"
}

// A step gains by coming later only where that takes it to a call, or to a step that it waits for.
// So those moments, and the start of the margin, stand for all of it. They're given in order.
fn times_to_try(plan: Plan, record: Record, step: Step, at: Time) -> List<Time> {
  margin = plan.tap_margin * tenths_a_second
  start: Time = max(0, at - margin)
  events = record.calls.values() + step.after.filter_map(id => record.done_at(id))
  [start] + events.filter(time => start < time <= at + margin).sorted()
}

// The rulings that still stand once the marks or the calls have changed.
pub fn standing_rulings(plan: Plan, before: Record, after: Record) -> Map<StepId, Ruling> {
  var rulings = copy before.rulings
  rulings.retain((id, _) => {
    plan.step(id) is some(step)
      and question(plan, before, step) is some(asked)
      and question(plan, after, step) == asked
  })

  rulings
}

// What a ruling answers: a close call's time, its fault, and by how much. A late step's mistake
// says that, and any other's is measured `against` the times that it's on the wrong side of.
pub data Question { at: Time, mistake: Mistake, against: List<Time?> }

pub fn question(plan: Plan, record: Record, step: Step) -> Question? {
  CloseCall { at, mistake, .. } = try finding(plan, record, step).close_call
  against: List<Time?> = match mistake {
    :late(_) | :missed => []
    :forbidden | :uncalled => [call_time(record, step)]
    :out_of_order(_) => plan.prerequisites(step)
      .filter(earlier => is_jumped(gate(record, earlier, at), at))
      .map(earlier => if record.done_at(earlier.id) is some(done) {
        some(done)
      } else {
        call_time(record, earlier)
      })
  }

  Question { at, mistake, against }
}

fn call_time(record: Record, step: Step) -> Time? {
  record.calls.get(try step.condition.complication())
}
