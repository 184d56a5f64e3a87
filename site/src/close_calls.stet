// Finds the mistakes that may only be the assessor's taps, which can be off by the drill's margin,
// and applies her rulings on them.
import ./cue { gate }
import ./drill { Drill, Plan, Step, StepId }
import ./judge { Mistake, Outcome, is_jumped, judge, judge_done }
import ./record { Mark, Record, Ruling, Time, tenths_a_second }

part promises/rulings

// A step that's a mistake at its recorded time, but wouldn't be at another within the margin.
// `otherwise` is the best that it would then be, which is correct or else a doubt.
pub data CloseCall { at: Time, mistake: Mistake, otherwise: Outcome }

// What a step counts as in results and debriefs.
pub fn finding(plan: Plan, record: Record, step: Step) -> Outcome {
  finding_given(plan, record, step, judge(plan, record, step))
}

// The same, for a caller that has already judged the step.
pub fn finding_given(plan: Plan, record: Record, step: Step, outcome: Outcome) -> Outcome {
  close = close_call_given(plan, record, step, outcome) else return outcome
  match record.rulings.get(step.id) {
    none => :doubt(:unruled)
    some(:tap_was_off) => close.otherwise
    some(:trainees_mistake) => outcome
    some(:cant_say) => :doubt(:undecided)
  }
}

pub fn close_call(plan: Plan, record: Record, step: Step) -> CloseCall? {
  close_call_given(plan, record, step, judge(plan, record, step))
}

fn close_call_given(plan: Plan, record: Record, step: Step, outcome: Outcome) -> CloseCall? {
  if plan.tap_margin == 0 { return none }

  :mistake(mistake) = outcome else return none
  at = try record.done_at(step.id)
  nearby = times_to_try(plan, record, step, at).map(time => judge_done(plan, record, step, time))
  if nearby.has(:correct) { return CloseCall { at, mistake, otherwise: :correct } }

  CloseCall { at, mistake, otherwise: try nearby.first_where(other => other is :doubt(_)) }
}

// A step gains by coming later only where that takes it to a call, or to a step that it waits for.
// So those moments, and the start of the margin, stand for all of it. They're given in order.
fn times_to_try(plan: Plan, record: Record, step: Step, at: Time) -> List<Time> {
  margin = plan.tap_margin * tenths_a_second
  start: Time = max(0, at - margin)
  events = record.calls.values() + step.after.filter_map(id => record.done_at(id))
  [start] + events.filter(time => start < time <= at + margin).sorted()
}

// The rulings that still stand once the marks or the calls have changed.
pub fn standing_rulings(plan: Plan, before: Record, after: Record) -> Map<StepId, Ruling> {
  var rulings = copy before.rulings
  rulings.retain((id, _) => {
    plan.step(id) is some(step)
      and question(plan, before, step) is some(asked)
      and question(plan, after, step) == asked
  })

  rulings
}

// What a ruling answers: a close call's time, its fault, and by how much. A late step's mistake
// says that, and any other's is measured `against` the times that it's on the wrong side of.
pub data Question { at: Time, mistake: Mistake, against: List<Time?> }

pub fn question(plan: Plan, record: Record, step: Step) -> Question? {
  CloseCall { at, mistake, .. } = try close_call(plan, record, step)
  against: List<Time?> = match mistake {
    :late(_) | :missed => []
    :forbidden | :uncalled => [call_time(record, step)]
    :out_of_order(_) => plan.prerequisites(step)
      .filter(earlier => is_jumped(gate(record, earlier, at), at))
      .map(earlier => if record.done_at(earlier.id) is some(done) {
        some(done)
      } else {
        call_time(record, earlier)
      })
  }

  Question { at, mistake, against }
}

fn call_time(record: Record, step: Step) -> Time? {
  record.calls.get(try step.condition.complication())
}
