// Which steps are close calls, and what a ruling can and can't do.
part of close_calls

spec fn is_within_margin(plan: Plan, at: Int, time: Int) -> Bool {
  at - plan.tap_margin * 10 <= time <= at + plan.tap_margin * 10
}

// A close call was done, and is a mistake at its recorded time but not at some other in the margin.
pub spec fn is_close(plan: Plan, record: Record, step: Step) -> Bool {
  some(:done(at)) = record.marks.get(step.id) else return false
  judge(plan, record, step) is :mistake(_) and any time: Time {
    is_within_margin(plan, at, time) and judge_done(plan, record, step, time) is not :mistake(_)
  }
}

// The claims here ask `judge_done` what a step would be at another time. That's just what it would
// be judged if its mark were moved there, with every other mark and call as it is.
pub proof fn another_time_is_judged_as_if_recorded(
  plan: Plan,
  record: Record,
  moved: Record,
  step: Step,
  time: Time,
) {
  require not step.after.has(step.id)
  require moved.marks.get(step.id) == some(Mark.done(time))
  require every id: StepId { id == step.id or moved.marks.get(id) == record.marks.get(id) }
  require identical(moved.calls, record.calls)

  claim judge_done(plan, record, step, time) == judge(plan, moved, step)
}

// Trying a few times finds the same close calls as trying them all, and the best that each could
// be.
pub proof fn every_close_call_is_found(plan: Plan, record: Record, step: Step) {
  spec found = finding(plan, record, step).close_call
  claim (found is not none) == is_close(plan, record, step)
  claim if found is some(close) {
    record.marks.get(step.id) == some(Mark.done(close.at))
      and judge(plan, record, step) == Outcome.mistake(close.mistake)
      and close.ruling == record.rulings.get(step.id)
      and close.otherwise is :correct | :doubt(:cue_unseen(_) | :untimed(_))
      and (any time: Time {
        is_within_margin(plan, close.at, time)
          and judge_done(plan, record, step, time) == close.otherwise
      })
      and (every time: Time {
        if is_within_margin(plan, close.at, time)
            and judge_done(plan, record, step, time) is :correct {
          close.otherwise is :correct
        }
      })
  }

  if record.done_at(step.id) is some(at) {
    prove every tried in times_to_try(plan, record, step, at) { is_within_margin(plan, at, tried) }
    prove if found is some(close) {
      any tried in times_to_try(plan, record, step, at) {
        judge_done(plan, record, step, tried) == close.otherwise
      }
    }

    prove every time: Time {
      if is_within_margin(plan, at, time) {
        any tried in times_to_try(plan, record, step, at) {
          rank(judge_done(plan, record, step, tried)) >= rank(judge_done(plan, record, step, time))
        }
      }
    } by {
      a_time_as_good_is_tried(plan, record, step, at, time)
    }
  }
}

// A step that's no close call is found as it's judged, whatever ruling the record holds for it.
// So no ruling lifts an omission, or a mistake that's beyond the margin.
pub proof fn a_close_call_counts_by_its_ruling(plan: Plan, record: Record, step: Step) {
  spec found = finding(plan, record, step).outcome
  claim if not is_close(plan, record, step) {
    found == judge(plan, record, step)
  } else {
    match record.rulings.get(step.id) {
      none => found is :doubt(:unruled)
      some(:tap_was_off) => found == finding(plan, record, step).close_call?.otherwise
      some(:trainees_mistake) => found == judge(plan, record, step)
      some(:cant_say) => found is :doubt(:undecided)
    }
  }

  claim (found is :doubt(:unruled))
    == (is_close(plan, record, step) and not record.rulings.has(step.id))

  every_close_call_is_found(plan, record, step)
}

pub proof fn without_a_margin_nothing_changes(plan: Plan, record: Record, step: Step) {
  require plan.tap_margin == 0

  claim finding(plan, record, step).outcome == judge(plan, record, step)
}

// Neither the margin nor a ruling makes a mistake that the record's own times don't show.
pub proof fn no_ruling_makes_a_mistake(plan: Plan, record: Record, step: Step) {
  claim if finding(plan, record, step).outcome is :mistake(_)
      or judge(plan, record, step) is not :mistake(_) {
    finding(plan, record, step).outcome == judge(plan, record, step)
  }
}

// A ruling stands only for a step that's still a close call, with the same time and the same
// mistake. It does stand if its question is the same.
pub proof fn a_ruling_stands_only_for_what_was_ruled_on(
  plan: Drill,
  before: Record,
  after: Record,
  step: Step,
) {
  require plan.steps.has(step)

  spec standing = standing_rulings(plan, before, after).get(step.id)
  claim if standing is not none {
    standing == before.rulings.get(step.id)
      and is_close(plan, after, step)
      and after.marks.get(step.id) == before.marks.get(step.id)
      and judge(plan, after, step) == judge(plan, before, step)
  }

  claim if question(plan, before, step) is some(asked) and question(plan, after, step) == asked {
    standing == before.rulings.get(step.id)
  }

  prove plan.step(step.id) == step
  every_close_call_is_found(plan, before, step)
  every_close_call_is_found(plan, after, step)
}

// The rest are lemmas.

spec fn rank(outcome: Outcome) -> Int {
  match outcome {
    :correct => 2
    :mistake(_) => 0
    else => 1
  }
}

proof fn a_time_as_good_is_tried(plan: Plan, record: Record, step: Step, at: Time, time: Time) {
  require is_within_margin(plan, at, time)
  decreases time

  claim any tried in times_to_try(plan, record, step, at) {
    rank(judge_done(plan, record, step, tried)) >= rank(judge_done(plan, record, step, time))
  }

  if not times_to_try(plan, record, step, at).has(time) {
    waiting_gains_nothing(plan, record, step, time - 1, time)
    a_time_as_good_is_tried(plan, record, step, at, time - 1)
  }
}

proof fn waiting_gains_nothing(plan: Plan, record: Record, step: Step, before: Time, time: Time) {
  require time == before + 1
  require every _, called in record.calls { called != time }
  require every id in step.after { record.done_at(id) != time }

  claim rank(judge_done(plan, record, step, before)) >= rank(judge_done(plan, record, step, time))

  prove every earlier: Step { gate(record, earlier, before) == gate(record, earlier, time) }
}
