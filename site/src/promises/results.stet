// How the findings add up to each trainee's result, and the crew's.
part of promises

// No excuse turns a critical step that wasn't done into a pass, for its trainee or for the crew.
// Nor does its being a stand-in's.
pub proof fn an_undone_critical_step_never_passes(
  plan: Plan,
  record: Record,
  stand_ins: Set<StationId>,
  step: Step,
) {
  require plan.steps.has(step) and step.is_critical and was_required(record, step)
  require record.marks.get(step.id) is not some(:done(_))

  claim verdict(plan, record, step.station) is not :pass
  claim if plan.stations.any(station => station.id == step.station) {
    crew_verdict(plan, record, stand_ins) is not :pass
  }
}

// A trainee who passes was seen to do each of their critical steps, in order. That's at its
// recorded time, unless the assessor has ruled that her tap was off, and then it's within the
// margin.
pub proof fn a_pass_rests_on_what_was_seen(plan: Plan, record: Record, step: Step) {
  require plan.steps.has(step) and step.is_critical
  require verdict(plan, record, step.station) is :pass

  claim match record.marks.get(step.id) {
    some(:done(at)) => any time: Time {
      (time == at or record.rulings.get(step.id) is some(:tap_was_off))
        and (time - at).abs() <= plan.tap_margin * 10
        and was_in_order(plan, record, step, time)
        and was_allowed(record, step, time)
    }
    else => match step.condition {
      :always => false
      :if_called(id) => not was_called(record, id, record.length)
      :unless_called(id) => record.calls.has(id)
    }
  }

  claim finding(plan, record, step).outcome is :correct | :not_needed

  prove finding(plan, record, step).outcome is :correct | :not_needed

  if record.done_at(step.id) is some(at) {
    any_order_that_satisfies_the_drill_is_accepted(plan, record, step, at)
    close_calls.every_close_call_is_found(plan, record, step)
    prove every time: Time {
      if judge.judge_done(plan, record, step, time) is :correct {
        was_in_order(plan, record, step, time) and was_allowed(record, step, time)
      }
    }
  }
}

pub proof fn only_own_mistakes_fail_a_trainee(plan: Plan, record: Record, station: StationId) {
  require verdict(plan, record, station) is :not_passed

  claim any step in plan.steps {
    step.station == station and finding(plan, record, step).outcome is :mistake(_)
  }
}

// Whether each of a trainee's steps has any mark or ruling that it needs, and none that's critical
// went unseen.
spec fn is_finished(plan: Plan, record: Record, station: StationId) -> Bool {
  every step in plan.steps {
    if step.station == station {
      (record.marks.has(step.id) or not needs_a_mark(plan, record, step))
        and (record.rulings.has(step.id) or not is_close(plan, record, step))
        and not (step.is_critical and is_unseen(record, step))
    }
  }
}

spec fn minor_mistakes(plan: Plan, record: Record, station: StationId) -> Int {
  plan.steps
    .filter(step => step.station == station)
    .count(step => not step.is_critical and finding(plan, record, step).outcome is :mistake(_))
}

// A critical mistake means Not passed, unless a gap in the record makes the result incomplete.
pub proof fn a_critical_mistake_fails_a_trainee(plan: Plan, record: Record, step: Step) {
  require plan.steps.has(step) and step.is_critical
  require finding(plan, record, step).outcome is :mistake(_)

  spec given = verdict(plan, record, step.station)
  claim if is_finished(plan, record, step.station) {
    given is :not_passed
  } else {
    given is :incomplete
  }

  a_gap_in_the_record_leaves_the_result_incomplete(plan, record, step.station)
}

// Where there's no critical mistake, the drill's allowance alone decides who is Not passed.
pub proof fn too_many_minor_mistakes_fail_a_trainee(
  plan: Plan,
  record: Record,
  station: StationId,
) {
  require is_finished(plan, record, station)
  require every step in plan.steps {
    if step.station == station and step.is_critical {
      finding(plan, record, step).outcome is not :mistake(_)
    }
  }

  claim (verdict(plan, record, station) is :not_passed)
    == (minor_mistakes(plan, record, station) > plan.allowed_slips)

  spec own = plan.steps.filter(step => step.station == station)
  prove every step in own {
    finding(plan, record, step).outcome is not :doubt(:unmarked | :unruled)
  }

  prove every step in own {
    not step.is_critical or finding(plan, record, step).outcome is not :doubt(:unseen)
  }

  prove reason(plan, record, station) is not :critical_unseen | :record_unfinished | :needs_a_ruling
    | :critical_mistake
  count_same(
    own,
    step => is_mistake(plan, record, step),
    step => not step.is_critical and finding(plan, record, step).outcome is :mistake(_),
  )
  prove own.count(step => is_mistake(plan, record, step)) == minor_mistakes(plan, record, station)
}

pub proof fn a_trainee_passes_exactly_when_they_meet_the_standard(
  plan: Plan,
  record: Record,
  station: StationId,
) {
  spec did_what_is_critical = every step in plan.steps {
    if step.station == station and step.is_critical {
      finding(plan, record, step).outcome is :correct | :not_needed
    }
  }

  spec was_seen_to_act = any step in plan.steps {
    step.station == station and record.marks.get(step.id) is some(:done(_))
  }

  claim (verdict(plan, record, station) is :pass)
    == (is_finished(plan, record, station)
      and did_what_is_critical
      and was_seen_to_act
      and minor_mistakes(plan, record, station) <= plan.allowed_slips)

  a_gap_in_the_record_leaves_the_result_incomplete(plan, record, station)
  if is_finished(plan, record, station) and did_what_is_critical {
    too_many_minor_mistakes_fail_a_trainee(plan, record, station)
  }
}

pub proof fn a_gap_in_the_record_leaves_the_result_incomplete(
  plan: Plan,
  record: Record,
  station: StationId,
) {
  claim (reason(plan, record, station) is :critical_unseen | :record_unfinished | :needs_a_ruling)
    == not is_finished(plan, record, station)
  claim if not is_finished(plan, record, station) { verdict(plan, record, station) is :incomplete }

  // This spares the prover a long search.
  prove every step in plan.steps {
    (finding(plan, record, step).outcome is :doubt(:unmarked))
      == (not record.marks.has(step.id) and needs_a_mark(plan, record, step))
  }

  prove every step in plan.steps {
    (finding(plan, record, step).outcome is :doubt(:unruled))
      == (is_close(plan, record, step) and not record.rulings.has(step.id))
  } by {
    close_calls.a_close_call_counts_by_its_ruling(plan, record, step)
  }

  prove every step in plan.steps {
    (finding(plan, record, step).outcome is :doubt(:unseen)) == is_unseen(record, step)
  }
}

pub proof fn nobody_passes_while_a_close_call_has_no_ruling(
  plan: Plan,
  record: Record,
  stand_ins: Set<StationId>,
  step: Step,
) {
  require plan.steps.has(step) and is_close(plan, record, step) and not record.rulings.has(step.id)

  claim verdict(plan, record, step.station) is :incomplete
  claim if plan.stations.any(station => station.id == step.station)
      and not stand_ins.has(step.station) {
    crew_verdict(plan, record, stand_ins) is :incomplete
  }

  close_calls.a_close_call_counts_by_its_ruling(plan, record, step)
}

// A trainee's result is the same under any rulings that agree on their own steps.
pub proof fn a_ruling_changes_no_other_trainees_result(
  plan: Plan,
  record: Record,
  rulings: Map<StepId, Ruling>,
  station: StationId,
) {
  require every step in plan.steps {
    if step.station == station { rulings.get(step.id) == record.rulings.get(step.id) }
  }

  claim reason(plan, Record { ..record, rulings }, station) == reason(plan, record, station)
  claim verdict(plan, Record { ..record, rulings }, station) == verdict(plan, record, station)

  spec other = Record { ..record, rulings }
  spec own = plan.steps_of(station)
  prove every step in own {
    counts_as(plan, other, step) == counts_as(plan, record, step)
  } by {
    a_finding_takes_only_its_own_ruling(plan, record, rulings, step)
  }

  count_same(own, step => is_mistake(plan, other, step), step => is_mistake(plan, record, step))
}

// Whether a step is a stand-in's, and has no mark though it needs one, or is critical and unseen.
spec fn is_stand_ins_gap(
  plan: Plan,
  record: Record,
  stand_ins: Set<StationId>,
  step: Step,
) -> Bool {
  stand_ins.has(step.station)
    and ((not record.marks.has(step.id) and needs_a_mark(plan, record, step))
      or (step.is_critical and is_unseen(record, step)))
}

spec fn is_stand_ins_critical_omission(
  record: Record,
  stand_ins: Set<StationId>,
  step: Step,
) -> Bool {
  stand_ins.has(step.station) and step.is_critical and was_left_out(record, step)
}

// Nothing that a stand-in was seen to do keeps the crew from passing, whatever is ruled on it.
pub proof fn a_stand_in_holds_the_crew_back_only_by_a_gap_or_an_omission(
  plan: Plan,
  record: Record,
  stand_ins: Set<StationId>,
) {
  spec gap = stand_in_gap(plan, record, stand_ins)
  spec is_unfinished = any step in plan.steps { is_stand_ins_gap(plan, record, stand_ins, step) }
  claim (gap is some(:critical_unseen | :record_unfinished)) == is_unfinished
  claim is_unfinished
    or (gap is none)
      == (every step in plan.steps { not is_stand_ins_critical_omission(record, stand_ins, step) })

  claim is_unfinished
    or (gap is some(:critical_left_out)) == (any step in plan.steps {
      is_stand_ins_critical_omission(record, stand_ins, step)
        and finding(plan, record, step).outcome is :mistake(_)
    })

  prove every step in plan.steps {
    (finding(plan, record, step).outcome is :doubt(:unmarked))
      == (not record.marks.has(step.id) and needs_a_mark(plan, record, step))
  }

  // This spares the prover a long search.
  prove every step in plan.steps {
    if is_mistake(plan, record, step) and record.done_at(step.id) is none {
      record.marks.get(step.id) == some(Mark.missed)
    }
  }
}

// The limit covers everybody's actions, and one right on it is in time. With no stand-ins, only the
// trainees' results and the limit are left in this.
pub proof fn the_crews_result_rests_on_its_trainees_the_limit_and_stand_ins(
  plan: Plan,
  record: Record,
  stand_ins: Set<StationId>,
) {
  spec is_in_time = every step in plan.steps {
    if record.marks.get(step.id) is some(:done(at)) { at <= plan.limit * 10 }
  }

  spec trainees_pass = every station in plan.stations {
    stand_ins.has(station.id) or verdict(plan, record, station.id) is :pass
  }

  spec a_trainee_is_incomplete = any station in plan.stations {
    not stand_ins.has(station.id) and verdict(plan, record, station.id) is :incomplete
  }

  spec gap = stand_in_gap(plan, record, stand_ins)
  spec given = crew_verdict(plan, record, stand_ins)
  claim (given is :pass) == (is_in_time and trainees_pass and gap is none)
  claim (given is :incomplete)
    == (a_trainee_is_incomplete
      or gap is some(:critical_unseen | :record_unfinished)
      or (is_in_time and trainees_pass and gap is some(:critical_excused)))
}

// Ticking somebody can't cost a crew its pass.
pub proof fn a_crew_that_passes_still_does_with_stand_ins(
  plan: Plan,
  record: Record,
  stand_ins: Set<StationId>,
) {
  require every step in plan.steps { plan.stations.any(station => station.id == step.station) }
  require crew_verdict(plan, record, Set()) is :pass

  claim crew_verdict(plan, record, stand_ins) is :pass

  the_crews_result_rests_on_its_trainees_the_limit_and_stand_ins(plan, record, Set())
  prove every step in plan.steps { not is_stand_ins_gap(plan, record, stand_ins, step) } by {
    a_gap_in_the_record_leaves_the_result_incomplete(plan, record, step.station)
  }

  prove every step in plan.steps {
    not is_stand_ins_critical_omission(record, stand_ins, step)
  } by {
    if is_stand_ins_critical_omission(record, stand_ins, step) {
      an_undone_critical_step_never_passes(plan, record, stand_ins, step)
    }
  }

  a_stand_in_holds_the_crew_back_only_by_a_gap_or_an_omission(plan, record, stand_ins)
  the_crews_result_rests_on_its_trainees_the_limit_and_stand_ins(plan, record, stand_ins)
}

pub proof fn the_crews_limit_fails_no_one_trainee(
  plan: Plan,
  record: Record,
  station: StationId,
  limit: drill.Seconds,
) {
  claim verdict(Plan { ..plan, limit }, record, station) == verdict(plan, record, station)
}
