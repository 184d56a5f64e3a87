// What a debrief may hold against a trainee. What it lists is claimed beside the code.
part of debrief

// Nobody is told of an effect on colleagues except through a mistake of their own.
pub proof fn only_own_mistakes_are_blamed(session: Session, station: Station, point: Point) {
  require debrief(session, station).caused.has(point)

  claim if finding(session.drill, session.record, point.step) returns found {
    found.outcome is :mistake(_)
  }

  prove every other in session.drill.steps {
    if other.id == point.step.id and session.drill.steps.has(point.step) { other == point.step }
  }

  prove every waiting in session.drill.steps {
    if judge(session.drill, session.record, waiting) is :doubt(:blocked(id))
        and id == point.step.id {
      finding(session.drill, session.record, point.step).outcome is :mistake(_)
    }
  } by {
    nobody_is_blamed_for_what_they_could_not_help(
      session.drill, session.record, waiting, point.step.id,
    )
  }
}

// A trainee's result and debrief are the same whoever else stands in.
pub proof fn a_stand_in_changes_no_trainees_debrief(
  session: Session,
  stand_ins: Set<StationId>,
  station: Station,
) {
  require not session.stand_ins.has(station.id) and not stand_ins.has(station.id)

  claim if debrief(session, station) returns report {
    debrief(Session { ..session, stand_ins }, station) == report
  }
}

// Whether a step was late, or is the omission that another step's missing cue is put down to.
spec fn is_answerable(session: Session, step: Step) -> Bool {
  own_lateness(session.drill, session.record, step) is not none
    or (session.drill.steps.has(step) and any waiting in session.drill.steps {
      judge(session.drill, session.record, waiting) is :doubt(:blocked(id)) and id == step.id
    })
}
