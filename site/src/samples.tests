import ./verdict { crew_verdict, reason }

test "the example shows each kind of result" {
  session = example(Clock.now())
  reasons = session.drill.stations.map(post => reason(session.drill, session.record, post.id))
  expect reasons == [:met_the_standard, :critical_mistake, :critical_unseen, :met_the_standard]
}

test "a crew that works down either drill briskly passes" {
  for plan in [evacuation(), oven_fire()] {
    var record = Record { length: 900 }
    for at, each_step in plan.steps {
      if each_step.condition is not :if_called(_) { record.tap(each_step.id, at) }
    }

    expect crew_verdict(plan, record, Set()) == :pass
  }
}
