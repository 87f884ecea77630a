import ./sketches { Sketch }

test "a child is never alone between their first session and their last" (
  sketch: Sketch,
  day: Day,
) {
  family = sketch.family()
  plan = plan_day(family, day)
  for it in family.children {
    own = plan.sessions.filter(session => session.slot.child == it.id)
    if plan.open().any(pickup => pickup.slot.child == it.id) { continue }
    for minute in (own.first() else continue).start..=own[own.size - 1].end by 5 {
      is_with_adult = plan.rota.duties.any(duty => {
        duty.job.slot.child == it.id
          and duty.job.time <= minute < duty.job.done_at()
          and duty.adult.approved_for.has(it.id)
          and duty.adult.is_free_at(day, minute)
      })

      expect is_with_adult != own.any(session => session.start <= minute < session.end)
    }
  }
}
