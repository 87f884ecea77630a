// A registration that's fit to print. The printed sheets are drawn from nothing else, and
// `register` is the only way to get one.
import unicode
import ./calendar { Day, Minute }
import ./checklist { is_filled_in, todos }
import ./drop_offs { are_the_drop_offs, is_drop_off_for, needs_drop_off }
import ./family { Child, ChildId, Family }
import ./placement { group_of }
import ./plan { Plan, plan_day }
import ./rota { Duty, Rota }
import ./sessions { Session, sessions_on }

// Either the child's next session begins as this one ends, or one of the family's adults, who is
// approved for that child, is there at that time.
spec fn is_handed_over(session: Session, family: Family, plan: Plan) -> Bool {
  (any next in plan.sessions {
    next.slot.child == session.slot.child and next.start == session.end
  })
    or any duty in plan.rota.duties {
      duty.job.ends(session)
        and family.adults.has(duty.adult)
        and duty.adult.approved_for.has(session.slot.child)
    }
}

spec fn is_shared_out(plan: Plan, family: Family) -> Bool {
  (every drop_off in plan.drop_offs {
    any duty in plan.rota.duties { duty.job == drop_off }
  })
    and (every pickup in plan.pickups {
      any duty in plan.rota.duties { duty.job == pickup }
    })
    and every duty in plan.rota.duties {
      (plan.drop_offs.has(duty.job) or plan.pickups.has(duty.job)) and family.adults.has(duty.adult)
    }
}

pub type Registration { pub readonly family: Family, pub readonly plans: List<Plan> }
  // Every child has a group, so every booking is among its day's sessions.
  claim every child in @family.children { group_of(@family, child) is not none }
  claim @plans.size == 5
  claim every day: Day {
    @plans[Int(day)].day == day and @plans[Int(day)].sessions == sessions_on(@family, day)
  }
  // The drop-offs are the ones that the children's settings call for.
  claim every plan in @plans { are_the_drop_offs(plan.drop_offs, @family, plan.sessions) }
  // Every session ends in a handover.
  claim every plan in @plans {
    every session in plan.sessions { is_handed_over(session, @family, plan) }
  }
  // The duties are just the day's jobs, and each goes to one of the family's adults. Plan's own
  // claims then say that a pickup lasts until the child's next session.
  claim every plan in @plans { is_shared_out(plan, @family) }
  // No phone number is too short to ring.
  claim every adult in @family.adults { adult.phone.chars.list().count(unicode.is_digit) >= 6 }

// Returns the day's plan, unless it leaves a child with nobody.
fn complete_plan(family: Family, day: Day) -> Plan? {
  claim (result is not none) == plan_day(family, day).open().is_empty()
  claim if result is some(plan) { plan.open().is_empty() }
  claim if result is some(plan) {
    plan.day == day
      and plan.sessions == sessions_on(family, day)
      and are_the_drop_offs(plan.drop_offs, family, plan.sessions)
      and is_shared_out(plan, family)
      and every session in plan.sessions { is_handed_over(session, family, plan) }
  }

  plan = plan_day(family, day)
  if not (plan.drop_offs.all(it => plan.rota.covers(it))
      and plan.pickups.all(it => plan.rota.covers(it))) {
    return none
  }

  // A session that doesn't run on has a pickup, and the rota only gives that to an approved adult.
  prove every session in plan.sessions { is_handed_over(session, family, plan) }

  plan
}

// Returns none while anything is left on the checklist.
pub fn register(family: Family) -> Registration? {
  claim if result is some(registration) { registration.family == family }
  claim (result is not none)
    == (is_filled_in(family) and every day: Day { plan_day(family, day).open().is_empty() })

  if family.children.any(child => group_of(family, child) is none) { return none }

  var plans = List<Plan>()
  for day in Day.all { plans.push(try complete_plan(family, day)) }
  if todos(family, plans).is_empty() { Registration { family, plans } } else { none }
}

spec fn is_looked_after(child: ChildId, minute: Int, family: Family, plan: Plan) -> Bool {
  (any session in plan.sessions {
    session.slot.child == child and session.start <= minute < session.end
  })
    or any duty in plan.rota.duties {
      duty.job.slot.child == child
        and duty.job.time <= minute < duty.job.done_at()
        and family.adults.has(duty.adult)
        and duty.adult.approved_for.has(child)
        and any free in duty.adult.free {
          free.days.has(plan.day) and free.from <= minute < free.to
        }
    }
}

// From the start of a child's first session until a quarter of an hour after their last, they're
// either in a session, or with an adult who is approved for them and is free at that minute.
pub proof fn no_child_is_left_alone(
  registration: Registration,
  day: Day,
  first: Session,
  last: Session,
  minute: Minute,
) {
  spec plan = registration.plans[Int(day)]

  require plan.sessions.has(first) and plan.sessions.has(last)
  require first.slot.child == last.slot.child and first.start <= minute < min(last.end + 15, 1440)

  claim is_looked_after(first.slot.child, minute, registration.family, plan)

  // It's enough to look at the last session to have begun by then.
  begun = plan.sessions.filter(it => it.slot.child == first.slot.child and it.start <= minute)
  if begun.max_by(it => it.start) is some(latest) and latest.end <= minute {
    prove every other in plan.sessions {
      if other.slot.child == first.slot.child {
        other.start <= latest.start or minute < other.start
      }
    }

    if plan.pickups.first_where(it => it.ends(latest)) is some(pickup) {
      // That session is over and the next hasn't begun, so its pickup is still going on.
      prove pickup.time <= minute < pickup.done_at()
      prove is_shared_out(plan, registration.family)
      if plan.rota.duties.first_where(it => it.job == pickup) is some(duty) {
        proof adult_is_free_at(minute, duty, plan.rota)
      }
    }
  }
}

proof fn adult_is_free_at(minute: Int, duty: Duty, rota: Rota) {
  require rota.duties.has(duty) and duty.job.starts_at() <= minute < duty.job.done_at()
  claim any free in duty.adult.free {
    free.days.has(duty.job.slot.day) and free.from <= minute < free.to
  }
}

// Whether it's this child's drop-off, made by one of the family's adults who is approved for them
// and is free for the quarter of an hour before it.
pub spec fn brings(duty: Duty, child: Child, family: Family, plan: Plan) -> Bool {
  is_drop_off_for(duty.job, child, plan.sessions)
    and family.adults.has(duty.adult)
    and duty.adult.approved_for.has(child.id)
    and every minute in max(duty.job.time - 15, 0)..duty.job.time {
      any free in duty.adult.free { free.days.has(plan.day) and free.from <= minute < free.to }
    }
}

spec fn drops_off(duty: Duty, child: Child) -> Bool {
  duty.job.kind == :drop_off and duty.job.slot.child == child.id
}

pub proof fn one_adult_makes_each_planned_drop_off(
  registration: Registration,
  day: Day,
  child: Child,
) {
  spec plan = registration.plans[Int(day)]
  spec duties = plan.rota.duties

  require registration.family.children.has(child)

  claim if needs_drop_off(child, plan.sessions) {
    any duty in duties { brings(duty, child, registration.family, plan) }
  }

  // Nobody else is sent too, and nobody at all for a drop-off that isn't planned.
  claim every later in 0..duties.size {
    every earlier in 0..later {
      not (drops_off(duties[earlier], child) and drops_off(duties[later], child))
    }
  }

  claim if child.drop_off == :not_planned {
    every duty in duties { not drops_off(duty, child) }
  }

  prove every other in registration.family.children { other.id != child.id or other == child }

  prove are_the_drop_offs(plan.drop_offs, registration.family, plan.sessions)
  prove is_shared_out(plan, registration.family)
  if plan.drop_offs.first_where(it => it.slot.child == child.id) is some(drop_off) {
    if duties.first_where(it => it.job == drop_off) is some(duty) {
      prove every minute in duty.job.starts_at()..duty.job.done_at() {
        any free in duty.adult.free { free.days.has(plan.day) and free.from <= minute < free.to }
      } by {
        adult_is_free_at(minute, duty, plan.rota)
      }

      prove brings(duty, child, registration.family, plan)
    }
  }
}
