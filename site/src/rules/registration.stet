// A registration that's fit to print. The printed sheets are drawn from nothing else, and
// `register` is the only way to get one.
import ./calendar { Day }
import ./checklist { todos }
import ./family { Family, Part, Slot }
import ./plan { Plan, plan_day }
import ./sessions { Session, session_for, sessions_on }

// Either the child's next session begins as this one ends, or one of the family's adults, who is
// approved for that child, is there at that time.
spec fn is_handed_over(session: Session, family: Family, plan: Plan) -> Bool {
  (any next in plan.sessions {
    next.slot.child == session.slot.child and next.start == session.end
  })
    or any duty in plan.rota.duties {
      duty.pickup.ends(session)
        and family.adults.has(duty.adult)
        and duty.adult.approved_for.has(session.slot.child)
    }
}

pub type Registration { pub readonly family: Family, pub readonly plans: List<Plan> }
  // Every child has a group, so every booking is among its day's sessions.
  claim every child in @family.children { child.group(@family.week) is not none }
  claim @plans.size == 5
  claim every day: Day { @plans[Int(day)].sessions == sessions_on(@family, day) }
  // Every session ends in a handover.
  claim every plan in @plans {
    every session in plan.sessions { is_handed_over(session, @family, plan) }
  }

// Returns the day's plan, unless it leaves a child with nobody.
fn complete_plan(family: Family, day: Day) -> Plan? {
  claim if result is some(plan) {
    plan.sessions == sessions_on(family, day)
      and every session in plan.sessions { is_handed_over(session, family, plan) }
  }

  plan = plan_day(family, day)
  if not plan.pickups.all(pickup => plan.rota.covers(pickup)) { return none }

  // A session that doesn't run on has a pickup, and the rota only gives that to an approved adult.
  prove every session in plan.sessions { is_handed_over(session, family, plan) } by {
    covered_pickups_are_handovers(session, family, plan)
  }

  plan
}

proof fn covered_pickups_are_handovers(session: Session, family: Family, plan: Plan) {
  require session.runs_on(plan.sessions) or any pickup in plan.pickups { pickup.ends(session) }
  require every pickup in plan.pickups { plan.rota.covers(pickup) }
  require every duty in plan.rota.duties { family.adults.has(duty.adult) }
  claim is_handed_over(session, family, plan)
}

// Returns none while anything is left on the checklist.
pub fn register(family: Family) -> Registration? {
  claim if result is some(registration) { registration.family == family }

  if family.children.any(child => child.group(family.week) is none) { return none }

  var plans = List<Plan>()
  for day in Day.all { plans.push(try complete_plan(family, day)) }
  if todos(family, plans).is_empty() { Registration { family, plans } } else { none }
}
