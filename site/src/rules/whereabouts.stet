// Where everyone would be at any moment of a planned day. Times here have fractions of a minute, so
// that a rehearsal moves smoothly.
import ./agenda { stops_of }
import ./family { AdultId, ChildId }
import ./jobs { Job, Round, handover_minutes }
import ./plan { Plan }
import ./resort { Place, route, walk }
import ./sessions { Session, first_session }

// A share runs from 0 at the start of a footpath, or the top of a run, to 1 at its end.
pub type Spot =
  | at(Place)
  | on_path(from: Place, to: Place, share: F64, bound_for: Place)
  | on_run(Place, share: F64)

// A child who is `awaited` has a drop-off that nobody is making.
pub type Company = instructor | lunch_club | minder | adult(AdultId) | nobody | awaited

// Follows someone who stays at `from` until `leaves`, and then walks to `to`.
fn walking(from: Place, to: Place, leaves: Int, now: F64) -> Spot {
  var walked = now - F64(leaves)
  if walked <= 0.0 { return :at(from) }

  places = route(from, to)
  for i in 1..places.size {
    minutes = F64(walk(places[i - 1], places[i]))
    if walked < minutes {
      return :on_path(places[i - 1], places[i], walked / minutes, to)
    }

    walked -= minutes
  }

  :at(to)
}

// An outing is an adult's stops in one round. They're in the village from a little before its first
// stop until a little after its last.
fn spot_on_outing(plan: Plan, adult: AdultId, round: Round, now: F64) -> Spot? {
  stops = stops_of(plan, adult).filter(stop => stop.round == round)
  (first, last) = (try stops.first(), try stops.last())
  if not (F64(first.time - handover_minutes) <= now < F64(last.time + handover_minutes)) {
    return none
  }

  previous = stops.last_where(stop => F64(stop.time) <= now) else first
  next = stops.first_where(stop => F64(stop.time) > now) else last
  walking(previous.place, next.place, next.time - walk(previous.place, next.place), now)
}

// Returns none while the adult has nothing to do.
pub fn adult_spot(plan: Plan, adult: AdultId, now: F64) -> Spot? {
  for round in Round.all {
    if spot_on_outing(plan, adult, round, now) is some(spot) { return spot }
  }

  none
}

// Returns none before the child has set out, and once they've gone home.
pub fn child_spot(plan: Plan, child: ChildId, now: F64) -> (Spot, Company)? {
  if plan.drop_offs.first_where(it => it.slot.child == child) is some(drop_off)
      and arriving(plan, drop_off, now) is some(found) {
    return found
  }

  own = plan.sessions.filter(session => session.slot.child == child)
  session = try own.last_where(it => F64(it.start) <= now)
  if now < F64(session.end) {
    if session.slot.part == :lunch { return (at_lunch(session, own, now), :lunch_club) }
    return (in_lesson(session, now), :instructor)
  }

  pickup = try plan.pickups.first_where(it => it.ends(session))
  adult = plan.rota.adult_for(pickup) else return (:at(pickup.place), :nobody)
  (try spot_on_outing(plan, adult.id, pickup.round(), now), :adult(adult.id))
}

// Follows a child from the start of their adult's outing until their first session has them.
fn arriving(plan: Plan, drop_off: Job, now: F64) -> (Spot, Company)? {
  since = now - F64(drop_off.time)
  adult = plan.rota.adult_for(drop_off) else {
    return if 0.0 <= since < F64(handover_minutes) { (:at(drop_off.place), :awaited) } else { none }
  }

  if since < 0.0 {
    return (try spot_on_outing(plan, adult.id, drop_off.round(), now), :adult(adult.id))
  }

  first = try first_session(drop_off.slot.child, plan.sessions)
  if now < F64(first.start) { (:at(drop_off.place), :minder) } else { none }
}

// A group goes up and comes down three times, and so ends at its meeting point.
fn in_lesson(lesson: Session, now: F64) -> Spot {
  laps = 3.0 * (now - F64(lesson.start)) / F64(lesson.end - lesson.start)
  :on_run(lesson.place, (1.0 - 2.0 * (laps - laps.floor())).abs())
}

// The staff fetch a child from the morning lesson, and take them back for the afternoon one.
fn at_lunch(lunch: Session, own: [Session], now: F64) -> Spot {
  if now < F64(lunch.start + lunch.end) / 2.0 {
    from = own.first_where(it => it.end == lunch.start)?.place else lunch.place
    walking(from, lunch.place, lunch.start, now)
  } else {
    to = own.first_where(it => it.start == lunch.end)?.place else lunch.place
    walking(lunch.place, to, lunch.end - walk(lunch.place, to), now)
  }
}
