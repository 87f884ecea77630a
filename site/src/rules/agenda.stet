// One adult's day, as a list of the stops that they make.
import ./calendar { Day, Minute }
import ./family { Adult, AdultId, Child, ChildId, one_adult_to_an_id }
import ./jobs { Job, Round }
import ./plan { Plan, goes_straight_on }
import ./registration { Registration, brings }
import ./resort { Place, walk }
import ./rota { Duty, Rota }
import ./sessions { Session }
import ./walks { longest_errand_gap }

pub type Errand = bring | collect | collect_for_lunch | bring_back

pub data Stop { time: Minute, place: Place, child: ChildId, errand: Errand, round: Round }

// The walk to a stop from the one before it.
pub data Leg { from: Stop, to: Stop, minutes: Int, leave_by: Int, spare: Int }

spec fn is_first_stop(stop: Stop, job: Job) -> Bool {
  (stop.child, stop.place, stop.time) == (job.slot.child, job.place, job.time)
    and stop.errand == match job.kind {
      :drop_off => Errand.bring
      :pickup => if job.back_at is none { Errand.collect } else { :collect_for_lunch }
    }
}

spec fn is_return(stop: Stop, job: Job) -> Bool {
  (stop.child, stop.place, stop.errand) == (job.slot.child, job.place, Errand.bring_back)
    and job.back_at == stop.time
}

spec fn belongs_to(stop: Stop, job: Job) -> Bool {
  is_first_stop(stop, job) or is_return(stop, job)
}

spec fn is_for_a_duty(stop: Stop, rota: Rota, adult: AdultId) -> Bool {
  any duty in rota.duties { duty.adult.id == adult and belongs_to(stop, duty.job) }
}

spec fn is_listed(job: Job, stops: [Stop]) -> Bool {
  (any stop in stops { is_first_stop(stop, job) })
    and (job.back_at is none or any stop in stops { is_return(stop, job) })
}

fn stops_for(job: Job) -> List<Stop> {
  claim result.size == if job.back_at is none { 1 } else { 2 }
  claim is_first_stop(result[0], job)
  claim if job.back_at is not none { is_return(result[1], job) }

  stop = Stop {
    time: job.time,
    place: job.place,
    child: job.slot.child,
    errand: if job.kind == :drop_off { :bring } else { :collect },
    round: job.round(),
  }

  back = job.back_at else return [stop]
  [Stop { ..stop, errand: :collect_for_lunch }, Stop { ..stop, time: back, errand: :bring_back }]
}

pub fn stops_of(plan: Plan, adult: AdultId) -> List<Stop> {
  // The list has each of this adult's duties, with its time and place.
  claim every duty in plan.rota.duties {
    if duty.adult.id == adult { is_listed(duty.job, result) }
  }

  // It has nothing else, and nothing twice.
  claim every stop in result { is_for_a_duty(stop, plan.rota, adult) }
  claim result.size
    == plan.rota.duties
      .filter(duty => duty.adult.id == adult)
      .sum(duty => if duty.job.back_at is none { 1 } else { 2 })

  // Someone who follows it from the top always has time for the walk.
  claim every i in 1..result.size { result[i - 1].time <= result[i].time }
  claim every i in 1..result.size {
    result[i - 1].time + walk(result[i - 1].place, result[i].place) <= result[i].time
  }

  jobs = plan.rota.jobs_of(adult)
  stops = in_order_of_time(jobs)
  prove every i in 1..stops.size {
    (stops[i - 1].time - stops[i].time).abs() >= walk(stops[i - 1].place, stops[i].place)
  } by {
    leaves_time_to_walk(stops[i - 1], stops[i], plan.rota, adult)
  }

  stops
}

proof fn leaves_time_to_walk(a: Stop, b: Stop, rota: Rota, adult: AdultId) {
  require is_for_a_duty(a, rota, adult) and is_for_a_duty(b, rota, adult)
  claim (a.time - b.time).abs() >= walk(a.place, b.place)
}

fn in_order_of_time(jobs: [Job]) -> List<Stop> {
  claim every job in jobs { is_listed(job, result) }
  claim every stop in result {
    any job in jobs { belongs_to(stop, job) }
  }

  claim result.size == jobs.sum(job => if job.back_at is none { 1 } else { 2 })
  claim every i in 1..result.size { result[i - 1].time <= result[i].time }

  jobs.flat_map(stops_for).sorted_by(stop => stop.time)
}

// Returns none if the adult is there already, or doesn't come straight from the last stop.
fn leg_to(stops: [Stop], position: Int) -> Leg? {
  claim (result is not none)
    == (1 <= position < stops.size
      and stops[position - 1].place != stops[position].place
      and stops[position].time - stops[position - 1].time <= 45)

  // Someone who leaves by the time that's given arrives just as they're needed.
  claim if result is some(leg) {
    (leg.from, leg.to) == (stops[position - 1], stops[position])
      and leg.minutes == walk(leg.from.place, leg.to.place)
      and leg.leave_by + leg.minutes == leg.to.time
      and leg.from.time + leg.spare == leg.leave_by
  }

  (previous, stop) = (try stops.get(position - 1), try stops.get(position))
  gap = stop.time - previous.time
  if previous.place == stop.place or gap > longest_errand_gap { return none }

  minutes = walk(previous.place, stop.place)
  Leg { from: previous, to: stop, minutes, leave_by: stop.time - minutes, spare: gap - minutes }
}

// Returns the walks that the daily list gives, in order.
pub fn legs_between(stops: [Stop]) -> List<Leg> {
  claim every leg: Leg {
    result.has(leg) == any position in 0..stops.size { leg_to(stops, position) == leg }
  }

  List.filled_by(stops.size, position => leg_to(stops, position)).filter_map(leg => leg)
}

// A parent is warned of a walk that has fewer minutes than this to spare.
const enough_to_spare = 5

pub fn tight_legs(stops: [Stop]) -> List<Leg> {
  claim every leg: Leg {
    result.has(leg) == (legs_between(stops).has(leg) and leg.spare < 5)
  }

  legs_between(stops).filter(leg => leg.spare < enough_to_spare)
}

pub fn has_tight_walk(stops: [Stop]) -> Bool {
  claim result
    == any position in 0..stops.size { leg_to(stops, position) is some(leg) and leg.spare < 5 }

  not tight_legs(stops).is_empty()
}

// Whatever is on an adult's list, it's for a child whom that adult is approved for.
pub proof fn lists_only_have_approved_children(registration: Registration, day: Day, adult: Adult) {
  require registration.family.adults.has(adult)
  claim every stop in stops_of(registration.plans[Int(day)], adult.id) {
    adult.approved_for.has(stop.child)
  }

  spec plan = registration.plans[Int(day)]
  prove every duty in plan.rota.duties { duty.adult.id != adult.id or duty.adult == adult } by {
    one_adult_to_an_id(registration.family, duty.adult, adult)
  }
}

// Wherever a list gives a walk, the adult is free from the stop before it until they arrive.
pub proof fn nobody_walks_while_busy(
  registration: Registration,
  day: Day,
  adult: Adult,
  position: Int,
  minute: Minute,
) {
  spec stops = stops_of(registration.plans[Int(day)], adult.id)

  require registration.family.adults.has(adult) and leg_to(stops, position) is not none

  require stops[position - 1].time <= minute < stops[position].time

  claim any free in adult.free { free.days.has(day) and free.from <= minute < free.to }

  spec plan = registration.plans[Int(day)]
  prove every duty in plan.rota.duties { duty.adult.id != adult.id or duty.adult == adult } by {
    one_adult_to_an_id(registration.family, duty.adult, adult)
  }

  is_free_from_stop_to_stop(stops[position - 1], stops[position], plan.rota, day, adult)
  prove adult.is_free_at(day, minute)
}

proof fn is_free_from_stop_to_stop(from: Stop, to: Stop, rota: Rota, day: Day, adult: Adult) {
  require is_for_a_duty(from, rota, adult.id) and is_for_a_duty(to, rota, adult.id)
  require from.place != to.place and to.time - from.time <= 45
  require every duty in rota.duties {
    duty.job.slot.day == day and (duty.adult.id != adult.id or duty.adult == adult)
  }

  claim every minute in from.time..to.time { adult.is_free_at(day, minute) }
}

// Unless the club keeps the child, the end of their session is on the list of one of the adults.
pub proof fn every_handover_is_on_a_list(registration: Registration, day: Day, session: Session) {
  spec plan = registration.plans[Int(day)]

  require plan.sessions.has(session) and not goes_straight_on(session, plan.sessions)
  require every adult in registration.family.adults { stops_of(plan, adult.id) returns _ }

  claim any adult in registration.family.adults {
    any stop in stops_of(plan, adult.id) {
      (stop.child, stop.place, stop.time) == (session.slot.child, session.place, session.end)
        and stop.errand is :collect | :collect_for_lunch
    }
  }

  if plan.rota.duties.first_where(it => it.job.ends(session)) is some(duty) {
    prove registration.family.adults.has(duty.adult)
    prove is_listed(duty.job, stops_of(plan, duty.adult.id))
  }
}

// Whoever brings a child has that on their list, with its place and time.
pub proof fn every_drop_off_is_on_its_adults_list(
  registration: Registration,
  day: Day,
  child: Child,
  duty: Duty,
) {
  spec plan = registration.plans[Int(day)]

  require plan.rota.duties.has(duty) and brings(duty, child, registration.family, plan)

  claim any stop in stops_of(plan, duty.adult.id) {
    (stop.errand, stop.child, stop.place, stop.time)
      == (Errand.bring, child.id, duty.job.place, duty.job.time)
  }
}
