// Turns a day's bookings into sessions, and finds those that have to begin or end with an adult.
import ./calendar { Day, Minute }
import ./family { Child, ChildId, Family, JobKind, Part, Slot, early_minutes }
import ./groups { Group }
import ./placement { group_of }
import ./resort { Place, walk }

pub data Session { slot: Slot, place: Place, start: Minute, end: Minute } where start < end

pub const lunch_place = Place.clubhouse

// Lunch club lasts from one lesson to the next, since it includes the staff's walks with the child.
pub fn session_for(slot: Slot, group: Group) -> Session {
  // Both lessons meet where the child's pass says, at the times that it gives.
  claim result.slot == slot
  claim result.place == if slot.part == :lunch { Place.clubhouse } else { group.place }
  claim (result.start, result.end) == match slot.part {
    :morning => (group.timetable().opens, group.timetable().noon)
    :lunch => (group.timetable().noon, group.timetable().resumes)
    :afternoon => (group.timetable().resumes, group.timetable().closes)
  }

  times = group.timetable()
  match slot.part {
    :morning => Session { slot, place: group.place, start: times.opens, end: times.noon }
    :lunch => Session { slot, place: lunch_place, start: times.noon, end: times.resumes }
    :afternoon => Session { slot, place: group.place, start: times.resumes, end: times.closes }
  }
}

// Whether the child has booked this session, and it has the place and times of their group.
pub spec fn is_booked_by(session: Session, child: Child, family: Family, day: Day) -> Bool {
  child.booked.has((day, session.slot.part))
    and group_of(family, child) is some(group)
    and session == session_for(Slot { child: child.id, day, part: session.slot.part }, group)
}

// A child who has no group yet has no times, and so no sessions.
fn sessions_of(child: Child, family: Family, day: Day) -> List<Session> {
  claim every part: Part {
    if child.booked.has((day, part)) and group_of(family, child) is some(group) {
      result.has(session_for(Slot { child: child.id, day, part }, group))
    }
  }

  claim every session in result { is_booked_by(session, child, family, day) }

  group = group_of(family, child) else return []
  Part.all
    .filter(part => child.has_booked(day, part))
    .map(part => session_for(Slot { child: child.id, day, part }, group))
}

// A child's sessions never overlap. If there's a gap between two, the child is expected back at
// the place where they were collected.
pub spec fn follow_one_timetable(a: Session, b: Session) -> Bool {
  if a.slot.child == b.slot.child and a != b {
    a.slot != b.slot
      and (a.end <= b.start or b.end <= a.start)
      and (a.end == b.start or b.end == a.start or a.place == b.place)
  }
}

pub fn sessions_on(family: Family, day: Day) -> List<Session> {
  claim every child in family.children {
    every part: Part {
      if child.booked.has((day, part)) and group_of(family, child) is some(group) {
        result.has(session_for(Slot { child: child.id, day, part }, group))
      }
    }
  }

  claim every session in result {
    any child in family.children { is_booked_by(session, child, family, day) }
  }

  claim every a in result {
    every b in result { follow_one_timetable(a, b) }
  }

  family.children.flat_map(child => sessions_of(child, family, day))
}

// Returns the child's next session after this one, whether or not there's a gap before it.
pub fn Session.next(self, sessions: [Session]) -> Session? {
  sessions
    .filter(other => other.slot.child == @slot.child and other.start >= @end)
    .min_by(other => other.start)
}

// Whether the club's own staff take the child straight on to another session.
pub fn Session.runs_on(self, sessions: [Session]) -> Bool {
  sessions.any(other => other.slot.child == @slot.child and other.start == @end)
}

// What an adult has to do before a child's first session, or at the end of a session. If the child
// has another lesson after a pickup, the adult keeps them over lunch and has them at the same
// meeting point again by `back_at`.
pub data Job { kind: JobKind, slot: Slot, place: Place, time: Minute, back_at: Minute? }
  where kind == :pickup or back_at is none

// A job is still the same one when its time changes, as when a child is made early.
pub fn Job.id(self) -> (Slot, JobKind) { (@slot, @kind) }

// The claims about handovers all rest on this, so it has one of its own.
pub fn Job.ends(self, session: Session) -> Bool {
  claim result
    == (@kind == :pickup and (@slot, @place, @time) == (session.slot, session.place, session.end))

  @kind == :pickup and @slot == session.slot and @place == session.place and @time == session.end
}

// A day's jobs come in three rounds, which are so far apart that no walk joins one to the next.
pub type Round = opening | midday | closing

pub fn Job.round(self) -> Round {
  match (@kind, @slot.part) {
    (:drop_off, :morning) => :opening
    (:pickup, :afternoon) => :closing
    else => :midday
  }
}

// Bringing or collecting a child takes a few minutes, so it's no use being free only from when the
// lesson starts, or until it ends.
pub const handover_minutes = 15

// The adult has to be free from then until `done_at`.
pub fn Job.starts_at(self) -> Minute {
  claim result == if @kind == :drop_off { max(@time - 15, 0) } else { @time }

  if @kind == :drop_off { max(@time - handover_minutes, 0) } else { @time }
}

pub fn Job.done_at(self) -> Minute {
  claim if @kind == :drop_off { result == @time }
  claim if @kind == :pickup {
    if @back_at is some(back) { result == back } else { result == min(@time + 15, 1440) }
  }

  if @kind == :drop_off { return @time }
  @back_at else min(@time + handover_minutes, 1440)
}

// The times at which the adult has to be at the meeting point.
pub fn Job.stops(self) -> [Minute; 2] { [@time, @back_at else @time] }

// Whether one adult has time to walk between these two, counting any returns.
pub fn Job.fits_with(self, other: Job) -> Bool {
  spec minutes = walk(@place, other.place)
  claim result
    == ((@time - other.time).abs() >= minutes
      and (if @back_at is some(back) { (back - other.time).abs() >= minutes })
      and (if other.back_at is some(back) { (back - @time).abs() >= minutes })
      and (if @back_at is some(a) and other.back_at is some(b) { (a - b).abs() >= minutes }))

  @stops()
    .all(mine => other.stops().all(theirs => (mine - theirs).abs() >= walk(@place, other.place)))
}

// After a longer gap than this, there's no telling where the adult will be coming from.
pub const longest_errand_gap = 45

// Returns the start and end of each gap in which an adult who had both jobs would be going
// straight from a stop of one to a stop of the other.
pub fn Job.walking_gaps(self, other: Job) -> List<(Minute, Minute)> {
  if @place == other.place { return [] }

  @stops()
    .flat_map(mine => other.stops()
      .map(theirs => if mine < theirs { (mine, theirs) } else { (theirs, mine) }))
    .filter(((from, to)) => to - from <= longest_errand_gap)
}

// Returns the stop of this job and the stop of the other that are nearest to each other in time.
pub fn Job.closest_stops(self, other: Job) -> (Minute, Minute) {
  pairs = @stops().flat_map(mine => other.stops().map(theirs => (mine, theirs)))
  pairs.min_by(((mine, theirs)) => (mine - theirs).abs()) else panic("every job has a stop")
}

pub spec fn lasts_until_next_session(pickup: Job, sessions: [Session]) -> Bool {
  later = sessions.filter(it => it.slot.child == pickup.slot.child and it.start >= pickup.time)
  if pickup.back_at is some(back) {
    later.any(it => it.start == back) and later.all(it => it.start >= back)
  } else {
    later.is_empty()
  }
}

fn pickup_after(session: Session, sessions: [Session]) -> Job {
  claim result.ends(session) and lasts_until_next_session(result, sessions)

  Job {
    kind: :pickup,
    slot: session.slot,
    place: session.place,
    time: session.end,
    back_at: session.next(sessions)?.start,
  }
}

// Returns the day's pickups, with the earliest first.
pub fn pickups_after(sessions: [Session]) -> List<Job> {
  claim every session in sessions {
    session.runs_on(sessions) or any pickup in result { pickup.ends(session) }
  }

  // No lunch hour is overlooked. If the child has a later session, the pickup lasts until one
  // begins.
  claim every pickup in result { lasts_until_next_session(pickup, sessions) }

  // Nobody is sent for a child who is still in a session, or who isn't there.
  claim every pickup in result {
    any session in sessions { pickup.ends(session) and not session.runs_on(sessions) }
  }

  sessions
    .filter(session => not session.runs_on(sessions))
    .map(session => pickup_after(session, sessions))
    .sorted_by(pickup => pickup.time)
}

pub fn first_session(child: ChildId, sessions: [Session]) -> Session? {
  sessions.filter(session => session.slot.child == child).min_by(session => session.start)
}

// The child is brought to where their first session meets, either as it starts or, if they're
// early, a quarter of an hour sooner.
pub spec fn is_drop_off_for(job: Job, child: Child, sessions: [Session]) -> Bool {
  child.drop_off != :not_planned
    and job.kind == :drop_off
    and job.slot.child == child.id
    and any first in sessions {
      (first.slot, first.place) == (job.slot, job.place)
        and first.start == job.time + (if child.drop_off == :early { 15 } else { 0 })
        and every other in sessions { other.slot.child != child.id or first.start <= other.start }
    }
}

pub spec fn needs_drop_off(child: Child, sessions: [Session]) -> Bool {
  child.drop_off != :not_planned and any session in sessions { session.slot.child == child.id }
}

// Each child who needs a drop-off has one, and there are no others.
pub spec fn are_the_drop_offs(jobs: [Job], family: Family, sessions: [Session]) -> Bool {
  (every child in family.children {
    if needs_drop_off(child, sessions) {
      any job in jobs { is_drop_off_for(job, child, sessions) }
    }
  })
    and every job in jobs {
      any child in family.children { is_drop_off_for(job, child, sessions) }
    }
}

// Returns none if the child has no session that day, or the family arranges their drop-offs.
fn drop_off_for(child: Child, sessions: [Session]) -> Job? {
  claim (result is not none) == needs_drop_off(child, sessions)
  claim if result is some(job) { is_drop_off_for(job, child, sessions) }

  first = try first_session(child.id, sessions)
  time = match child.drop_off {
    :on_time => first.start
    :early => first.start - early_minutes
    :not_planned => return none
  }

  Job { kind: :drop_off, slot: first.slot, place: first.place, time, back_at: none }
}

pub fn drop_offs_before(sessions: [Session], family: Family) -> List<Job> {
  claim are_the_drop_offs(result, family, sessions)
  claim every a in result {
    every b in result { a.slot.child != b.slot.child or a == b }
  }

  prove every a in family.children {
    every b in family.children { a.id != b.id or a == b }
  }

  family.children.filter_map(child => drop_off_for(child, sessions))
}
