// Turns a day's bookings into sessions.
import ./calendar { Day, Minute }
import ./family { Child, ChildId, Family, Part, Slot }
import ./groups { Group }
import ./placement { group_of }
import ./resort { Place }

pub data Session { slot: Slot, place: Place, start: Minute, end: Minute } where start < end

pub const lunch_place = Place.clubhouse

// Lunch club lasts from one lesson to the next, since it includes the staff's walks with the child.
pub fn session_for(slot: Slot, group: Group) -> Session {
  // Both lessons meet where the child's pass says, at the times that it gives.
  claim result.slot == slot
  claim result.place == if slot.part == :lunch { Place.clubhouse } else { group.place }
  claim (result.start, result.end) == match slot.part {
    :morning => (group.timetable().opens, group.timetable().noon)
    :lunch => (group.timetable().noon, group.timetable().resumes)
    :afternoon => (group.timetable().resumes, group.timetable().closes)
  }

  times = group.timetable()
  match slot.part {
    :morning => Session { slot, place: group.place, start: times.opens, end: times.noon }
    :lunch => Session { slot, place: lunch_place, start: times.noon, end: times.resumes }
    :afternoon => Session { slot, place: group.place, start: times.resumes, end: times.closes }
  }
}

// Whether the child has booked this session, and it has the place and times of their group.
pub spec fn is_booked_by(session: Session, child: Child, family: Family, day: Day) -> Bool {
  child.booked.has((day, session.slot.part))
    and group_of(family, child) is some(group)
    and session == session_for(Slot { child: child.id, day, part: session.slot.part }, group)
}

// A child who has no group yet has no times, and so no sessions.
fn sessions_of(child: Child, family: Family, day: Day) -> List<Session> {
  claim every part: Part {
    if child.booked.has((day, part)) and group_of(family, child) is some(group) {
      result.has(session_for(Slot { child: child.id, day, part }, group))
    }
  }

  claim every session in result { is_booked_by(session, child, family, day) }

  group = group_of(family, child) else return []
  Part.all
    .filter(part => child.has_booked(day, part))
    .map(part => session_for(Slot { child: child.id, day, part }, group))
}

// A child's sessions never overlap. If there's a gap between two, the child is expected back at
// the place where they were collected.
pub spec fn follow_one_timetable(a: Session, b: Session) -> Bool {
  if a.slot.child == b.slot.child and a != b {
    a.slot != b.slot
      and (a.end <= b.start or b.end <= a.start)
      and (a.end == b.start or b.end == a.start or a.place == b.place)
  }
}

pub fn sessions_on(family: Family, day: Day) -> List<Session> {
  claim every child in family.children {
    every part: Part {
      if child.booked.has((day, part)) and group_of(family, child) is some(group) {
        result.has(session_for(Slot { child: child.id, day, part }, group))
      }
    }
  }

  claim every session in result {
    any child in family.children { is_booked_by(session, child, family, day) }
  }

  claim every a in result {
    every b in result { follow_one_timetable(a, b) }
  }

  family.children.flat_map(child => sessions_of(child, family, day))
}

// Returns the child's next session after this one, whether or not there's a gap before it.
pub fn Session.next(self, sessions: [Session]) -> Session? {
  sessions
    .filter(other => other.slot.child == @slot.child and other.start >= @end)
    .min_by(other => other.start)
}

// Whether the club's own staff take the child straight on to another session.
pub fn Session.runs_on(self, sessions: [Session]) -> Bool {
  sessions.any(other => other.slot.child == @slot.child and other.start == @end)
}

pub fn first_session(child: ChildId, sessions: [Session]) -> Session? {
  sessions.filter(session => session.slot.child == child).min_by(session => session.start)
}
