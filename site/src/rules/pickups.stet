// Finds the sessions that have to end with an adult.
import ./jobs { Job }
import ./sessions { Session }

pub spec fn lasts_until_next_session(pickup: Job, sessions: [Session]) -> Bool {
  later = sessions.filter(it => it.slot.child == pickup.slot.child and it.start >= pickup.time)
  if pickup.back_at is some(back) {
    later.any(it => it.start == back) and later.all(it => it.start >= back)
  } else {
    later.is_empty()
  }
}

fn pickup_after(session: Session, sessions: [Session]) -> Job {
  claim result.ends(session) and lasts_until_next_session(result, sessions)

  Job {
    kind: :pickup,
    slot: session.slot,
    place: session.place,
    time: session.end,
    back_at: session.next(sessions)?.start,
  }
}

// Returns the day's pickups, with the earliest first.
pub fn pickups_after(sessions: [Session]) -> List<Job> {
  claim every session in sessions {
    session.runs_on(sessions) or any pickup in result { pickup.ends(session) }
  }

  // No lunch hour is overlooked. If the child has a later session, the pickup lasts until one
  // begins.
  claim every pickup in result { lasts_until_next_session(pickup, sessions) }

  // Nobody is sent for a child who is still in a session, or who isn't there.
  claim every pickup in result {
    any session in sessions { pickup.ends(session) and not session.runs_on(sessions) }
  }

  sessions
    .filter(session => not session.runs_on(sessions))
    .map(session => pickup_after(session, sessions))
    .sorted_by(pickup => pickup.time)
}
