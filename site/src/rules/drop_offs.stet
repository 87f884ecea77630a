// Finds the sessions to which an adult has to bring a child.
import ./family { Child, Family, early_minutes }
import ./jobs { Job }
import ./sessions { Session, first_session }

// The child is brought to where their first session meets, either as it starts or, if they're
// early, a quarter of an hour sooner.
pub spec fn is_drop_off_for(job: Job, child: Child, sessions: [Session]) -> Bool {
  child.drop_off != :not_planned
    and job.kind == :drop_off
    and job.slot.child == child.id
    and any first in sessions {
      (first.slot, first.place) == (job.slot, job.place)
        and first.start == job.time + (if child.drop_off == :early { 15 } else { 0 })
        and every other in sessions { other.slot.child != child.id or first.start <= other.start }
    }
}

pub spec fn needs_drop_off(child: Child, sessions: [Session]) -> Bool {
  child.drop_off != :not_planned and any session in sessions { session.slot.child == child.id }
}

// Each child who needs a drop-off has one, and there are no others.
pub spec fn are_the_drop_offs(jobs: [Job], family: Family, sessions: [Session]) -> Bool {
  (every child in family.children {
    if needs_drop_off(child, sessions) {
      any job in jobs { is_drop_off_for(job, child, sessions) }
    }
  })
    and every job in jobs {
      any child in family.children { is_drop_off_for(job, child, sessions) }
    }
}

// Returns none if the child has no session that day, or the family arranges their drop-offs.
fn drop_off_for(child: Child, sessions: [Session]) -> Job? {
  claim (result is not none) == needs_drop_off(child, sessions)
  claim if result is some(job) { is_drop_off_for(job, child, sessions) }

  first = try first_session(child.id, sessions)
  time = match child.drop_off {
    :on_time => first.start
    :early => first.start - early_minutes
    :not_planned => return none
  }

  Job { kind: :drop_off, slot: first.slot, place: first.place, time, back_at: none }
}

pub fn drop_offs_before(sessions: [Session], family: Family) -> List<Job> {
  claim are_the_drop_offs(result, family, sessions)
  claim every a in result {
    every b in result { a.slot.child != b.slot.child or a == b }
  }

  prove every a in family.children {
    every b in family.children { a.id != b.id or a == b }
  }

  family.children.filter_map(child => drop_off_for(child, sessions))
}
