// One day of a family's week: its sessions, the drop-offs and pickups, and who makes each.
import ./calendar { Day }
import ./drop_offs { are_the_drop_offs, drop_offs_before }
import ./family { Family }
import ./jobs { Job }
import ./pickups { lasts_until_next_session, pickups_after }
import ./rota { Duty, Rota }
import ./search
import ./sessions { Session, follow_one_timetable, sessions_on }

pub type Plan {
  pub readonly day: Day,
  pub readonly sessions: List<Session>,
  pub readonly drop_offs: List<Job>,
  pub readonly pickups: List<Job>,
  pub readonly rota: Rota,
}
  // A session is followed by a pickup just when the child doesn't go straight on to another.
  claim every session in @sessions {
    goes_straight_on(session, @sessions) != any pickup in @pickups { pickup.ends(session) }
  }
  // Each pickup ends a session of this day, and lasts until the child's next.
  claim every pickup in @pickups {
    pickup.slot.day == @day
      and (any session in @sessions { pickup.ends(session) })
      and bridges_the_gap(pickup, @sessions)
  }
  // The drop-offs are this day's too, and no child has two.
  claim every drop_off in @drop_offs { drop_off.kind == :drop_off and drop_off.slot.day == @day }
  claim every a in @drop_offs {
    every b in @drop_offs { a.slot.child != b.slot.child or a == b }
  }
  // Each duty is one of those jobs, and no two adults are sent for the same end of one session.
  claim every duty in @rota.duties { @drop_offs.has(duty.job) or @pickups.has(duty.job) }
  claim every later in 0..@rota.duties.size {
    every earlier in 0..later {
      @rota.duties[earlier].job.id() != @rota.duties[later].job.id()
    }
  }

pub spec fn goes_straight_on(session: Session, sessions: [Session]) -> Bool {
  any next in sessions {
    next.slot.child == session.slot.child and next.start == session.end
  }
}

// The child is brought back to where their next session meets, just as it begins. If they aren't
// brought back, they have no later session.
pub spec fn bridges_the_gap(pickup: Job, sessions: [Session]) -> Bool {
  (every other in sessions {
    if other.slot.child == pickup.slot.child and other.end > pickup.time {
      pickup.back_at is some(back) and back <= other.start
    }
  })
    and if pickup.back_at is some(back) {
      back > pickup.time and any next in sessions {
        next.slot.child == pickup.slot.child and next.start == back and next.place == pickup.place
      }
    }
}

pub fn plan_day(family: Family, day: Day) -> Plan {
  claim result.day == day and result.sessions == sessions_on(family, day)
  claim are_the_drop_offs(result.drop_offs, family, result.sessions)
  claim result.pickups == pickups_after(result.sessions)
  claim every duty in result.rota.duties { family.adults.has(duty.adult) }

  sessions = sessions_on(family, day)
  drop_offs = drop_offs_before(sessions, family)
  pickups = pickups_after(sessions)
  jobs = drop_offs + pickups
  var rota = Rota()
  assign_all(edit rota, family, requested_duties(family, jobs))
  assign_all(edit rota, family, search.propose(rota, family.adults, jobs))

  // A pickup only knows when the next session begins. That it meets in the same place comes from
  // the timetable.
  prove every pickup in pickups { bridges_the_gap(pickup, sessions) } by {
    prove every session in sessions {
      if pickup.ends(session) and not session.runs_on(sessions) {
        bridges_the_gap(pickup, sessions)
      }
    } by {
      returns_to_the_same_place(pickup, session, sessions)
    }
  }

  // The rota never has the same job twice, and a session has only one of each kind.
  prove every a in pickups {
    every b in pickups { a.slot != b.slot or a == b }
  }

  prove every a in jobs {
    every b in jobs { a.id() != b.id() or a == b }
  }

  Plan { day, sessions, drop_offs, pickups, rota }
}

proof fn returns_to_the_same_place(pickup: Job, session: Session, sessions: [Session]) {
  require pickup.ends(session) and not session.runs_on(sessions)
  require sessions.has(session) and lasts_until_next_session(pickup, sessions)
  require every other in sessions { follow_one_timetable(session, other) }
  claim bridges_the_gap(pickup, sessions)
}

// A duty that can't be done is passed over. That happens to a request when a newer one clashes with
// it, or when the adult's approvals or free times have changed since it was made.
fn assign_all(edit rota: Rota, family: Family, duties: [Duty]) {
  proved require every duty in rota.duties { family.adults.has(duty.adult) }
  claim every duty in rota.duties { family.adults.has(duty.adult) }
  claim every duty in rota.duties {
    (old rota).duties.has(duty) or any given in duties { given.job == duty.job }
  }

  for duty in duties {
    if family.adult(duty.adult.id) is some(adult) { _ = rota.assign(adult, duty.job) }
  }
}

fn requested_duties(family: Family, jobs: [Job]) -> List<Duty> {
  claim every duty in result { jobs.has(duty.job) }

  family.requests.filter_map(request => {
    job = try jobs.first_where(it => it.id() == (request.slot, request.kind))
    Duty { adult: try family.adult(request.adult), job }
  })
}

// Returns the drop-offs and the pickups together, with the earliest first.
pub fn Plan.jobs(self) -> List<Job> { (@drop_offs + @pickups).sorted_by(job => job.time) }

// Returns the jobs that nobody is doing.
pub fn Plan.open(self) -> List<Job> {
  claim every job: Job {
    result.has(job)
      == ((@drop_offs.has(job) or @pickups.has(job))
        and every duty in @rota.duties { duty.job != job })
  }

  @jobs().filter(job => not @rota.covers(job))
}
