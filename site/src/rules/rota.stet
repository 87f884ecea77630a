// Who does each of a day's jobs. Duties can only be added through `assign`, so no rota can
// break the claims below, whoever proposed it.
import ./calendar { Minute }
import ./family { Adult, AdultId }
import ./jobs { Job }
import ./resort { walk }
import ./walks { has_time_to_walk, walking_gaps }

pub data Duty { adult: Adult, job: Job }

pub type Rota { pub readonly duties: List<Duty> }
  // Each job goes to an adult who is approved for that child, and who is free for all of it.
  claim every duty in @duties { duty.adult.approved_for.has(duty.job.slot.child) }
  claim every duty in @duties {
    every minute in duty.job.starts_at()..duty.job.done_at() {
      any free in duty.adult.free {
        free.days.has(duty.job.slot.day) and free.from <= minute < free.to
      }
    }
  }
  // Nobody has two jobs that are closer together than the walk between them.
  claim every a in @duties {
    every b in @duties {
      a.adult.id != b.adult.id or (a.job.time - b.job.time).abs() >= walk(a.job.place, b.job.place)
    }
  }
  // The same goes for bringing a child back after lunch.
  claim every a in @duties {
    every b in @duties { a.adult.id != b.adult.id or has_time_to_walk(a.job, b.job) }
  }
  // Nobody is busy while they have to get from one stop to another.
  claim every a in @duties {
    every b in @duties { a.adult != b.adult or is_free_between(a.adult, a.job, b.job) }
  }
  // No two adults are sent for the same job.
  claim every later in 0..@duties.size {
    every earlier in 0..later { @duties[earlier].job != @duties[later].job }
  }

// When two stops are at different places and at most 45 minutes apart, the adult is free for the
// whole time between them.
pub spec fn is_free_between(adult: Adult, a: Job, b: Job) -> Bool {
  every from in a.stop_times() {
    every to in b.stop_times() {
      if a.slot.day == b.slot.day and a.place != b.place and to - from <= 45 {
        every minute in from..to { adult.is_free_at(a.slot.day, minute) }
      }
    }
  }
}

pub fn Rota.new() -> Rota { Rota { duties: [] } }

pub fn is_approved_for(adult: Adult, job: Job) -> Bool { adult.approved_for.has(job.slot.child) }

pub fn is_free_for(adult: Adult, job: Job) -> Bool {
  adult.is_free(job.slot.day, job.starts_at(), job.done_at())
}

pub fn is_free_to_walk(adult: Adult, job: Job, other: Job) -> Bool {
  claim if job.slot.day == other.slot.day {
    result == (is_free_between(adult, job, other) and is_free_between(adult, other, job))
  }

  walking_gaps(job, other).all(((from, to)) => adult.is_free(job.slot.day, from, to))
}

// Returns the hours for which the adult is busy on the way between this job and the others.
pub fn busy_hours(adult: Adult, job: Job, others: [Job]) -> (Minute, Minute)? {
  var busy = List<Minute>()
  for (from, to) in others.flat_map(other => walking_gaps(job, other)) {
    for minute in from..to {
      if not adult.is_free_at(job.slot.day, minute) { busy.push(minute) }
    }
  }

  (try busy.min(), (try busy.max()) + 1)
}

pub fn Rota.covers(self, job: Job) -> Bool { @duties.any(duty => duty.job == job) }

pub fn Rota.adult_for(self, job: Job) -> Adult? {
  @duties.first_where(duty => duty.job == job)?.adult
}

pub fn Rota.jobs_of(self, adult: AdultId) -> List<Job> {
  @duties.filter(duty => duty.adult.id == adult).map(duty => duty.job)
}

// Why an adult can't take on a job. A clash holds one that they already have, which is either
// too close for the walk, or has some of their busy time in between.
pub type Obstacle = not_approved | not_free | clash(Job)

pub fn Rota.obstacle(self, adult: Adult, job: Job) -> Obstacle? {
  claim (result is none)
    == (is_approved_for(adult, job) and is_free_for(adult, job) and every duty in @duties {
      duty.adult.id != adult.id
        or (has_time_to_walk(duty.job, job) and is_free_to_walk(adult, job, duty.job))
    })

  if not is_approved_for(adult, job) { return :not_approved }
  if not is_free_for(adult, job) { return :not_free }

  // A walk that's too long comes first, since no more free time would mend it.
  own = @jobs_of(adult.id)
  if own.first_where(it => not has_time_to_walk(it, job)) is some(other) { return :clash(other) }
  :clash(try own.first_where(it => not is_free_to_walk(adult, job, it)))
}

// Returns false, and changes nothing, if the job is taken or the adult can't make it.
pub fn Rota.assign(edit self, adult: Adult, job: Job) -> Bool {
  claim result == (not old @covers(job) and old @obstacle(adult, job) is none)
  claim @duties == if result { old @duties + [Duty { adult, job }] } else { old @duties }

  if @covers(job) or @obstacle(adult, job) is not none { return false }
  prove every duty in @duties {
    duty.adult != adult
      or (is_free_between(adult, job, duty.job) and is_free_between(duty.adult, duty.job, job))
  } by {
    if duty.adult == adult { is_free_both_ways(duty, adult, job) }
  }

  @duties.push(Duty { adult, job })
  true
}

proof fn is_free_both_ways(duty: Duty, adult: Adult, job: Job) {
  require duty.adult == adult and is_free_to_walk(adult, job, duty.job)
  claim is_free_between(adult, job, duty.job)
  claim is_free_between(duty.adult, duty.job, job)

  prove every minute: Int {
    duty.adult.is_free_at(job.slot.day, minute) == adult.is_free_at(job.slot.day, minute)
  }
}
