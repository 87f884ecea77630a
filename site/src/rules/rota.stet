// Who makes each of a day's pickups. Duties can only be added through `assign`, so no rota can
// break the claims below, whoever proposed it.
import ./calendar { Minute }
import ./family { Adult, AdultId }
import ./resort { walk }
import ./sessions { Pickup }

pub data Duty { adult: Adult, pickup: Pickup }

pub type Rota { pub readonly duties: List<Duty> }
  // Each child goes to an adult who is approved for them, and who is free for the whole job.
  claim every duty in @duties { duty.adult.approved_for.has(duty.pickup.slot.child) }
  claim every duty in @duties {
    every minute in duty.pickup.time..duty.pickup.done_at() {
      any free in duty.adult.free {
        free.days.has(duty.pickup.slot.day) and free.from <= minute < free.to
      }
    }
  }
  // Nobody has two pickups that are closer together than the walk between them.
  claim every a in @duties {
    every b in @duties {
      a.adult.id != b.adult.id
        or (a.pickup.time - b.pickup.time).abs() >= walk(a.pickup.place, b.pickup.place)
    }
  }
  // The same goes for bringing a child back after lunch.
  claim every a in @duties {
    every b in @duties { a.adult.id != b.adult.id or a.pickup.fits_with(b.pickup) }
  }
  // Nobody is busy while they have to get from one stop to another.
  claim every a in @duties {
    every b in @duties {
      a.adult != b.adult or is_free_between(a.adult, a.pickup, b.pickup)
    }
  }
  // No two adults are sent for the same pickup.
  claim every later in 0..@duties.size {
    every earlier in 0..later { @duties[earlier].pickup != @duties[later].pickup }
  }

// When two stops are at different places and at most 45 minutes apart, the adult is free for the
// whole time between them.
pub spec fn is_free_between(adult: Adult, a: Pickup, b: Pickup) -> Bool {
  every from in a.stops() {
    every to in b.stops() {
      if a.slot.day == b.slot.day and a.place != b.place and to - from <= 45 {
        every minute in from..to { adult.is_free_at(a.slot.day, minute) }
      }
    }
  }
}

pub fn Rota.new() -> Rota { Rota { duties: [] } }

pub fn may_collect(adult: Adult, pickup: Pickup) -> Bool {
  adult.approved_for.has(pickup.slot.child)
}

pub fn is_free_for(adult: Adult, pickup: Pickup) -> Bool {
  adult.is_free(pickup.slot.day, pickup.time, pickup.done_at())
}

pub fn is_free_to_walk(adult: Adult, pickup: Pickup, other: Pickup) -> Bool {
  claim if pickup.slot.day == other.slot.day {
    result == (is_free_between(adult, pickup, other) and is_free_between(adult, other, pickup))
  }

  pickup.walking_gaps(other).all(((from, to)) => adult.is_free(pickup.slot.day, from, to))
}

// Returns the hours for which the adult is busy on the way between this pickup and the others.
pub fn busy_hours(adult: Adult, pickup: Pickup, others: [Pickup]) -> (Minute, Minute)? {
  var busy = List<Minute>()
  for (from, to) in others.flat_map(other => pickup.walking_gaps(other)) {
    for minute in from..to {
      if not adult.is_free_at(pickup.slot.day, minute) { busy.push(minute) }
    }
  }

  (try busy.min(), (try busy.max()) + 1)
}

pub fn Rota.covers(self, pickup: Pickup) -> Bool { @duties.any(duty => duty.pickup == pickup) }

pub fn Rota.adult_for(self, pickup: Pickup) -> Adult? {
  @duties.first_where(duty => duty.pickup == pickup)?.adult
}

pub fn Rota.pickups_of(self, adult: AdultId) -> List<Pickup> {
  @duties.filter(duty => duty.adult.id == adult).map(duty => duty.pickup)
}

// Why an adult can't take on a pickup. A clash holds one that they already have, which is either
// too close for the walk, or has some of their busy time in between.
pub type Obstacle = not_approved | not_free | clash(Pickup)

pub fn Rota.obstacle(self, adult: Adult, pickup: Pickup) -> Obstacle? {
  claim (result is none)
    == (may_collect(adult, pickup) and is_free_for(adult, pickup) and every duty in @duties {
      duty.adult.id != adult.id
        or (duty.pickup.fits_with(pickup) and is_free_to_walk(adult, pickup, duty.pickup))
    })

  if not may_collect(adult, pickup) { return :not_approved }
  if not is_free_for(adult, pickup) { return :not_free }

  // A walk that's too long comes first, since no more free time would mend it.
  own = @pickups_of(adult.id)
  if own.first_where(it => not it.fits_with(pickup)) is some(other) { return :clash(other) }
  :clash(try own.first_where(it => not is_free_to_walk(adult, pickup, it)))
}

// Returns false, and changes nothing, if the pickup is taken or the adult can't make it.
pub fn Rota.assign(edit self, adult: Adult, pickup: Pickup) -> Bool {
  claim result == (not old @covers(pickup) and old @obstacle(adult, pickup) is none)
  claim @duties == if result { old @duties + [Duty { adult, pickup }] } else { old @duties }

  if @covers(pickup) or @obstacle(adult, pickup) is not none { return false }
  prove every duty in @duties {
    duty.adult != adult
      or (is_free_between(adult, pickup, duty.pickup)
        and is_free_between(duty.adult, duty.pickup, pickup))
  } by {
    if duty.adult == adult { is_free_both_ways(duty, adult, pickup) }
  }

  @duties.push(Duty { adult, pickup })
  true
}

proof fn is_free_both_ways(duty: Duty, adult: Adult, pickup: Pickup) {
  require duty.adult == adult and is_free_to_walk(adult, pickup, duty.pickup)
  claim is_free_between(adult, pickup, duty.pickup)
  claim is_free_between(duty.adult, duty.pickup, pickup)

  prove every minute: Int {
    duty.adult.is_free_at(pickup.slot.day, minute) == adult.is_free_at(pickup.slot.day, minute)
  }
}
