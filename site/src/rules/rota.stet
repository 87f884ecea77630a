// Who makes each of a day's pickups. Duties can only be added through `assign`, so no rota can
// break the claims below, whoever proposed it.
import ./family { Adult, AdultId }
import ./resort { walk }
import ./sessions { Pickup }

pub data Duty { adult: Adult, pickup: Pickup }

pub type Rota { pub readonly duties: List<Duty> }
  // Each child goes to an adult who is approved for them, and who is free for the whole job.
  claim every duty in @duties { duty.adult.approved_for.has(duty.pickup.slot.child) }
  claim every duty in @duties {
    every minute in duty.pickup.time..duty.pickup.done_at() {
      any free in duty.adult.free {
        free.days.has(duty.pickup.slot.day) and free.from <= minute < free.to
      }
    }
  }
  // Nobody has two pickups that are closer together than the walk between them.
  claim every a in @duties {
    every b in @duties {
      a.adult.id != b.adult.id
        or (a.pickup.time - b.pickup.time).abs() >= walk(a.pickup.place, b.pickup.place)
    }
  }
  // The same goes for bringing a child back after lunch.
  claim every a in @duties {
    every b in @duties { a.adult.id != b.adult.id or a.pickup.fits_with(b.pickup) }
  }
  // No two adults are sent for the same pickup.
  claim every later in 0..@duties.size {
    every earlier in 0..later { @duties[earlier].pickup != @duties[later].pickup }
  }

pub fn Rota.new() -> Rota { Rota { duties: [] } }

pub fn may_collect(adult: Adult, pickup: Pickup) -> Bool {
  adult.approved_for.has(pickup.slot.child)
}

pub fn is_free_for(adult: Adult, pickup: Pickup) -> Bool {
  adult.is_free(pickup.slot.day, pickup.time, pickup.done_at())
}

pub fn Rota.covers(self, pickup: Pickup) -> Bool { @duties.any(duty => duty.pickup == pickup) }

pub fn Rota.adult_for(self, pickup: Pickup) -> Adult? {
  @duties.first_where(duty => duty.pickup == pickup)?.adult
}

pub fn Rota.pickups_of(self, adult: AdultId) -> List<Pickup> {
  @duties.filter(duty => duty.adult.id == adult).map(duty => duty.pickup)
}

// Why an adult can't take on a pickup. A clash holds the one that they already have.
pub type Obstacle = not_approved | not_free | clash(Pickup)

pub fn Rota.obstacle(self, adult: Adult, pickup: Pickup) -> Obstacle? {
  claim (result is none)
    == (may_collect(adult, pickup)
      and is_free_for(adult, pickup)
      and every duty in @duties { duty.adult.id != adult.id or duty.pickup.fits_with(pickup) })

  if not may_collect(adult, pickup) { return :not_approved }
  if not is_free_for(adult, pickup) { return :not_free }

  clashing =
    try @duties.first_where(it => it.adult.id == adult.id and not it.pickup.fits_with(pickup))
  :clash(clashing.pickup)
}

// Returns false, and changes nothing, if the pickup is taken or the adult can't make it.
pub fn Rota.assign(edit self, adult: Adult, pickup: Pickup) -> Bool {
  claim result == (not old @covers(pickup) and old @obstacle(adult, pickup) is none)
  claim @duties == if result { old @duties + [Duty { adult, pickup }] } else { old @duties }

  if @covers(pickup) or @obstacle(adult, pickup) is not none { return false }
  @duties.push(Duty { adult, pickup })
  true
}
