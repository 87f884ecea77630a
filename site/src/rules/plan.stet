// One day of a family's week: its sessions, the pickups after them, and who makes each.
import ./calendar { Day }
import ./family { Family }
import ./rota { Duty, Rota }
import ./search
import ./sessions { Pickup, Session, pickups_after, sessions_on }

pub data Plan { day: Day, sessions: List<Session>, pickups: List<Pickup>, rota: Rota }

pub fn plan_day(family: Family, day: Day) -> Plan {
  claim result.day == day and result.sessions == sessions_on(family, day)
  claim result.pickups == pickups_after(result.sessions)
  claim every duty in result.rota.duties { family.adults.has(duty.adult) }

  sessions = sessions_on(family, day)
  pickups = pickups_after(sessions)
  var rota = Rota()
  assign_all(edit rota, family, requested_duties(family, pickups))
  assign_all(edit rota, family, search.propose(rota, family.adults, pickups))
  Plan { day, sessions, pickups, rota }
}

// A duty that can't be done is passed over. That happens to a request when a newer one clashes with
// it, or when the adult's approvals or free times have changed since it was made.
fn assign_all(edit rota: Rota, family: Family, duties: [Duty]) {
  proved require every duty in rota.duties { family.adults.has(duty.adult) }
  claim every duty in rota.duties { family.adults.has(duty.adult) }

  for duty in duties {
    if family.adult(duty.adult.id) is some(adult) { _ = rota.assign(adult, duty.pickup) }
  }
}

fn requested_duties(family: Family, pickups: [Pickup]) -> List<Duty> {
  family.requests.filter_map(request => {
    pickup = try pickups.first_where(it => it.slot == request.slot)
    Duty { adult: try family.adult(request.adult), pickup }
  })
}

// Returns the pickups that nobody is making.
pub fn Plan.open(self) -> List<Pickup> { @pickups.filter(pickup => not @rota.covers(pickup)) }
