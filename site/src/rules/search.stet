// Looks for the way of sharing out a day's pickups that leaves the fewest open. It only proposes,
// and the rota has the last word, so a mistake here can't send the wrong adult.
import ./family { Adult }
import ./rota { Duty, Rota, is_free_to_walk }
import ./sessions { Pickup }

// A set of pickups, with a bit for each position in their list.
type Picks = u32

fn only(position: Int) -> Picks { u32(1) << position }

// Proposes duties for the pickups that the rota doesn't cover yet.
pub fn propose(rota: Rota, adults: [Adult], pickups: [Pickup]) -> List<Duty> {
  claim every duty in result { pickups.has(duty.pickup) }

  // Leaving out those that nobody could make lets the search stop as soon as it has covered the
  // rest.
  open = pickups.filter(
    pickup => not rota.covers(pickup) and adults.any(it => rota.obstacle(it, pickup) is none)
  )

  // Lunch is over long before the first afternoon lesson ends, so the two are searched separately.
  // That leaves at most one pickup for each child in a search.
  midday = open.filter(pickup => pickup.is_midday())
  closing = open.filter(pickup => not pickup.is_midday())
  share_out(rota, adults, midday) + share_out(rota, adults, closing)
}

fn share_out(rota: Rota, adults: [Adult], pickups: [Pickup]) -> List<Duty> {
  claim every duty in result { pickups.has(duty.pickup) }

  // For each set that the adults so far can cover between them, this has the share of each adult.
  var ways = Map<Picks, List<Picks>>()
  ways[0] = []
  for adult in adults {
    if ways.has(only(pickups.size) - 1) { break }
    ways = with_another_adult(ways, possible_shares(rota, adult, pickups))
  }

  var duties = List<Duty>()
  for at, share in ways[largest_first(ways)[0]] {
    for position, pickup in pickups {
      if (share & only(position)) != 0 { duties.push(Duty { adult: adults[at], pickup }) }
    }
  }

  duties
}

// The largest sets are extended first, so an adult is only asked for what those before can't do.
fn with_another_adult(ways: Map<Picks, List<Picks>>, shares: [Picks]) -> Map<Picks, List<Picks>> {
  var extended = Map<Picks, List<Picks>>()
  for covered in largest_first(ways) {
    for share in shares {
      if (covered & share) == 0 and not extended.has(covered | share) {
        extended[covered | share] = ways[covered] + [share]
      }
    }
  }

  extended
}

fn largest_first(ways: Map<Picks, List<Picks>>) -> List<Picks> {
  ways.keys().sorted_by(covered => -covered.count_ones())
}

// Returns each set of pickups that this adult could make, on top of those that they already have.
fn possible_shares(rota: Rota, adult: Adult, pickups: [Pickup]) -> List<Picks> {
  var shares: List<Picks> = [0]
  for position, pickup in pickups {
    if rota.obstacle(adult, pickup) is not none { continue }

    // The shares so far hold only earlier pickups.
    var clashing: Picks = 0
    for at, other in pickups[..position] {
      if not (pickup.fits_with(other) and is_free_to_walk(adult, pickup, other)) {
        clashing |= only(at)
      }
    }

    shares.append(
      shares.filter(share => (share & clashing) == 0).map(share => share | only(position))
    )
  }

  shares
}
