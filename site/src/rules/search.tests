// Where several plans are as good as each other, a saved form has to keep the one that it had. This
// is the search that gave it, which tries every set of pickups for every adult.
import ./builders { without_drop_offs }
import ./calendar { Day }
import ./family { Family }
import ./plan { plan_day }
import ./sketches { BusySketch, FullSketch }

fn exhaustive_search(rota: Rota, adults: [Adult], pickups: [Job]) -> List<Duty> {
  var ways = Map<Int, List<Int>>()
  ways[0] = []
  for adult in adults {
    shares = every_share(rota, adult, pickups)
    var extended = Map<Int, List<Int>>()
    for covered in largest_first(ways) {
      for share in shares {
        if (covered & share) == 0 and not extended.has(covered | share) {
          extended[covered | share] = ways[covered] + [share]
        }
      }
    }

    ways = extended
  }

  var duties = List<Duty>()
  for at, share in ways[largest_first(ways)[0]] {
    for position, job in pickups {
      if (share & (1 << position)) != 0 { duties.push(Duty { adult: adults[at], job }) }
    }
  }

  duties
}

fn largest_first(ways: Map<Int, List<Int>>) -> List<Int> {
  ways.keys().sorted_by(covered => -u32(covered).count_ones())
}

fn every_share(rota: Rota, adult: Adult, pickups: [Job]) -> List<Int> {
  var shares: List<Int> = [0]
  for position, pickup in pickups {
    if rota.obstacle(adult, pickup) is not none { continue }
    var clashing = 0
    for at, other in pickups[..position] {
      if not (has_time_to_walk(pickup, other) and is_free_to_walk(adult, pickup, other)) {
        clashing |= 1 << at
      }
    }

    shares.append(shares.filter(it => (it & clashing) == 0).map(it => it | (1 << position)))
  }

  shares
}

fn expect_the_same_plans(family: Family) {
  for day in Day.all {
    plan = plan_day(family, day)
    var rota = Rota()
    for request in family.requests {
      pickup = plan.pickups.first_where(it => it.slot == request.slot) else continue
      _ = rota.assign(family.adult(request.adult) else continue, pickup)
    }

    open = plan.pickups.filter(it => not rota.covers(it))
    midday = exhaustive_search(rota, family.adults, open.filter(it => it.slot.part != :afternoon))
    closing = exhaustive_search(rota, family.adults, open.filter(it => it.slot.part == :afternoon))
    expect plan.rota.duties == rota.duties + midday + closing
  }
}

test "a full form with no drop-offs has the plan that trying every set gives, ties and all" (
  sketch: FullSketch,
) {
  expect_the_same_plans(without_drop_offs(sketch.family()))
}

test "so does one whose adults have appointments between pickups" (sketch: BusySketch) {
  expect_the_same_plans(without_drop_offs(sketch.family()))
}
