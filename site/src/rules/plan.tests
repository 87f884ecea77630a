import ./family { Adult, AdultId, ChildId, FreeTime, Part, Slot }
import ./groups { Group }
import ./helpers { Sketch, adult, child, family_of }
import ./resort { walk }

// Lists each of Monday's pickups as the child's number and the adult's, which is 0 for nobody.
fn collectors(family: Family) -> List<(Int, Int)> {
  plan = plan_day(family, :monday)
  plan.pickups.map(it => (Int(it.slot.child), Int(plan.rota.adult_for(it)?.id else AdultId(0))))
}

fn morning(number: Int) -> Slot {
  Slot { child: ChildId(number), day: :monday, part: :morning }
}

// Both lessons end at 12:00, 11 minutes apart.
fn clashing_pair(adults: List<Adult>) -> Family {
  family_of([child(1, :otters, [:morning]), child(2, :foxes, [:morning])], adults)
}

test "one adult can't make two pickups that clash" {
  expect collectors(clashing_pair([adult(10, [1, 2])])) == [(1, 10), (2, 0)]
  expect collectors(clashing_pair([])) == [(1, 0), (2, 0)]
}

test "the first adult is kept for the child whom nobody else may collect" {
  expect collectors(clashing_pair([adult(10, [1, 2]), adult(11, [1])])) == [(1, 11), (2, 10)]
  expect collectors(clashing_pair([adult(10, [1, 2]), adult(11, [2])])) == [(1, 10), (2, 11)]
}

test "the first adult is asked for all that they can do" {
  children = [
    child(1, :chicks, [:morning]),
    child(2, :otters, [:morning]),
    child(3, :ibexes, [:morning]),
  ]
  family = family_of(children, [adult(11, [1, 2, 3]), adult(10, [1, 2, 3])])
  expect collectors(family) == [(1, 11), (2, 11), (3, 11)]
}

test "a request is honored, and the newer of two that clash wins" {
  var family = clashing_pair([adult(10, [1, 2]), adult(11, [1, 2])])
  family.request(morning(1), AdultId(11))
  expect collectors(family) == [(1, 11), (2, 10)]
  family.request(morning(2), AdultId(11))
  expect collectors(family) == [(1, 10), (2, 11)]
}

test "a request doesn't outlast the adult's approval" {
  var family = clashing_pair([adult(10, [1, 2]), adult(11, [2])])
  family.request(morning(1), AdultId(11))
  expect collectors(family) == [(1, 10), (2, 11)]
}

// A slow model, which tries every adult for every pickup and knows nothing of the search or the
// rota.
fn most_covered(adults: [Adult], pickups: [Pickup], taken: List<(AdultId, Pickup)>) -> Int {
  pickup = pickups.first() else return taken.size
  var most = most_covered(adults, pickups[1..], taken)
  for candidate in adults {
    if can_do(candidate, pickup)
        and not taken.any(((id, other)) => id == candidate.id and collide(pickup, other)) {
      most = max(most, most_covered(adults, pickups[1..], taken + [(candidate.id, pickup)]))
    }
  }

  most
}

fn can_do(candidate: Adult, pickup: Pickup) -> Bool {
  for minute in pickup.time..(pickup.back_at else (pickup.time + 15)) by 5 {
    if not candidate.free.any(it => it.days.has(:monday) and it.from <= minute < it.to) {
      return false
    }
  }

  candidate.approved_for.has(pickup.slot.child)
}

fn collide(a: Pickup, b: Pickup) -> Bool {
  for first in [some(a.time), a.back_at] {
    for second in [some(b.time), b.back_at] {
      if ((first else continue) - (second else continue)).abs() < walk(a.place, b.place) {
        return true
      }
    }
  }

  false
}

test "the plan covers as many pickups as any plan could" (sketch: Sketch) {
  family = sketch.family()
  plan = plan_day(family, :monday)
  expect plan.pickups.size - plan.open().size == most_covered(family.adults, plan.pickups, [])
}

test "eight children in four places take no more adults than they need" {
  groups = [Group.chicks, :otters, :foxes, :ibexes]
  children = List.filled_by(8, i => child(i + 1, groups[i % 4], [:morning, :afternoon]))
  adults = List.filled_by(12, i => adult(10 + i, [1, 2, 3, 4, 5, 6, 7, 8]))
  plan = plan_day(family_of(children, adults), :monday)
  expect plan.open().is_empty() and plan.pickups.size == 16
  expect Set.of(plan.rota.duties.map(duty => duty.adult.id)).size == 2
}
