import ./builders { adult, child, early, family_of, on_time }
import ./calendar { Day }
import ./plan { plan_day }
import ./sketches { Sketch }

test "an adult waits, and then takes the first child along to fetch the second" {
  children = [child(1, :otters, [:morning]), child(2, :ibexes, [:morning])]
  plan = plan_day(family_of(children, [adult(10, [1, 2])]), :monday)
  expect adult_spot(plan, AdultId(10), 700.0) is none
  expect adult_spot(plan, AdultId(10), 715.0) == :at(:meadow)

  // That's five minutes to the Clubhouse, and then five of the ten to the Gondola.
  halfway = Spot.on_path(:clubhouse, :gondola, 0.5, :gondola)
  expect child_spot(plan, ChildId(1), 730.0) == (halfway, Company.adult(AdultId(10)))
  expect child_spot(plan, ChildId(2), 730.0) is some((:on_run(:gondola, _), :instructor))
  expect child_spot(plan, ChildId(1), 800.0) is none
}

test "the staff walk a child to lunch club and back" {
  plan = plan_day(family_of([child(1, :chicks, [:morning, :lunch, :afternoon])], []), :monday)
  expect [706.0, 750.0, 794.0].map(now => child_spot(plan, ChildId(1), now)?.0) == [
    some(Spot.on_path(:garden, :clubhouse, 0.25, :clubhouse)),
    some(:at(:clubhouse)),
    some(:on_path(:clubhouse, :garden, 0.75, :garden)),
  ]
}

test "at each pickup the adult is there, or else the child is shown alone" (
  sketch: Sketch,
  day: Day,
) {
  plan = plan_day(sketch.family(), day)
  for pickup in plan.pickups {
    company = if plan.rota.adult_for(pickup) is some(it) { Company.adult(it.id) } else { :nobody }
    expect child_spot(plan, pickup.slot.child, F64(pickup.time)) == (Spot.at(pickup.place), company)
  }
}

test "an adult takes both children to the first drop-off, and the club minds the early one" {
  children = [early(child(1, :ibexes, [:morning])), on_time(child(2, :foxes, [:morning]))]
  plan = plan_day(family_of(children, [adult(10, [1, 2])]), :monday)
  with_adult = Company.adult(AdultId(10))
  expect child_spot(plan, ChildId(1), 509.0) is none
    and adult_spot(plan, AdultId(10), 509.0) is none
  expect child_spot(plan, ChildId(each(1, 2)), 520.0) == (Spot.at(:gondola), with_adult)

  // They leave at 8:51, on a walk of nine minutes.
  expect child_spot(plan, ChildId(1), 535.5) == (Spot.at(:gondola), Company.minder)
  expect child_spot(plan, ChildId(2), 535.5)
    == (Spot.on_path(:gondola, :larch, 0.5, :larch), with_adult)
  expect child_spot(plan, ChildId(each(1, 2)), 540.0)?.1 == :instructor
  expect adult_spot(plan, AdultId(10), 600.0) is none
}

test "at each drop-off the adult arrives with the child, or else the child is shown as awaited" (
  sketch: Sketch,
  day: Day,
) {
  plan = plan_day(sketch.family(), day)
  for drop_off in plan.drop_offs {
    (id, time) = (drop_off.slot.child, F64(drop_off.time))
    if plan.rota.adult_for(drop_off) is some(it) {
      expect child_spot(plan, id, time - 1.0)?.1 == :adult(it.id)
      expect adult_spot(plan, it.id, time) == :at(drop_off.place)
    } else {
      expect child_spot(plan, id, time) == (Spot.at(drop_off.place), Company.awaited)
    }
  }
}
