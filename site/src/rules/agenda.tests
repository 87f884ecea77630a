import ./builders { adult, child, family_of }
import ./plan { plan_day }
import ./sketches { Sketch }

test "a lunch is two stops, and other pickups fall between them" {
  children = [child(1, :chicks, [:morning, :afternoon]), child(2, :otters, [:morning])]
  stops = stops_of(plan_day(family_of(children, [adult(10, [1, 2])]), :monday), AdultId(10))
  expect stops.map(stop => (stop.time, stop.errand))
    == [(705, Errand.collect_for_lunch), (720, :collect), (795, :bring_back), (930, :collect)]
  expect legs_between(stops)
    == [Leg { from: stops[0], to: stops[1], minutes: 7, leave_by: 713, spare: 8 }]
}

test "each covered job is on just one list, and no list is rushed" (sketch: Sketch, day: Day) {
  family = sketch.family()
  plan = plan_day(family, day)
  var first_stops = 0
  for it in family.adults {
    stops = stops_of(plan, it.id)
    first_stops += stops.count(stop => stop.errand != :bring_back)
    for i in 1..stops.size {
      expect stops[i].time - stops[i - 1].time >= walk(stops[i - 1].place, stops[i].place)
    }
  }

  expect first_stops == plan.jobs().size - plan.open().size
}
