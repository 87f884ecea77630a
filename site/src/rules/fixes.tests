import ./helpers { Sketch, adult, child, family_of }

fn offered(family: Family) -> List<Fix> {
  plan = plan_day(family, :monday)
  fixes_for(family, plan, plan.open()[0])
}

fn slot(number: Int, part: Part) -> Slot { Slot { child: ChildId(number), day: :monday, part } }

test "with no adults, nothing is offered that would only put the pickup off" {
  expect offered(family_of([child(1, :foxes, [:morning])], [])).is_empty()
}

test "an approval is only offered for an adult who could then come" {
  var family = family_of([child(1, :foxes, [:afternoon])], [adult(10, []), adult(11, [])])
  family.adults[0].free.clear()
  expect offered(family) == [Fix.approve(AdultId(11), ChildId(1))]
}

test "a parent's own choice is pointed out when it's what is in the way" {
  children = [child(1, :otters, [:morning]), child(2, :foxes, [:morning])]
  var family = family_of(children, [adult(10, [1, 2]), adult(11, [1])])
  family.request(slot(1, :morning), AdultId(10))
  expect offered(family)[0] == :forget_requests(:monday)
}

test "every fix covers its pickup and opens no other, and doing it twice adds nothing" (
  sketch: Sketch,
  day: Day,
) {
  family = sketch.family()
  plan = plan_day(family, day)
  for pickup in plan.open() {
    for fix in fixes_for(family, plan, pickup) {
      var once = copy family
      fix.apply(edit once)
      left = plan_day(once, day).open()
      expect left.size < plan.open().size
      expect left.all(it => it.slot != pickup.slot and plan.open().has(it))

      var twice = copy once
      fix.apply(edit twice)
      expect twice == once
    }
  }
}
