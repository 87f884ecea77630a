import ./builders { adult, child, family_of, on_time }
import ./family { DropOff, JobKind }
import ./sketches { BusySketch, Sketch }

fn offered(family: Family) -> List<Fix> {
  plan = plan_day(family, :monday)
  fixes_for(family, plan, plan.open()[0])
}

fn slot(number: Int, part: Part) -> Slot { Slot { child: ChildId(number), day: :monday, part } }

test "with no adults, nothing is offered that would only put the pickup off" {
  expect offered(family_of([child(1, :foxes, [:morning])], [])).is_empty()
}

test "an approval is only offered for an adult who could then come" {
  var family = family_of([child(1, :foxes, [:afternoon])], [adult(10, []), adult(11, [])])
  family.adults[0].free.clear()
  expect offered(family) == [Fix.approve(AdultId(11), ChildId(1))]
}

test "a parent's own choice is pointed out when it's what is in the way" {
  children = [child(1, :otters, [:morning]), child(2, :foxes, [:morning])]
  var family = family_of(children, [adult(10, [1, 2]), adult(11, [1])])
  family.request(slot(1, :morning), :pickup, AdultId(10))
  expect offered(family)[0] == :forget_requests(:monday)
}

fn try_each_fix(family: Family, day: Day) {
  plan = plan_day(family, day)
  for job in plan.open() {
    for fix in fixes_for(family, plan, job) {
      var once = copy family
      fix.apply(edit once)
      left = plan_day(once, day).open()
      expect left.size < plan.open().size
      expect left.all(it => it.id() != job.id())
      for any_day in Day.all {
        was_open = plan_day(family, any_day).open()

        // A drop-off that was open may have moved to an earlier time.
        expect plan_day(once, any_day).open().all(it => {
          was_open.has(it)
            or (it.kind == :drop_off and was_open.has(Job { ..it, time: it.time + 15 }))
        })
      }

      var twice = copy once
      fix.apply(edit twice)
      expect twice == once
    }
  }
}

test "every fix covers its job and opens no other all week, and doing it twice adds nothing" (
  sketch: Sketch,
  day: Day,
) {
  try_each_fix(sketch.family(), day)
}

test "the fixes work as well when the adults have appointments between pickups" (
  sketch: BusySketch,
  day: Day,
) {
  try_each_fix(sketch.family(), day)
}

// Each thing that a parent has said, which the plans depend on.
type Fact =
  | booked(Slot)
  | approved(AdultId, ChildId)
  | free(AdultId, Day, minute: Int)
  | chosen(Slot, JobKind, AdultId)
  | dropped_off(ChildId, DropOff)

fn facts(family: Family) -> Set<Fact> {
  var found = Set.of(family.requests.map(it => Fact.chosen(it.slot, it.kind, it.adult)))
  for it in family.children {
    found.add(:dropped_off(it.id, it.drop_off))
    for (day, part) in it.booked { found.add(:booked(Slot { child: it.id, day, part })) }
  }

  for it in family.adults {
    for id in it.approved_for { found.add(:approved(it.id, id)) }
    for day in Day.all {
      for minute in 0..1440 by 15 {
        if it.is_free_at(day, minute) { found.add(:free(it.id, day, minute)) }
      }
    }
  }

  found
}

// Returns the facts as they should be after a fix, going by the words on its button.
fn promised(fix: Fix, take known: Set<Fact>) -> Set<Fact> {
  match fix {
    :forget_requests(day) =>
      known.retain(it => not (it is :chosen(chosen, _, _) and chosen.day == day))
    :stay_for(last) => {
      known.add(:booked(Slot { ..last, part: :lunch }))
      known.add(:booked(last))
    }
    :free_up(id, day, from, to) => for minute in from..to by 15 {
      known.add(:free(id, day, minute))
    }
    :approve(id, child_id) => known.add(:approved(id, child_id))
    :cancel(lesson) => known.swap_remove(:booked(lesson))
    :make_early(id) => {
      known.swap_remove(:dropped_off(id, :on_time))
      known.add(:dropped_off(id, :early))
    }
  }

  known
}

// The rules are proved about the form as it stands, so a fix that approved or freed an adult for
// more than it says would get past them all.
test "a fix changes just what its button says" (sketch: Sketch, day: Day) {
  family = sketch.family()
  (plan, before) = (plan_day(family, day), facts(family))
  for job in plan.open() {
    for fix in candidates(family, plan, job) {
      var changed = copy family
      fix.apply(edit changed)
      expect facts(changed) == promised(fix, before)

      // The button names no day, so it has to mean the one that's shown.
      if fix is :free_up(_, freed_day, _, _) { expect freed_day == day }
    }
  }
}

test "an approval isn't offered for Monday if it would leave a child with nobody on Tuesday" {
  children = [child(1, :otters, [:morning]), child(2, :foxes, [])]
  var family = family_of(children, [adult(10, [1]), adult(11, [2])])
  for edit it in family.children { it.book(:tuesday, :morning, true) }
  family.adults[0].free[0].set_day(:monday, false)
  approval = Fix.approve(AdultId(11), ChildId(1))
  expect offered(family).has(approval)

  // This choice is passed over for now. The approval would bring it back, and only that adult may
  // collect the other child.
  family.request(Slot { ..slot(1, :morning), day: :tuesday }, :pickup, AdultId(11))
  expect plan_day(family, :tuesday).open().is_empty()
  expect not offered(family).has(approval)
}

test "a child isn't made early if their drop-off would only be open at another time" {
  var family = family_of([on_time(child(1, :foxes, [:morning]))], [adult(10, [1])])
  family.adults[0].free[0].from = 9 * 60
  expect offered(family) == [Fix.free_up(AdultId(10), :monday, 525, 540)]
}

test "a child isn't made early for Monday if that would open a drop-off on Tuesday" {
  children = [child(1, :ibexes, [:morning]), child(2, :foxes, [:morning])].map(on_time)
  var family = family_of(children, [adult(10, [1, 2])])
  family.adults[0].free = [
    FreeTime { days: Set.of([Day.monday]), from: 480, to: 1020 },
    FreeTime { days: Set.of([Day.tuesday]), from: 525, to: 1020 },
  ]
  expect offered(family) == [Fix.make_early(ChildId(2)), :make_early(ChildId(1))]

  family.children[1].book(:tuesday, :morning, true)
  expect offered(family) == [Fix.make_early(ChildId(1))]

  // Nobody is free on Wednesday, so that drop-off is open whenever it is.
  family.children[0].book(:wednesday, :morning, true)
  expect offered(family) == [Fix.make_early(ChildId(1))]
}
