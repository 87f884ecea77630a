import ./builders { adult, answers, child, date, family_of }
import ./checklist { Todo }
import ./family { Adult, AdultId, Child, ChildId }
import ./sketches { Sketch }

fn left_to_do(family: Family) -> List<Todo> {
  found = todos(family, Day.all.map(day => plan_day(family, day)))
  expect (register(family) is none) == not found.is_empty()
  found
}

fn ready() -> Family {
  family_of([child(1, :foxes, [:morning, :afternoon])], [adult(10, [1])])
}

test "a finished form is registered, even while its skill answers conflict" {
  var family = ready()
  expect left_to_do(family).is_empty()
  family.children[0].answers = answers("ynyyyy")
  expect left_to_do(family).is_empty()
}

test "an empty form, or a blank child, isn't registered" {
  expect left_to_do(family_of([], [])) == [Todo.add_a_child]

  id = ChildId(1)
  expect left_to_do(family_of([Child { id }], []))
    == [Todo.child(id, :name), :child(id, :birth_date), :child(id, :answers), :child(id, :sessions)]
}

test "a child who is too young holds up the form, though they leave no pickup open" {
  var family = ready()
  family.children[0].born = date("2025-01-01")
  expect left_to_do(family) == [Todo.child(ChildId(1), :club_age)]
}

test "adults need names that tell them apart, and phone numbers" {
  var family = ready()
  family.adults.push(adult(11, []))
  family.adults[1].name = " ADULT 10"
  family.adults[1].phone = "ask me"
  expect left_to_do(family) == [
    Todo.adult(AdultId(10), :shared_name), :adult(AdultId(11), :shared_name),
    :adult(AdultId(11), :phone),
  ]
}

test "an open pickup on Friday holds up the week" {
  var family = ready()
  family.children[0].book(:friday, :morning, true)
  family.adults[0].free[0].days.swap_remove(:friday)
  expect left_to_do(family) == [Todo.cover(:friday, 0, 1)]
}

test "a child is never alone between their first session and their last" (
  sketch: Sketch,
  day: Day,
) {
  family = sketch.family()
  plan = plan_day(family, day)
  for it in family.children {
    own = plan.sessions.filter(session => session.slot.child == it.id)
    if plan.open().any(pickup => pickup.slot.child == it.id) { continue }
    for minute in (own.first() else continue).start..=own[own.size - 1].end by 5 {
      is_with_adult = plan.rota.duties.any(duty => {
        duty.job.slot.child == it.id
          and duty.job.time <= minute < duty.job.done_at()
          and duty.adult.approved_for.has(it.id)
          and duty.adult.is_free_at(day, minute)
      })

      expect is_with_adult != own.any(session => session.start <= minute < session.end)
    }
  }
}

test "two children can't share a name" {
  var family = ready()
  family.children.push(Child { ..family.children[0], id: ChildId(2) })
  family.adults[0].approve(ChildId(2), true)
  expect left_to_do(family)
    == [Todo.child(ChildId(1), :shared_name), :child(ChildId(2), :shared_name)]
}

test "names that differ only in their spacing would print alike, so they count as the same" {
  var family = ready()
  family.adults.push(Adult {
    ..adult(11, []),
    name: each("Adult  10", "Adult\u{a0}10", "Adult\t10"),
  })

  expect left_to_do(family)
    == [Todo.adult(AdultId(10), :shared_name), :adult(AdultId(11), :shared_name)]

  family.adults[1].name = "Adult10"
  expect left_to_do(family).is_empty()
}

test "a name that's pasted with invisible marks is the name that's printed" {
  var family = ready()
  family.adults.push(Adult { ..adult(11, []), name: "\u{202a}Adult 10\u{202c}" })
  expect left_to_do(family)
    == [Todo.adult(AdultId(10), :shared_name), :adult(AdultId(11), :shared_name)]

  family.adults[1].name = "\u{200e}"
  expect left_to_do(family) == [Todo.adult(AdultId(11), :name)]
}

test "no character that's left out of print makes a name, or tells two names apart" {
  unseen = List
    .filled_by(0xe1000, code => Char.of(code))
    .filter_map(it => it)
    .filter(unicode.is_default_ignorable)
  expect unseen.size > 4000

  var family = ready()
  family.children.push(Child { ..family.children[0], id: ChildId(2) })
  family.adults.push(adult(11, []))
  (child_id, adult_id) = (ChildId(2), AdultId(11))
  for mark in unseen {
    family.children[1].name = "{mark}Chi{mark}ld {mark} 1"
    family.adults[1].name = "Adult 10 {mark}"
    shared = todos(family, [])
    expect shared.has(:child(child_id, :shared_name)) and shared.has(:adult(adult_id, :shared_name))

    family.children[1].name = "{mark}"
    family.adults[1].name = " {mark} "
    expect todos(family, []) == [Todo.child(child_id, :name), :adult(adult_id, :name)]
    expect family.children[1].title() == "Unnamed child"
    expect family.adults[1].title() == "Unnamed adult"
  }
}

test "a phone number can be typed in the digits of any keyboard" {
  var family = ready()
  family.adults[0].phone = each("٠٧٧٠٠ ٩٠٠١٠٤", "０７７００ ９００１０４")
  expect left_to_do(family).is_empty()
}
