import ./builders { adult }
import ./checklist { Todo, left_to_do, ready, todos }
import ./family { Adult, AdultId, Child, ChildId }

test "two children can't share a name" {
  var family = ready()
  family.children.push(Child { ..family.children[0], id: ChildId(2) })
  family.adults[0].approve(ChildId(2), true)
  expect left_to_do(family)
    == [Todo.child(ChildId(1), :shared_name), :child(ChildId(2), :shared_name)]
}

test "names that differ only in their spacing would print alike, so they count as the same" {
  var family = ready()
  family.adults.push(Adult {
    ..adult(11, []),
    name: each("Adult  10", "Adult\u{a0}10", "Adult\t10"),
  })

  expect left_to_do(family)
    == [Todo.adult(AdultId(10), :shared_name), :adult(AdultId(11), :shared_name)]

  family.adults[1].name = "Adult10"
  expect left_to_do(family).is_empty()
}

test "a name that's pasted with invisible marks is the name that's printed" {
  var family = ready()
  family.adults.push(Adult { ..adult(11, []), name: "\u{202a}Adult 10\u{202c}" })
  expect left_to_do(family)
    == [Todo.adult(AdultId(10), :shared_name), :adult(AdultId(11), :shared_name)]

  family.adults[1].name = "\u{200e}"
  expect left_to_do(family) == [Todo.adult(AdultId(11), :name)]
}

test "no character that's left out of print makes a name, or tells two names apart" {
  unseen = List
    .filled_by(0xe1000, code => Char.of(code))
    .filter_map(it => it)
    .filter(unicode.is_default_ignorable)
  expect unseen.size > 4000

  var family = ready()
  family.children.push(Child { ..family.children[0], id: ChildId(2) })
  family.adults.push(adult(11, []))
  (child_id, adult_id) = (ChildId(2), AdultId(11))
  for mark in unseen {
    family.children[1].name = "{mark}Chi{mark}ld {mark} 1"
    family.adults[1].name = "Adult 10 {mark}"
    shared = todos(family, [])
    expect shared.has(:child(child_id, :shared_name)) and shared.has(:adult(adult_id, :shared_name))

    family.children[1].name = "{mark}"
    family.adults[1].name = " {mark} "
    expect todos(family, []) == [Todo.child(child_id, :name), :adult(adult_id, :name)]
    expect family.children[1].title() == "Unnamed child"
    expect family.adults[1].title() == "Unnamed adult"
  }
}
