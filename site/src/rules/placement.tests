import ./builders { answers, child, date, family_of, wishing }
import ./calendar { Day }
import ./plan { plan_day }
import ./sketches { FullSketch }
import ./wish_model { leaders }

test "a child is placed by their age on the Monday, if it's from 3 to 14" {
  births = ["2024-02-09", "2024-02-08", "2021-02-09", "2012-02-09", "2012-02-08", "2030-01-01"]
  groups =
    births.map(born => group_of(family_of([], []), Child { id: ChildId(1), born: date(born) }))
  expect groups == [none, some(Group.chicks), some(:chicks), some(:bears), none, none]
}

test "a conflict holds a child back, whether it's with a no or a doubt" {
  groups = ["ynyyyy", "yuyyyy", "yyynyy", "yyyyuy", "yyyyyy"].map(letters => {
    only_child = Child { id: ChildId(1), born: date("2019-06-01"), answers: answers(letters) }
    group_of(family_of([], []), only_child)
  })

  expect groups
    == [some(Group.squirrels), some(:squirrels), some(:otters), some(:foxes), some(:ibexes)]
}

fn groups_in(family: Family) -> List<Group?> { family.children.map(it => group_of(family, it)) }

test "a wish is granted for the child's own group or an easier one, and only at their age" {
  granted = Group.all.filter(wished => {
    family = family_of([wishing(child(1, :foxes, []), 2), child(2, wished, [])], [])
    is_granted = skis_with(family, family.children[0]) is not none
    expect groups_in(family) == [some(if is_granted { wished } else { :foxes }), some(wished)]
    is_granted
  })

  expect granted == [Group.squirrels, :otters, :foxes]
}

test "a wish doesn't lift a child whose answers conflict, until they're settled" {
  doubtful = Child { ..wishing(child(1, :foxes, []), 2), answers: answers("yuyyyy") }
  var family = family_of([doubtful, child(2, :otters, [])], [])
  expect groups_in(family) == [some(Group.squirrels), some(:otters)]
  family.children[0].answers.set(:stop, :yes)
  expect groups_in(family) == [some(Group.otters), some(:otters)]
}

test "a wish neither gives a child a group nor takes theirs away" {
  var family = family_of([wishing(child(1, :foxes, []), 2), child(2, :otters, [])], [])
  unplaced = each(0, 1)
  family.children[unplaced].born = each(none, some(date("2025-01-01")), some(date("2012-02-08")))
  expect groups_in(family)
    == if unplaced == 0 { [none, some(Group.otters)] } else { [some(Group.foxes), none] }
}

test "a form has the groups and plans that it would if the answers gave what was granted" (
  sketch: FullSketch,
) {
  var placed = copy sketch
  for i, leader in leaders(sketch.children) {
    placed.children[i].group = sketch.children[leader].group
    placed.children[i].companion = none
  }

  (family, plain) = (sketch.family(), placed.family())
  expect groups_in(family) == placed.children.map(it => some(it.group))
  expect family.euros() == plain.euros()
  for day in Day.all { expect plan_day(family, day) == plan_day(plain, day) }
}
