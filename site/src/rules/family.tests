import json
import ./builders { adult, answers, child, date, family_of, wishing }

fn new_family() -> Family { Family { week: date("2027-02-08") } }

test "a session that's booked twice is paid for once" {
  var child = Child { id: ChildId(1) }
  for day in [Day.monday, :monday, :friday] { child.book(day, :morning, true) }
  child.book(:monday, :lunch, true)
  child.book(:tuesday, :afternoon, true)
  child.book(:friday, :lunch, false)
  expect child.euros() == 45 + 45 + 22 + 38
}

test "free times join up where they touch, and only on their own days" {
  adult = Adult {
    id: AdultId(1),
    free: [
      FreeTime { days: Set.of([Day.monday]), from: 750, to: 840 },
      FreeTime { days: Set.of([Day.monday, :tuesday]), from: 690, to: 750 },
    ],
  }

  expect adult.is_free(:monday, 690, 840)
  expect not adult.is_free(:monday, 690, 841) and not adult.is_free(:monday, 689, 840)
  expect not adult.is_free(:tuesday, 705, 795)
}

test "a child who is added after another is removed inherits no approvals" {
  var family = new_family()
  adult = family.add_adult()
  first = family.add_child() else panic("there's room")
  family.change_adult(adult, it => it.approve(first, true))
  family.request(Slot { child: first, day: :monday, part: :morning }, :pickup, adult)
  family.remove_child(first)

  expect family.add_child() != first
  expect family.adults[0].approved_for.is_empty() and family.requests.is_empty()
}

test "the form holds eight children" {
  var family = new_family()
  for _ in 0..8 { expect family.add_child() is not none }
  expect family.add_child() is none
}

test "a family reads back as it was saved, unless two children share an id" {
  var family = new_family()
  for _ in 0..2 {
    family.change_child(family.add_child() else panic("there's room"), child => {
      child.answers = answers("yu n")
      child.book(:friday, :lunch, true)
    })
  }

  _ = family.add_adult()
  saved = json.encode(family)
  expect json.try_decode<Family>(saved) == family
  expect json.try_decode<Family>(saved.replace(`"id":2`, `"id":1`)) is none
}

test "removing someone forgets the parent's choices about them, and no others" {
  var family = family_of(
    [child(1, :foxes, [:morning]), child(2, :foxes, [:morning]), child(3, :foxes, [:morning])],
    [adult(10, [1, 2, 3]), adult(11, [1, 2, 3])],
  )

  slots = [1, 2, 3].map(id => Slot { child: ChildId(id), day: :monday, part: :morning })
  for i, id in [10, 10, 11] { family.request(slots[i], :pickup, AdultId(id)) }

  family.remove_child(ChildId(1))
  expect slots.map(slot => family.requested(slot, :pickup))
    == [none, some(AdultId(10)), some(AdultId(11))]
  expect family.adults == [adult(10, [2, 3]), adult(11, [2, 3])]

  family.remove_adult(AdultId(11))
  expect slots.map(slot => family.requested(slot, :pickup)) == [none, some(AdultId(10)), none]
  expect family.adults == [adult(10, [2, 3])]
}

test "a new choice replaces the one for that pickup, and leaves the child's others" {
  var family = new_family()
  monday = Slot { child: ChildId(1), day: :monday, part: :morning }
  slots = [monday, Slot { ..monday, day: :tuesday }, Slot { ..monday, part: :afternoon }]
  for slot in slots { family.request(slot, :pickup, AdultId(10)) }
  family.request(monday, :pickup, AdultId(11))
  expect family.requests.map(it => (it.slot, Int(it.adult)))
    == [(monday, 11), (slots[2], 10), (slots[1], 10)]
}

test "the choice for a drop-off is separate from the one for that session's pickup" {
  var family = new_family()
  slot = Slot { child: ChildId(1), day: :monday, part: :morning }
  family.request(slot, :pickup, AdultId(10))
  family.request(slot, :drop_off, AdultId(11))
  expect JobKind.all.map(kind => family.requested(slot, kind))
    == [some(AdultId(11)), some(AdultId(10))]
  family.request(slot, :drop_off, none)
  expect JobKind.all.map(kind => family.requested(slot, kind)) == [none, some(AdultId(10))]
}

type Number = Int where 1 <= it <= 5
type Move = choose(Number, Number?) | remove(Number) | add

test "no order of choices and removals makes a chain, or loses a wish that should stay" (
  moves: List<Move>,
) {
  var family = new_family(), wishes = Map<Int, Int>()
  for _ in 0..4 { _ = family.add_child() }
  for move in moves {
    ids = family.children.map(it => Int(it.id))
    match move {
      :choose(id, chosen) => {
        family.choose_companion(ChildId(id), chosen.map(it => ChildId(it)))
        if chosen is some(other) {
          makes_a_chain = other == id or wishes.has(other) or wishes.values().has(id)
          if ids.has(id) and ids.has(other) and not makes_a_chain { wishes[id] = other }
        } else {
          _ = wishes.swap_remove(id)
        }
      }
      :remove(id) => {
        family.remove_child(ChildId(id))
        wishes.retain((chooser, chosen) => chooser != id and chosen != id)
      }
      :add => { _ = family.add_child() }
    }

    for it in family.children {
      expect it.companion.map(id => Int(id)) == wishes.get(Int(it.id))
    }
  }
}

test "wishes read back as they were saved, unless they make a chain or name nobody" {
  family = family_of(
    [
      wishing(child(1, :foxes, []), 3),
      wishing(child(2, :foxes, []), 4),
      child(3, :otters, []),
      child(4, :otters, []),
    ],
    [],
  )

  saved = json.encode(family)
  expect json.try_decode<Family>(saved) == family
  damaged = saved.replace(`"companion":3`, "\"companion\":{each(1, 2, 9)}")
  expect json.try_decode<Family>(damaged) is none
}
