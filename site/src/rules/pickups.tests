import ./builders { child, family_of }
import ./calendar { clock }
import ./family { ChildId, Part }
import ./groups { Group }
import ./sessions { sessions_on }

pub fn pickups_for(group: Group, parts: [Part]) -> List<Job> {
  pickups_after(sessions_on(family_of([child(1, group, parts)], []), :monday))
}

fn described(parts: [Part]) -> List<Text> {
  pickups_for(:foxes, parts).map(pickup => {
    back = if pickup.back_at is some(time) { ", back at {clock(time)}" } else { "" }
    "{clock(pickup.time)} {pickup.place.label}{back}"
  })
}

test "each way of booking a day leaves its own pickups" {
  expect described([]).is_empty()
  expect described([:morning]) == ["12:00 Larch Chair"]
  expect described([:lunch]) == ["13:30 Clubhouse"]
  expect described([:afternoon]) == ["16:00 Larch Chair"]
  expect described([:morning, :lunch]) == ["13:30 Clubhouse"]
  expect described([:lunch, :afternoon]) == ["16:00 Larch Chair"]
  expect described([:morning, :lunch, :afternoon]) == ["16:00 Larch Chair"]
  expect described([:morning, :afternoon])
    == ["12:00 Larch Chair, back at 13:30", "16:00 Larch Chair"]
}

test "a brother's lunch club doesn't take over from his sister's lesson" {
  family = family_of([child(1, :foxes, [:morning]), child(2, :foxes, [:lunch])], [])
  pickups = pickups_after(sessions_on(family, :monday))
  expect pickups.map(it => (it.slot.child, it.back_at is none))
    == [(ChildId(1), true), (ChildId(2), true)]
  expect sessions_on(family, :tuesday).is_empty()
}
