import ./builders { child, family_of }
import ./calendar { clock }
import ./family { ChildId, DropOff, earliest_free, latest_free }

fn pickups_for(group: Group, parts: [Part]) -> List<Job> {
  pickups_after(sessions_on(family_of([child(1, group, parts)], []), :monday))
}

fn described(parts: [Part]) -> List<Text> {
  pickups_for(:foxes, parts).map(pickup => {
    back = if pickup.back_at is some(time) { ", back at {clock(time)}" } else { "" }
    "{clock(pickup.time)} {pickup.place.label}{back}"
  })
}

test "each way of booking a day leaves its own pickups" {
  expect described([]).is_empty()
  expect described([:morning]) == ["12:00 Larch Chair"]
  expect described([:lunch]) == ["13:30 Clubhouse"]
  expect described([:afternoon]) == ["16:00 Larch Chair"]
  expect described([:morning, :lunch]) == ["13:30 Clubhouse"]
  expect described([:lunch, :afternoon]) == ["16:00 Larch Chair"]
  expect described([:morning, :lunch, :afternoon]) == ["16:00 Larch Chair"]
  expect described([:morning, :afternoon])
    == ["12:00 Larch Chair, back at 13:30", "16:00 Larch Chair"]
}

fn drop_offs_for(group: Group, parts: [Part], drop_off: DropOff) -> List<Job> {
  family = family_of([Child { ..child(1, group, parts), drop_off }], [])
  drop_offs_before(sessions_on(family, :monday), family)
}

fn brought(parts: [Part], drop_off: DropOff) -> List<Text> {
  drop_offs_for(:foxes, parts, drop_off).map(it => "{clock(it.time)} {it.place.label}")
}

test "a child is dropped off once a day, where and when their first session meets" {
  expect brought([], :on_time).is_empty()
  expect brought([:afternoon, :morning], :on_time) == ["9:00 Larch Chair"]
  expect brought([:lunch, :afternoon], :on_time) == ["12:00 Clubhouse"]
  expect brought([:afternoon], :on_time) == ["13:30 Larch Chair"]
  expect brought([:morning], :early) == ["8:45 Larch Chair"]
  expect brought([:lunch], :early) == ["11:45 Clubhouse"]
  expect brought([:morning], :not_planned).is_empty()
}

test "a brother's lunch club doesn't take over from his sister's lesson" {
  family = family_of([child(1, :foxes, [:morning]), child(2, :foxes, [:lunch])], [])
  pickups = pickups_after(sessions_on(family, :monday))
  expect pickups.map(it => (it.slot.child, it.back_at is none))
    == [(ChildId(1), true), (ChildId(2), true)]
  expect sessions_on(family, :tuesday).is_empty()
}

test "a gap that just equals the walk is enough" {
  meadow = pickups_for(:otters, [:morning])[0]
  expect meadow.fits_with(pickups_for(:ibexes, [:morning])[0])
  expect not meadow.fits_with(pickups_for(:foxes, [:morning])[0])
  expect meadow.fits_with(pickups_for(:bears, [:morning])[0])
}

test "a return after lunch can clash with another child's pickup" {
  lunch_out = pickups_for(:otters, [:morning, :afternoon])[0]
  expect not lunch_out.fits_with(pickups_for(:foxes, [:lunch])[0])
}

test "the free times that can be entered reach every job" (
  group: Group,
  parts: List<Part>,
  drop_off: DropOff,
) {
  for job in drop_offs_for(group, parts, drop_off) + pickups_for(group, parts) {
    expect earliest_free <= job.starts_at() < job.done_at() <= latest_free
  }
}
