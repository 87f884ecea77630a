import ./builders { child, family_of }
import ./calendar { clock }
import ./family { DropOff, Part }
import ./groups { Group }
import ./sessions { sessions_on }

pub fn drop_offs_for(group: Group, parts: [Part], drop_off: DropOff) -> List<Job> {
  family = family_of([Child { ..child(1, group, parts), drop_off }], [])
  drop_offs_before(sessions_on(family, :monday), family)
}

fn brought(parts: [Part], drop_off: DropOff) -> List<Text> {
  drop_offs_for(:foxes, parts, drop_off).map(it => "{clock(it.time)} {it.place.label}")
}

test "a child is dropped off once a day, where and when their first session meets" {
  expect brought([], :on_time).is_empty()
  expect brought([:afternoon, :morning], :on_time) == ["9:00 Larch Chair"]
  expect brought([:lunch, :afternoon], :on_time) == ["12:00 Clubhouse"]
  expect brought([:afternoon], :on_time) == ["13:30 Larch Chair"]
  expect brought([:morning], :early) == ["8:45 Larch Chair"]
  expect brought([:lunch], :early) == ["11:45 Clubhouse"]
  expect brought([:morning], :not_planned).is_empty()
}
