// A model of the wishes, which shares no code with the rules that it checks.
import ./groups { Group }
import ./sketches { ChildSketch }

// Returns the position of the child whose group each one is in.
pub fn leaders(children: [ChildSketch]) -> List<Int> {
  var wishes = Map<Int, Int>()
  for i, it in children {
    chosen = (it.companion else continue) % children.size
    if chosen != i and not wishes.has(chosen) and not wishes.values().has(i) { wishes[i] = chosen }
  }

  List.filled_by(children.size, i => {
    chosen = wishes.get(i) else i
    is_open_to =
      within_reach.any(it => it.0 == children[i].group and it.1.has(children[chosen].group))
    if is_open_to { chosen } else { i }
  })
}

// Each group that a child's answers can give, and those that they may then ask for.
const within_reach: List<(Group, List<Group>)> = [
  (:chicks, [:chicks]),
  (:penguins, [:chicks, :penguins]),
  (:hares, [:chicks, :penguins, :hares]),
  (:squirrels, [:squirrels]),
  (:otters, [:squirrels, :otters]),
  (:foxes, [:squirrels, :otters, :foxes]),
  (:ibexes, [:squirrels, :otters, :foxes, :ibexes]),
  (:bears, [:bears]),
  (:owls, [:bears, :owls]),
  (:wolves, [:bears, :owls, :wolves]),
  (:eagles, [:bears, :owls, :wolves, :eagles]),
]
