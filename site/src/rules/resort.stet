// The resort's meeting points, and the walks between them.

pub table Place | label: Str {
  garden        | "Snow Garden"
  clubhouse     | "Clubhouse"
  meadow        | "Meadow Lift"
  gondola       | "Gondola"
  larch         | "Larch Chair"
}

// The minutes that it takes to walk from one place to another, in ski boots and with a child.
pub table walk(from: Place, to: Place) -> Int {
  :garden    | :clubhouse => 4
  :garden    | :meadow    => 7
  :garden    | :gondola   => 14
  :garden    | :larch     => 18
  :clubhouse | :garden    => 4
  :clubhouse | :meadow    => 5
  :clubhouse | :gondola   => 10
  :clubhouse | :larch     => 16
  :meadow    | :garden    => 7
  :meadow    | :clubhouse => 5
  :meadow    | :gondola   => 15
  :meadow    | :larch     => 11
  :gondola   | :garden    => 14
  :gondola   | :clubhouse => 10
  :gondola   | :meadow    => 15
  :gondola   | :larch     => 9
  :larch     | :garden    => 18
  :larch     | :clubhouse => 16
  :larch     | :meadow    => 11
  :larch     | :gondola   => 9
  _          | _          => 0
}

pub proof fn walks_make_sense(a: Place, b: Place, c: Place) {
  claim walk(a, b) == walk(b, a)
  claim if a == b { walk(a, b) == 0 } else { walk(a, b) > 0 }

  // No detour is quicker than the walk that's listed.
  claim walk(a, c) <= walk(a, b) + walk(b, c)
}

pub const footpaths: List<(Place, Place)> = [
  (:garden, :clubhouse),
  (:garden, :meadow),
  (:clubhouse, :meadow),
  (:clubhouse, :gondola),
  (:meadow, :larch),
  (:gondola, :larch),
]

fn are_joined(a: Place, b: Place) -> Bool { footpaths.has((a, b)) or footpaths.has((b, a)) }

// Returns the places on the quickest way along the footpaths, including both ends.
pub fn route(from: Place, to: Place) -> List<Place> {
  if from == to { return [to] }

  next = Place.all.first_where(place => {
    are_joined(from, place) and walk(from, place) + walk(place, to) == walk(from, to)
  })

  [from] + route(next else panic("the walks don't match the footpaths"), to)
}

expect route(:garden, :larch) == [Place.garden, :meadow, :larch]

test "every walk is the sum of the footpaths on its route" (from: Place, to: Place) {
  places = route(from, to)
  var minutes = 0
  for i in 1..places.size { minutes += walk(places[i - 1], places[i]) }
  expect minutes == walk(from, to)
}
