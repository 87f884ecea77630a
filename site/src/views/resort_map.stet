// A picture of the village, with its meeting points and the minutes along each footpath.
import ../rules/resort { Place, footpaths, walk }

pub data Point { x: F64, y: F64 }

pub fn Point.toward(self, other: Point, share: F64) -> Point {
  Point { x: @x + (other.x - @x) * share, y: @y + (other.y - @y) * share }
}

pub table position(place: Place) -> Point {
  :garden    => Point { x: 80.0, y: 335.0 }
  :clubhouse => Point { x: 250.0, y: 390.0 }
  :meadow    => Point { x: 230.0, y: 260.0 }
  :gondola   => Point { x: 555.0, y: 375.0 }
  :larch     => Point { x: 445.0, y: 245.0 }
}

// The top of the slope that a meeting point's lessons use.
table summit(place: Place) -> Point {
  :garden or :clubhouse => Point { x: 62.0, y: 215.0 }
  :meadow               => Point { x: 190.0, y: 130.0 }
  :gondola              => Point { x: 575.0, y: 85.0 }
  :larch                => Point { x: 385.0, y: 70.0 }
}

// Returns the point that's `share` of the way down a meeting point's winding run.
pub fn on_run(place: Place, share: F64) -> Point {
  straight = summit(place).toward(position(place), share)
  Point { x: straight.x + 16.0 * (share * 12.566).sin(), y: straight.y }
}

fn run_points(place: Place) -> Text {
  List
    .filled_by(41, i => on_run(place, F64(i) / 40.0))
    .map(point => "{point.x.to_fixed(1)},{point.y.to_fixed(1)}")
    .join(" ")
}

const trees: List<(Int, Int)> = [
  (20, 270), (128, 232), (146, 250), (282, 190), (302, 208), (322, 184), (344, 206), (488, 172),
  (508, 196), (618, 250), (604, 300), (355, 322), (378, 334), (398, 312), (28, 420), (52, 428),
  (470, 428), (262, 152), (112, 182),
]

pub view ResortMap(children: view()) {
  <svg viewBox="0 0 640 440" role="img" aria-label={description()}>
    <Scenery/>
    for place in Place.all if place != :clubhouse {
      <polyline class="run run-{place.name}" points={run_points(place)}/>
    }
    for (from, to) in footpaths key (from, to) { <Footpath from={from} to={to}/> }
    for place in Place.all { <MeetingPoint place={place}/> }
    children()
  </svg>
}

fn description() -> Text {
  walks = footpaths.map(((from, to)) => "{from.label} to {to.label}, {walk(from, to)} minutes")
  "A map of the village's walks: {walks.join("; ")}."
}

view Scenery() {
  <rect class="sky" width="640" height="440"/>
  <path class="far" d="M0 120 70 70l60 42 70-66 80 62 50-34 150 30 60-70 100 60v346H0z"/>
  <path class="ground" d="M0 200l60-22 50-18 78-66 92 44L385 30l95 88 96-70 64 62v330H0z"/>
  <path
    class="shade"
    d="M385 30l95 88-30 4-22-34-16 8zM576 48l64 62v40l-34-44-14 4zM188 94l92 44-34 8-22-20-14 2z"
  />
  for (x, y) in trees key (x, y) {
    <path class="tree" transform="translate({x} {y})" d="M0-24l7 12H4l6 11H2v4h-4v-4h-8l6-11h-3z"/>
  }
}

view Footpath(from: Place, to: Place) {
  (a, b) = (position(from), position(to))
  middle = a.toward(b, 0.5)

  <line class="footpath" x1={a.x} y1={a.y} x2={b.x} y2={b.y}/>
  <g class="minutes" transform="translate({middle.x} {middle.y})">
    <rect x="-25" y="-11" width="50" height="22" rx="11"/>
    <text y="4.5">"{walk(from, to)} min"</text>
  </g>
}

view MeetingPoint(place: Place) {
  point = position(place)

  <g class="place place-{place.name}" transform="translate({point.x} {point.y})">
    <circle r="9"/>
    <text y="28">{place.label}</text>
  </g>
}
