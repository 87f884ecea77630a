// The children and adults on the map, at one moment of the day.
import ../form
import ../rules/family { ChildId, Family }
import ../rules/plan { Plan }
import ../rules/whereabouts { Spot, adult_spot, child_spot }
import ./people { color_of, initial, initials }
import ./resort_map { Point, on_run, position }

type Figure = adult(name: Text) | child(ChildId, is_alone: Bool)

// Those who are at the same spot stand in a row, with the adults first.
fn crowds(family: Family, plan: Plan, now: F64) -> List<(Spot, List<Figure>)> {
  var placed = List<(Spot, Figure)>()
  for adult in family.adults {
    placed.push((adult_spot(plan, adult.id, now) else continue, :adult(adult.title())))
  }

  for child in family.children {
    (spot, company) = child_spot(plan, child.id, now) else continue
    placed.push((spot, :child(child.id, company is :nobody | :awaited)))
  }

  var found = List<(Spot, List<Figure>)>()
  for (spot, figure) in placed {
    if found.find_where(crowd => crowd.0 == spot) is some(at) {
      found[at].1.push(figure)
    } else {
      found.push((spot, [figure]))
    }
  }

  found
}

fn point_of(spot: Spot) -> Point {
  match spot {
    :at(place) => position(place)
    :on_path(from, to, share, _) => position(from).toward(position(to), share)
    :on_run(place, share) => on_run(place, share)
  }
}

// A large crowd closes up, so that it stays on the map.
fn offset_in_row(place: Int, size: Int) -> F64 {
  (F64(place) - F64(size - 1) / 2.0) * min(34.0, 140.0 / F64(size))
}

pub view Figures(plan: Plan, now: F64) {
  for number, (spot, crowd) in crowds(form.family, plan, now) key number {
    point = point_of(spot)
    <g class="crowd" transform="translate({point.x.to_fixed(1)} {point.y.to_fixed(1)})">
      for place, figure in crowd key place {
        <g transform="translate({offset_in_row(place, crowd.size)} -24)">
          match figure {
            :adult(name) => <AdultFigure name={name}/>
            :child(id, is_alone) => <ChildFigure child={id} is_alone={is_alone}/>
          }
        </g>
      }
    </g>
  }
}

view AdultFigure(name: Str) {
  <g class="figure adult">
    <circle r="17"/>
    <text>{initials(name)}</text>
  </g>
}

view ChildFigure(child: ChildId, is_alone: Bool) {
  <g class="figure kid-{color_of(child)}">
    if is_alone { <circle class="alarm" r="24"/> }
    <rect x="-14" y="-14" width="28" height="28" rx="8"/>
    <text>{initial(form.family.child_name(child))}</text>
  </g>
}

// Says in words what the map shows, as the rest of a sentence that begins with the child's name.
pub fn narration(family: Family, plan: Plan, child: ChildId, now: F64) -> Text {
  (spot, company) = child_spot(plan, child, now) else return "isn’t at the club."
  location = match spot {
    :at(place) => "is at the {place.label}"
    :on_path(_, _, _, bound_for) => "is walking to the {bound_for.label}"
    :on_run(place, _) => "is skiing above the {place.label}"
  }

  match company {
    :instructor => "{location}."
    :lunch_club => "{location} with the lunch club."
    :minder => "{location}, where the club is minding them."
    :adult(id) => "{location} with {family.adult_name(id)}."
    :nobody => "{location}, and nobody has come."
    :awaited => "is due at the club, and nobody has brought them."
  }
}
