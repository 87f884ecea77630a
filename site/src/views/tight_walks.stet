// The warnings about one adult's walks that only just fit.
import icons { Icon }
import ../rules/agenda { TightWalk, stops_of, tight_walk_to }
import ../rules/calendar { clock }
import ../rules/family { Adult }
import ../rules/plan { Plan }

pub view TightWalks(plan: Plan, adult: Adult) {
  live stops = stops_of(plan, adult.id)

  for position in 0..@stops.size {
    tight = tight_walk_to(@stops, position) else continue
    <p class="alert warning tight-walk">
      <Icon name={icons.footprints}/>
      <span><strong>{adult.title()}</strong>" {wording(tight)}."</span>
    </p>
  }
}

// Returns the rest of a sentence that begins with the adult's name.
fn wording(tight: TightWalk) -> Text {
  (from, to) = (tight.from, tight.to)
  slack: Text = if tight.spare == 0 {
    "no time"
  } else {
    tight.spare.with_noun("minute", "minutes")
  }

  "has {slack} to spare on the walk from the {from.place.label} at {clock(from.time)} to the {to.place.label} at {clock(to.time)}"
}
