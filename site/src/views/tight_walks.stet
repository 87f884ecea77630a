// The warnings about one adult's walks that only just fit.
import icons { Icon }
import ../rules/agenda { Leg, stops_of, tight_legs }
import ../rules/calendar { clock }
import ../rules/family { Adult }
import ../rules/plan { Plan }

pub view TightWalks(plan: Plan, adult: Adult) {
  live legs = tight_legs(stops_of(plan, adult.id))

  for leg in @legs key leg.to {
    <p class="alert warning tight-walk">
      <Icon name={icons.footprints}/>
      <span><strong>{adult.title()}</strong>" {wording(leg)}."</span>
    </p>
  }
}

// Returns the rest of a sentence that begins with the adult's name.
fn wording(leg: Leg) -> Text {
  (from, to) = (leg.from, leg.to)
  slack: Text = if leg.spare == 0 { "no time" } else { leg.spare.with_noun("minute", "minutes") }

  "has {slack} to spare on the walk from the {from.place.label} at {clock(from.time)} to the {to.place.label} at {clock(to.time)}"
}
