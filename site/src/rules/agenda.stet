// One adult's day, as a list of the stops that they make.
import ./calendar { Minute }
import ./family { AdultId, ChildId }
import ./plan { Plan }
import ./resort { Place, walk }
import ./sessions { Pickup }

pub type Errand = collect | collect_for_lunch | bring_back

pub data Stop { time: Minute, place: Place, child: ChildId, errand: Errand, is_midday: Bool }

// The walk to a stop from the one before it.
pub data Leg { from: Place, minutes: Int, leave_by: Int, spare: Int }

fn stops_for(pickup: Pickup) -> List<Stop> {
  stop = Stop {
    time: pickup.time,
    place: pickup.place,
    child: pickup.slot.child,
    errand: :collect,
    is_midday: pickup.is_midday(),
  }

  back = pickup.back_at else return [stop]
  [Stop { ..stop, errand: :collect_for_lunch }, Stop { ..stop, time: back, errand: :bring_back }]
}

pub fn stops_of(plan: Plan, adult: AdultId) -> List<Stop> {
  claim every i in 1..result.size { result[i - 1].time <= result[i].time }

  plan.rota.pickups_of(adult).flat_map(stops_for).sorted_by(stop => stop.time)
}

// After a longer gap than this, there's no telling where the adult will be coming from.
const longest_errand_gap = 45

// Returns none if the adult is there already, or doesn't come straight from the last stop.
pub fn leg_to(stops: [Stop], position: Int) -> Leg? {
  (previous, stop) = (try stops.get(position - 1), try stops.get(position))
  gap = stop.time - previous.time
  if previous.place == stop.place or gap > longest_errand_gap { return none }

  minutes = walk(previous.place, stop.place)
  Leg { from: previous.place, minutes, leave_by: stop.time - minutes, spare: gap - minutes }
}
