// Small changes to the form that would cover an open pickup. Each is tried on a copy of the family
// before it's offered, so none merely moves the problem to another child.
import ./calendar { Day }
import ./family { AdultId, ChildId, Family, FreeTime, Part, Slot }
import ./plan { Plan, plan_day }
import ./sessions { Pickup }

const most_offered = 4

pub type Fix =
  | forget_requests(Day)
  // Books whatever is needed to keep the child at the club until the end of this slot.
  | stay_for(Slot)
  | free_up(AdultId, Pickup)
  | approve(AdultId, ChildId)
  | cancel(Slot)

// Returns the parts of the day from lunch up to the slot's, which the child hasn't booked yet.
pub fn parts_to_stay_for(family: Family, slot: Slot) -> List<Part> {
  child = family.child(slot.child) else return []
  [Part.lunch, :afternoon].filter(
    part => Int(part) <= Int(slot.part) and not child.has_booked(slot.day, part)
  )
}

pub fn Fix.apply(self, edit family: Family) {
  match self {
    :forget_requests(day) => family.requests.retain(request => request.slot.day != day)
    :stay_for(slot) => for part in parts_to_stay_for(family, slot) {
      family.change_child(slot.child, it => it.book(slot.day, part, true))
    }
    :free_up(adult, pickup) => {
      time = FreeTime { days: Set.of([pickup.slot.day]), from: pickup.time, to: pickup.done_at() }
      family.change_adult(adult, it => if not it.free.has(time) { it.free.push(time) })
    }
    :approve(adult, child) => family.change_adult(adult, it => it.approve(child, true))
    :cancel(slot) => family.change_child(slot.child, it => it.book(slot.day, slot.part, false))
  }
}

pub fn fixes_for(family: Family, plan: Plan, pickup: Pickup) -> List<Fix> {
  already_open = open_all_week(family)
  var found = List<Fix>()
  for fix in candidates(family, plan, pickup) {
    if found.size == most_offered { break }
    if not found.has(fix) and does_help(fix, family, pickup, already_open) { found.push(fix) }
  }

  found
}

fn does_help(fix: Fix, family: Family, pickup: Pickup, already_open: [Pickup]) -> Bool {
  var changed = copy family
  fix.apply(edit changed)

  // An approval is for the whole week, and can bring back a parent's choice on any day of it.
  not plan_day(changed, pickup.slot.day).open().has(pickup)
    and open_all_week(changed).all(open => already_open.has(open))
}

fn open_all_week(family: Family) -> List<Pickup> {
  Day.all.flat_map(day => plan_day(family, day).open())
}

// A clash can be mended from either end, so the other pickups in it get their turn too.
fn candidates(family: Family, plan: Plan, pickup: Pickup) -> List<Fix> {
  var ideas: List<Fix> = [:forget_requests(plan.day)]
  ideas.append(ideas_for(family, plan, pickup))
  for adult in family.adults {
    if plan.rota.obstacle(adult, pickup) is some(:clash(other)) {
      ideas.append(ideas_for(family, plan, other))
    }
  }

  if pickup.back_at is not none {
    ideas.push(:cancel(Slot { ..pickup.slot, part: :afternoon }))
  }

  ideas
}

fn ideas_for(family: Family, plan: Plan, pickup: Pickup) -> List<Fix> {
  var ideas = List<Fix>()
  if pickup.slot.part == :morning { ideas.push(:stay_for(Slot { ..pickup.slot, part: :lunch })) }
  if pickup.is_midday() and pickup.back_at is none {
    ideas.push(:stay_for(Slot { ..pickup.slot, part: :afternoon }))
  }

  for adult in family.adults {
    match plan.rota.obstacle(adult, pickup) {
      some(:not_free) => ideas.push(:free_up(adult.id, pickup))
      some(:not_approved) => ideas.push(:approve(adult.id, pickup.slot.child))
      some(:clash(_)) | none => {}
    }
  }

  ideas
}
