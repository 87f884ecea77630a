// Small changes to the form that would cover an open job. Each is tried on a copy of the family
// before it's offered, so none merely moves the problem to another child.
import ./calendar { Day, Minute }
import ./family { AdultId, ChildId, Family, FreeTime, Part, Slot }
import ./jobs { Job }
import ./plan { Plan, plan_day }
import ./rota { busy_hours }

const most_offered = 4

pub type Fix =
  | forget_requests(Day)
  // Books whatever is needed to keep the child at the club until the end of this slot.
  | stay_for(Slot)
  | free_up(AdultId, Day, from: Minute, to: Minute)
  | approve(AdultId, ChildId)
  | cancel(Slot)
  | make_early(ChildId)

// Returns the parts of the day from lunch up to the slot's, which the child hasn't booked yet.
pub fn parts_to_stay_for(family: Family, slot: Slot) -> List<Part> {
  child = family.child(slot.child) else return []
  [Part.lunch, :afternoon].filter(
    part => Int(part) <= Int(slot.part) and not child.has_booked(slot.day, part)
  )
}

pub fn Fix.apply(self, edit family: Family) {
  match self {
    :forget_requests(day) => family.requests.retain(request => request.slot.day != day)
    :stay_for(slot) => for part in parts_to_stay_for(family, slot) {
      family.change_child(slot.child, it => it.book(slot.day, part, true))
    }
    :free_up(adult, day, from, to) => {
      time = FreeTime { days: Set.of([day]), from, to }
      family.change_adult(adult, it => if not it.free.has(time) { it.free.push(time) })
    }
    :approve(adult, child) => family.change_adult(adult, it => it.approve(child, true))
    :cancel(slot) => family.change_child(slot.child, it => it.book(slot.day, slot.part, false))
    :make_early(child) => family.change_child(child, it => it.drop_off = :early)
  }
}

pub fn fixes_for(family: Family, plan: Plan, job: Job) -> List<Fix> {
  already_open = open_all_week(family)
  var found = List<Fix>()
  for fix in candidates(family, plan, job) {
    if found.size == most_offered { break }
    if not found.has(fix) and does_help(fix, family, job, already_open) { found.push(fix) }
  }

  found
}

fn does_help(fix: Fix, family: Family, job: Job, already_open: [Job]) -> Bool {
  var changed = copy family
  fix.apply(edit changed)

  // An approval or an early drop-off is for the whole week, so it can upset any day of it.
  not plan_day(changed, job.slot.day).open().any(open => open.id() == job.id())
    and open_all_week(changed).all(open => already_open.any(it => it.id() == open.id()))
}

fn open_all_week(family: Family) -> List<Job> {
  Day.all.flat_map(day => plan_day(family, day).open())
}

// A clash can be mended from either end, so the other jobs in it get their turn too.
fn candidates(family: Family, plan: Plan, job: Job) -> List<Fix> {
  var ideas: List<Fix> = [:forget_requests(plan.day)]
  ideas.append(ideas_for(family, plan, job))
  for adult in family.adults {
    if plan.rota.obstacle(adult, job) is some(:clash(other)) {
      ideas.append(ideas_for(family, plan, other))
    }
  }

  if job.back_at is not none { ideas.push(:cancel(Slot { ..job.slot, part: :afternoon })) }

  ideas
}

fn ideas_for(family: Family, plan: Plan, job: Job) -> List<Fix> {
  var ideas = List<Fix>()
  if job.kind == :drop_off { ideas.push(:make_early(job.slot.child)) }
  if job.kind == :pickup and job.slot.part == :morning {
    ideas.push(:stay_for(Slot { ..job.slot, part: :lunch }))
  }

  if job.kind == :pickup and job.round() == :midday and job.back_at is none {
    ideas.push(:stay_for(Slot { ..job.slot, part: :afternoon }))
  }

  for adult in family.adults {
    obstacle = plan.rota.obstacle(adult, job) else continue
    busy_on_the_way = busy_hours(adult, job, plan.rota.jobs_of(adult.id))
    match obstacle {
      :not_free => {
        ideas.push(:free_up(adult.id, plan.day, job.starts_at(), job.done_at()))

        // Being free for the job itself may still leave no way to get there.
        if busy_on_the_way is some((from, to)) {
          ideas.push(
            :free_up(adult.id, plan.day, min(from, job.starts_at()), max(to, job.done_at()))
          )
        }
      }
      :not_approved => ideas.push(:approve(adult.id, job.slot.child))
      :clash(_) => if busy_on_the_way is some((from, to)) {
        ideas.push(:free_up(adult.id, plan.day, from, to))
      }
    }
  }

  ideas
}
