import ./builders { adult, child, every_child, family_of, on_time, without_drop_offs }
import ./family { Adult, AdultId, ChildId, FreeTime, JobKind, Part, Slot }
import ./groups { Group }
import ./resort { walk }
import ./sketches { BusySketch, FullSketch, Sketch }

// Lists each of Monday's pickups as the child's number and the adult's, which is 0 for nobody.
fn collectors(family: Family) -> List<(Int, Int)> {
  plan = plan_day(family, :monday)
  plan.pickups.map(it => (Int(it.slot.child), Int(plan.rota.adult_for(it)?.id else AdultId(0))))
}

fn morning(number: Int) -> Slot {
  Slot { child: ChildId(number), day: :monday, part: :morning }
}

// Both lessons end at 12:00, 11 minutes apart.
fn clashing_pair(adults: List<Adult>) -> Family {
  family_of([child(1, :otters, [:morning]), child(2, :foxes, [:morning])], adults)
}

test "one adult can't make two pickups that clash" {
  expect collectors(clashing_pair([adult(10, [1, 2])])) == [(1, 10), (2, 0)]
  expect collectors(clashing_pair([])) == [(1, 0), (2, 0)]
}

test "the first adult is kept for the child whom nobody else may collect" {
  expect collectors(clashing_pair([adult(10, [1, 2]), adult(11, [1])])) == [(1, 11), (2, 10)]
  expect collectors(clashing_pair([adult(10, [1, 2]), adult(11, [2])])) == [(1, 10), (2, 11)]
}

test "the first adult is asked for all that they can do" {
  children = [
    child(1, :chicks, [:morning]),
    child(2, :otters, [:morning]),
    child(3, :ibexes, [:morning]),
  ]
  family = family_of(children, [adult(11, [1, 2, 3]), adult(10, [1, 2, 3])])
  expect collectors(family) == [(1, 11), (2, 11), (3, 11)]
}

test "a request is honored, and the newer of two that clash wins" {
  var family = clashing_pair([adult(10, [1, 2]), adult(11, [1, 2])])
  family.request(morning(1), :pickup, AdultId(11))
  expect collectors(family) == [(1, 11), (2, 10)]
  family.request(morning(2), :pickup, AdultId(11))
  expect collectors(family) == [(1, 10), (2, 11)]
}

test "a request stands even if it leaves a pickup open, but only on its own day" {
  var family = clashing_pair([adult(10, [1, 2]), adult(11, [1])])
  family.request(Slot { ..morning(1), day: :tuesday }, :pickup, AdultId(10))
  expect collectors(family) == [(1, 11), (2, 10)]
  family.request(morning(1), :pickup, AdultId(10))
  expect collectors(family) == [(1, 10), (2, 0)]
}

test "a request doesn't outlast the adult's approval" {
  var family = clashing_pair([adult(10, [1, 2]), adult(11, [2])])
  family.request(morning(1), :pickup, AdultId(11))
  expect collectors(family) == [(1, 10), (2, 11)]
}

test "one pickup comes before any number of drop-offs, unless the parent chooses otherwise" {
  lunch_out = child(1, :otters, [:morning, :afternoon])
  others = [2, 3, 4].map(id => on_time(child(id, :foxes, [:afternoon])))
  var family = family_of([lunch_out] + others, [adult(10, [1, 2, 3, 4])])
  expect plan_day(family, :monday).open().map(it => it.kind) == List.filled(3, JobKind.drop_off)

  family.request(Slot { ..morning(2), part: :afternoon }, :drop_off, AdultId(10))
  expect plan_day(family, :monday).open().map(it => it.id()) == [(morning(1), JobKind.pickup)]
}

test "eight children in lunch club go to the first adult, but for the one who is barred" {
  children = List.filled_by(8, i => on_time(child(i + 1, :chicks, [:lunch])))
  adults = List.filled_by(5, i => adult(10 + i, every_child.filter(it => it != i + 1)))
  rota = plan_day(family_of(children, adults), :monday).rota
  expect adults.map(it => rota.jobs_of(it.id).size) == [14, 2, 0, 0, 0]
}

// A slow model, which knows nothing of the search or the rota. This is an adult's position in the
// asking order, and a job that they're given.
type Given = (Int, Job)

// Goes through the parent's choices from the newest, and keeps each that's still possible.
fn granted_choices(family: Family, jobs: [Job]) -> List<Given> {
  var granted = List<Given>()
  for request in family.requests {
    job = jobs.first_where(it => it.slot == request.slot and it.kind == request.kind) else continue
    position = family.adults.find_where(it => it.id == request.adult) else continue
    if can_add(family.adults, (position, job), granted) { granted.push((position, job)) }
  }

  granted
}

// Counts the pickups that are open, then the drop-offs, then the jobs of the last adult, and so on
// up to the first. Of two plans, the one with the lower cost is the better.
fn cost(adults: [Adult], jobs: [Job], given: [Given]) -> List<Int> {
  loads = List.filled_by(adults.size, position => given.count(one => one.0 == position))
  open = jobs.filter(job => not given.any(one => one.1 == job))
  [open.count(it => it.kind == :pickup), open.count(it => it.kind == :drop_off)] + loads.reversed()
}

// Tries every adult, and nobody, for each job from `next` on.
fn lowest_cost(adults: [Adult], jobs: [Job], next: Int, given: List<Given>) -> List<Int> {
  job = jobs.get(next) else return cost(adults, jobs, given)
  var lowest = lowest_cost(adults, jobs, next + 1, given)
  if given.any(one => one.1 == job) { return lowest }
  for position in 0..adults.size {
    if can_add(adults, (position, job), given) {
      found = lowest_cost(adults, jobs, next + 1, given + [(position, job)])
      if found < lowest { lowest = found }
    }
  }

  lowest
}

fn can_add(adults: [Adult], one: Given, given: [Given]) -> Bool {
  candidate = adults[one.0]
  can_do(candidate, one.1)
    and not given.any(it => it.0 == one.0 and collide(candidate, one.1, it.1))
}

fn can_do(candidate: Adult, job: Job) -> Bool {
  (from, to) = match job.kind {
    :drop_off => (job.time - 15, job.time)
    :pickup => (job.time, job.back_at else (job.time + 15))
  }

  candidate.approved_for.has(job.slot.child) and not is_ever_busy(candidate, job.slot.day, from, to)
}

fn is_ever_busy(candidate: Adult, day: Day, from: Int, to: Int) -> Bool {
  for minute in from..to by 5 {
    if not candidate.free.any(it => it.days.has(day) and it.from <= minute < it.to) { return true }
  }

  false
}

fn collide(candidate: Adult, a: Job, b: Job) -> Bool {
  if a.place == b.place { return false }
  for first in [some(a.time), a.back_at] {
    for second in [some(b.time), b.back_at] {
      (some(mine), some(other)) = (first, second) else continue
      (from, to) = (min(mine, other), max(mine, other))
      if to - from < walk(a.place, b.place) { return true }
      if to - from <= 45 and is_ever_busy(candidate, a.slot.day, from, to) { return true }
    }
  }

  false
}

fn given_in(plan: Plan, family: Family) -> List<Given> {
  plan.rota.duties.map(duty => {
    (family.adults.find(duty.adult) else panic("the adult is one of the family's"), duty.job)
  })
}

// A whole day has too many plans to try, so each stretch of it is tried alone. That can only make
// the model's task easier, so a plan that matches it in every stretch is the best for the day.
const stretches: List<(Int, Int)> = [(0, 11 * 60), (11 * 60, 15 * 60), (15 * 60, 24 * 60)]

fn compare_with_the_model(family: Family) {
  for day in Day.all {
    plan = plan_day(family, day)
    (given, granted) = (given_in(plan, family), granted_choices(family, plan.jobs()))
    expect granted.all(one => given.has(one))
    for (from, to) in stretches {
      jobs = plan.jobs().filter(job => from <= job.time < to)
      expect cost(family.adults, jobs, given.filter(one => jobs.has(one.1)))
        == lowest_cost(family.adults, jobs, 0, granted.filter(one => jobs.has(one.1)))
    }
  }
}

test "around the parent's choices, no plan covers more, or asks less of the later adults" (
  sketch: Sketch,
) {
  compare_with_the_model(sketch.family())
}

test "the plan is still the best when the adults have appointments between pickups" (
  sketch: BusySketch,
) {
  compare_with_the_model(sketch.family())
}

test "on a full form, nobody could take an open job, or one that went to a later adult" (
  sketch: FullSketch,
) {
  family = sketch.family()
  for day in Day.all {
    plan = plan_day(family, day)
    (given, granted) = (given_in(plan, family), granted_choices(family, plan.jobs()))
    expect granted.all(one => given.has(one))
    for job in plan.jobs().filter(it => not granted.any(one => one.1 == it)) {
      given_to = given.first_where(one => one.1 == job)?.0 else family.adults.size
      for earlier in 0..given_to { expect not can_add(family.adults, (earlier, job), given) }
    }
  }
}

test "on a full form, drop-offs whose adults weren't chosen never leave more pickups open" (
  sketch: FullSketch,
) {
  var family = sketch.family()
  family.requests.retain(request => request.kind == :pickup)
  for day in Day.all {
    expect plan_day(family, day).open().count(it => it.kind == :pickup)
      == plan_day(without_drop_offs(family), day).open().size
  }
}

test "eight children in four places take no more adults than they need" {
  groups = [Group.chicks, :otters, :foxes, :ibexes]
  children = List.filled_by(8, i => child(i + 1, groups[i % 4], [:morning, :afternoon]))
  adults = List.filled_by(12, i => adult(10 + i, every_child))
  plan = plan_day(family_of(children, adults), :monday)
  expect plan.open().is_empty() and plan.pickups.size == 16
  expect Set.of(plan.rota.duties.map(duty => duty.adult.id)).size == 2
}
