// Everything that a parent enters. The groups, the plans and the lists are all worked out from
// it.
import json { Json }
import time { Date }
import ./calendar { Day, Minute, age_on, day_ends, day_starts, has_turned }
import ./names { is_nameless }
import ./skills { Answers }

// The search for a rota tries sets of jobs, and each further child multiplies their number.
pub const max_children = 8

pub type ChildId = distinct Int
pub type AdultId = distinct Int

pub table Part | label: Str         | euros: Int {
  morning      | "Morning lesson"   | 45
  lunch        | "Lunch club"       | 22
  afternoon    | "Afternoon lesson" | 38
}

// When a child is brought to their first session of each day.
pub table DropOff | label: Str {
  on_time         | "On time"
  early           | "Early"
  not_planned     | "Not planned"
}

pub const early_minutes = 15

pub data Child {
  key id: ChildId,
  name: Text = "",
  born: Date? = none,
  answers: Answers = Answers {},
  booked: Set<(Day, Part)> = Set(),
  notes: Text = "",
  // The default is for forms that were saved before drop-offs were planned.
  drop_off: DropOff = :not_planned,
  // Whom they wish to ski with, whether or not the club can grant it.
  companion: ChildId? = none,
}

pub fn Child.title(self) -> Text {
  if is_nameless(@name) { "Unnamed child" } else { @name.trim() }
}

// It's the age on the week's Monday that counts, so a birthday never moves a child in midweek.
pub fn Child.age(self, week: Date) -> Int? {
  claim (result is none) == (@born is none)
  claim if result is some(years) and @born is some(born) {
    has_turned(years, born, week) and not has_turned(years + 1, born, week)
  }

  age_on(week, try @born)
}

pub fn Child.has_booked(self, day: Day, part: Part) -> Bool { @booked.has((day, part)) }

pub fn Child.book(edit self, day: Day, part: Part, is_wanted: Bool) {
  claim every other: (Day, Part) {
    @booked.has(other) == if other == (day, part) { is_wanted } else { old @booked.has(other) }
  }

  if is_wanted { @booked.add((day, part)) } else { @booked.swap_remove((day, part)) }
}

// Whether there's a gap between the day's two lessons, which an adult has to fill.
pub fn Child.lunches_out(self, day: Day) -> Bool {
  @has_booked(day, :morning) and @has_booked(day, :afternoon) and not @has_booked(day, :lunch)
}

pub fn Child.days_booked(self, part: Part) -> Int { Day.all.count(day => @has_booked(day, part)) }

pub fn Child.euros(self) -> Int { Part.all.sum(part => @days_booked(part) * part.euros) }

// Some hours in which an adult can be at a meeting point. They include `from` but not `to`.
pub data FreeTime { days: Set<Day>, from: Minute, to: Minute } where from <= to

pub fn FreeTime.all_week() -> FreeTime {
  FreeTime { days: Set.of(Day.all), from: day_starts, to: day_ends }
}

pub fn FreeTime.set_day(edit self, day: Day, is_free: Bool) {
  if is_free { @days.add(day) } else { @days.swap_remove(day) }
}

pub data Adult {
  key id: AdultId,
  name: Text = "",
  phone: Text = "",
  approved_for: Set<ChildId> = Set(),
  free: List<FreeTime> = [],
}

pub fn Adult.title(self) -> Text {
  if is_nameless(@name) { "Unnamed adult" } else { @name.trim() }
}

pub fn Adult.approve(edit self, child: ChildId, is_approved: Bool) {
  claim every other: ChildId {
    @approved_for.has(other)
      == if other == child { is_approved } else { old @approved_for.has(other) }
  }

  if is_approved { @approved_for.add(child) } else { @approved_for.swap_remove(child) }
}

pub fn Adult.is_free_at(self, day: Day, minute: Int) -> Bool {
  @free.any(time => time.days.has(day) and time.from <= minute < time.to)
}

// Free times that touch or overlap count as one.
pub fn Adult.is_free(self, day: Day, from: Minute, to: Minute) -> Bool {
  claim result == every minute in from..to { @is_free_at(day, minute) }

  for minute in from..to {
    if not @is_free_at(day, minute) { return false }
  }

  true
}

// Names one session of the week.
pub data Slot { child: ChildId, day: Day, part: Part }

// A session may have a drop-off before it, and a pickup after it.
pub type JobKind = drop_off | pickup

// The parent's own choice of who does a job. Older forms only have choices for pickups.
pub data Request { slot: Slot, kind: JobKind = :pickup, adult: AdultId }

// The adults are in the order in which they're asked, and the newest request comes first.
pub data Family {
  week: Date,
  children: List<Child> = [],
  adults: List<Adult> = [],
  requests: List<Request> = [],
  next_id: Int = 1,
}
  where children.size <= max_children
    and are_distinct_and_below(children.map(child => Int(child.id)), next_id)
    and are_distinct_and_below(adults.map(adult => Int(adult.id)), next_id)
    and has_no_chains(children)

pub Family is Json

// No id is used twice, so an approval can't pass from one child to another.
fn are_distinct_and_below(ids: [Int], limit: Int) -> Bool {
  Set.of(ids).size == ids.size and ids.all(id => id < limit)
}

// Each companion is on the form, and has no wish of their own. So nobody is their own companion.
fn has_no_chains(children: [Child]) -> Bool {
  children.all(child => {
    child.companion is none
      or children.any(other => child.companion == other.id and other.companion is none)
  })
}

pub proof fn one_adult_to_an_id(family: Family, a: Adult, b: Adult) {
  require family.adults.has(a) and family.adults.has(b)
  claim a.id != b.id or a == b
}

pub fn Family.is_empty(self) -> Bool { @children.is_empty() and @adults.is_empty() }

pub fn Family.date_of(self, day: Day) -> Date { @week.plus_days(Int(day)) else @week }

pub fn Family.euros(self) -> Int { @children.sum(child => child.euros()) }

pub fn Family.child(self, id: ChildId) -> read Child? { @children.first_where(it => it.id == id) }

pub fn Family.adult(self, id: AdultId) -> read Adult? { @adults.first_where(it => it.id == id) }

pub fn Family.child_name(self, id: ChildId) -> Text { @child(id)?.title() else "A child" }

pub fn Family.adult_name(self, id: AdultId) -> Text { @adult(id)?.title() else "An adult" }

// Returns the child whom this one has chosen, whether or not the wish is granted.
pub fn Family.companion_of(self, child: Child) -> read Child? { @child(try child.companion) }

pub fn Family.is_chosen(self, id: ChildId) -> Bool { @children.any(it => it.companion == id) }

pub fn Family.can_choose(self, id: ChildId, companion: ChildId) -> Bool {
  id != companion
    and not @is_chosen(id)
    and @children.any(it => it.id == companion and it.companion is none)
}

// With none, the wish ends. Does nothing if the companion can't be chosen, as when another tab has
// just removed them or given them a wish.
pub fn Family.choose_companion(edit self, id: ChildId, companion: ChildId?) {
  spec is_allowed = if companion is some(chosen) {
    chosen != id
      and (every it in old @children { it.companion != id })
      and any it in old @children { it.id == chosen and it.companion is none }
  }

  // Only that child's wish changes, so everyone keeps their answers and their bookings.
  claim self == Family { ..old self, children: @children }
  claim @children.size == old @children.size
  claim every i, was in old @children {
    @children[i] == if was.id == id and is_allowed { Child { ..was, companion } } else { was }
  }

  if companion is some(chosen) and not @can_choose(id, chosen) { return }
  @change_child(id, it => it.companion = companion)
}

// Returns none if the form is full.
pub fn Family.add_child(edit self) -> ChildId? {
  if @children.size == max_children { return none }

  id = ChildId(@next_id)
  @next_id += 1
  @children.push(Child { id, drop_off: :on_time })

  // allow(slow-guard): A family has only a few ids to check.
  id
}

// A new adult may collect nobody until the parent says so.
pub fn Family.add_adult(edit self) -> AdultId {
  id = AdultId(@next_id)
  @next_id += 1
  @adults.push(Adult { id, free: [FreeTime.all_week()] })

  // allow(slow-guard): A family has only a few ids to check.
  id
}

// Does nothing if the child has gone, as when another tab has removed them.
pub fn Family.change_child(edit self, id: ChildId, change: fn(edit Child)) {
  if @children.find_where(it => it.id == id) is some(at) { change(edit @children[at]) }
}

pub fn Family.change_adult(edit self, id: AdultId, change: fn(edit Adult)) {
  if @adults.find_where(it => it.id == id) is some(at) { change(edit @adults[at]) }
}

pub fn Family.remove_child(edit self, id: ChildId) {
  claim every child in @children { child.id != id and child.companion != id }

  for edit child in @children {
    if child.companion == id { child.companion = none }
  }

  @children.retain(child => child.id != id)
  @requests.retain(request => request.slot.child != id)
  for edit adult in @adults { adult.approve(id, false) }
}

pub fn Family.remove_adult(edit self, id: AdultId) {
  @adults.retain(adult => adult.id != id)

  // allow(slow-guard): A family has only a few ids to check.
  @requests.retain(request => request.adult != id)
}

pub fn Family.requested(self, slot: Slot, kind: JobKind) -> AdultId? {
  @requests.first_where(request => request.slot == slot and request.kind == kind)?.adult
}

// With none, the choice goes back to the form.
pub fn Family.request(edit self, slot: Slot, kind: JobKind, adult: AdultId?) {
  claim every other: Slot {
    every other_kind: JobKind {
      @requested(other, other_kind)
        == if other == slot and other_kind == kind {
          adult
        } else {
          old @requested(other, other_kind)
        }
    }
  }

  @requests.retain(request => request.slot != slot or request.kind != kind)
  if adult is some(id) { @requests.insert(0, Request { slot, kind, adult: id }) }
}
