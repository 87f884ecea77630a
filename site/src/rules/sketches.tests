// The families that tests generate. A test takes a sketch as a parameter, and asks for its family.
import ./builders { adult, child, family_of }
import ./calendar { Day, day_ends, day_starts }
import ./family { Adult, AdultId, Child, ChildId, DropOff, Family, FreeTime, JobKind, Part, Slot }
import ./groups { Group }

type Quarter = Int where 0 <= it <= 12
type LateQuarter = Int where 0 <= it <= 24

pub data ChildSketch {
  group: Group,
  skips: [[Bool; 3]; 5],
  drop_off: DropOff,
  companion: Position?,
}

// An adult has two spans of free time, one on each side of a break. If the break has no length they
// touch, and if its length is negative they overlap.
data AdultSketch {
  is_barred: [Bool; 8],
  late_by: LateQuarter,
  early_by: Quarter,
  break_at: BreakQuarter,
  break_length: BreakLength,
  days_off: [Day?; 2],
}

type BreakQuarter = Int where 0 <= it <= 36
type BreakLength = Int where -1 <= it <= 2
type Position = Int where 0 <= it <= 7

// The parent's choice of an adult, which they make on every day that it doesn't skip.
data ChoiceSketch { child: Position, part: Part, kind: JobKind, adult: Position, skips: [Bool; 5] }

// A family of four children and three adults, for tests to generate. Its plainest values give a
// busy week, in which the jobs are likely to compete.
pub data Sketch {
  children: [ChildSketch; 4],
  adults: [AdultSketch; 3],
  choices: List<ChoiceSketch>,
}

// The same for a full form, which is too large for a model that tries every plan.
pub data FullSketch {
  children: [ChildSketch; 8],
  adults: [AdultSketch; 5],
  choices: List<ChoiceSketch>,
}

pub fn Sketch.family(self) -> Family { sketched(@children, @adults, @choices) }

pub fn FullSketch.family(self) -> Family { sketched(@children, @adults, @choices) }

fn sketched(children: [ChildSketch], adults: [AdultSketch], choices: [ChoiceSketch]) -> Family {
  var family = family_of(
    List.filled_by(children.size, i => children[i].child(i + 1)),
    List.filled_by(adults.size, i => adults[i].adult(10 + i, children.size)),
  )

  for i, it in children {
    family.choose_companion(ChildId(i + 1), it.companion.map(at => ChildId(1 + at % children.size)))
  }

  for choice in choices {
    child_id = ChildId(1 + choice.child % children.size)
    adult_id = AdultId(10 + choice.adult % adults.size)
    for day in Day.all.filter(it => not choice.skips[Int(it)]) {
      family.request(Slot { child: child_id, day, part: choice.part }, choice.kind, adult_id)
    }
  }

  family
}

fn ChildSketch.child(self, id: Int) -> Child {
  var made = Child { ..child(id, @group, []), drop_off: @drop_off }
  for day in Day.all {
    for part in Part.all { made.book(day, part, not @skips[Int(day)][Int(part)]) }
  }

  made
}

fn AdultSketch.adult(self, id: Int, children: Int) -> Adult {
  (from, to) = (day_starts + 15 * @late_by, day_ends - 15 * @early_by)
  leaves = day_starts + 15 * @break_at
  returns = leaves + 15 * @break_length

  Adult {
    ..adult(id, List.filled_by(children, i => i + 1).filter(it => not @is_barred[it - 1])),
    free: [
      FreeTime { days: all_but(@days_off[0]), from: returns.clamp(from, to), to },
      FreeTime { days: all_but(@days_off[1]), from, to: leaves.clamp(from, to) },
    ],
  }
}

fn all_but(day_off: Day?) -> Set<Day> { Set.of(Day.all.filter(day => day != day_off)) }

// A Sketch's break seldom falls between two stops. Here each adult is free all week, but for up to
// three quarters of an hour a day that begin just as some session ends, and two that are shortly
// before one starts.
pub data BusySketch {
  sketch: Sketch,
  appointments: [[[SessionEnd?; 3]; 5]; 3],
  errands: [[[SessionStart?; 2]; 5]; 3],
}

data SessionStart { group: Group, part: Part, is_sooner: Bool }

fn SessionStart.time(self) -> Int {
  times = @group.timetable()
  [times.opens, times.noon, times.resumes][Int(@part)] - (if @is_sooner { 30 } else { 15 })
}

data SessionEnd { group: Group, part: Part }

fn SessionEnd.time(self) -> Int {
  times = @group.timetable()
  [times.noon, times.resumes, times.closes][Int(@part)]
}

pub fn BusySketch.family(self) -> Family {
  var family = @sketch.family()
  for position, week in @appointments {
    var free = List<FreeTime>()
    for from in day_starts..day_ends by 15 {
      days = Day.all
        .filter(day => not week[Int(day)].any(it => it?.time() == from))
        .filter(day => not @errands[position][Int(day)].any(it => it?.time() == from))
      free.push(FreeTime { days: Set.of(days), from, to: from + 15 })
    }

    family.adults[position].free = free
  }

  family
}
