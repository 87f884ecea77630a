// Reads back what's printed for generated families. No claim covers what a view draws, and the
// club and the adults have only the paper to go by.
import test_tabs { css }
import ../rules/builders { adult }
import ../rules/calendar { Day, clock }
import ../rules/family { Child, JobKind, Part, Slot }
import ../rules/groups { Group }
import ../rules/plan { Plan, plan_day }
import ../rules/sketches { Sketch }
import ../rules/wish_model { leaders }
import ./browsing { open_with }

with test_tabs

// Gives every child a session, and adds a spare adult for each of the five meeting points, so that
// the form can always be printed.
fn finished(sketch: Sketch) -> Family {
  var family = sketch.family()
  for edit child in family.children {
    if child.booked.is_empty() { child.book(:friday, :morning, true) }
  }

  for id in 20..25 { family.adults.push(adult(id, [1, 2, 3, 4])) }
  family
}

// What the sheets should say about one child's day: a row of the registration, and some lines of
// the daily lists, each with the name of the adult whose list it's on.
data Printed { row: List<Text>, lines: List<(Text, Text)> }

fn expected(plan: Plan, child: Child, group: Group) -> Printed {
  (times, name, place) = (group.timetable(), child.name, group.place.label)
  [morning, lunch, afternoon] =
    Part.all.map(part => child.has_booked(plan.day, part)) else panic("a day has three parts")

  var row: List<Text> = [plan.day.label, "–", "–", "–", "–"], lines = List<(Text, Text)>()

  // Whoever brings the child, one of the sheets has to give the time and the place.
  if Part.all.first_where(it => child.has_booked(plan.day, it)) is some(first) {
    starts = [times.opens, times.noon, times.resumes][Int(first)]
    time = clock(if child.drop_off == :early { starts - 15 } else { starts })
    due_at = if first == :lunch { "Clubhouse" } else { place }
    if child.drop_off == :not_planned {
      row[1] = "Drop-off not planned. Due at the {due_at} at {time}"
    } else {
      bringer = adult_for(plan, child, first, :drop_off)
      row[1] = if child.drop_off == :early {
        "{time} (early), brought by {bringer}"
      } else {
        "{time}, brought by {bringer}"
      }

      lines.push((bringer, "{time} Bring {name} to the {due_at}"))
    }
  }

  if morning {
    next: Text = if lunch { "lunch club" } else { collector(plan, child, :morning) }
    row[2] = "{clock(times.opens)}–{clock(times.noon)} → {next}"
    collect = "{clock(times.noon)} Collect {name} at the {place}"
    if afternoon and not lunch {
      row[3] = "Out with {next}"
      lines.push((next, "{collect}, and keep them for lunch"))
      lines.push((next, "{clock(times.resumes)} Bring {name} back to the {place}"))
    } else if not lunch {
      lines.push((next, collect))
    }
  }

  if lunch {
    next: Text = if afternoon { "lesson" } else { collector(plan, child, :lunch) }
    row[3] = "{clock(times.noon)}–{clock(times.resumes)} → {next}"
    if not afternoon {
      lines.push((next, "{clock(times.resumes)} Collect {name} at the Clubhouse"))
    }
  }

  if afternoon {
    next = collector(plan, child, :afternoon)
    row[4] = "{clock(times.resumes)}–{clock(times.closes)} → {next}"
    lines.push((next, "{clock(times.closes)} Collect {name} at the {place}"))
  }

  Printed { row, lines }
}

fn collector(plan: Plan, child: Child, part: Part) -> Text { adult_for(plan, child, part, :pickup) }

fn adult_for(plan: Plan, child: Child, part: Part, kind: JobKind) -> Text {
  slot = Slot { child: child.id, day: plan.day, part }
  plan.rota.duties.first_where(it => it.job.id() == (slot, kind))?.adult.name
    else panic("the spare adults can do any job")
}

// Sorts the stops that share a time, since either may come first, and leaves the rest as they are.
fn with_ties_sorted(lines: [Text]) -> List<Text> {
  lines.chunks_by(line => line.first_bytes(5)).flat_map(tied => tied.sorted())
}

test "the registration and the daily lists tell the same story as the bookings" (sketch: Sketch) {
  set_time_limit(120s)

  family = finished(sketch)
  tab = open_with(family, step: :print)
  plans = Day.all.map(day => plan_day(family, day))
  var lines = List.filled(Day.all.size, List<(Text, Text)>())
  for i, child in family.children {
    leader = leaders(sketch.children)[i]
    group = sketch.children[leader].group
    approved = family.adults.filter(it => it.approved_for.has(child.id))
    var section: List<Text> = [
      child.name,
      "{group.mascot} {group.label}, at the {group.place.label}",
      approved.map(it => "{it.name} ({it.phone})").join(", "),
    ]

    if leader != i { section.insert(1, "Skis with Child {leader + 1}") }
    if child.booked.any(it => it.1 == :lunch) { section.extend(["Lunch club", "At the Clubhouse"]) }
    for plan in plans {
      printed = expected(plan, child, group)
      section.extend(printed.row)
      lines[Int(plan.day)].extend(printed.lines)
    }

    parts = "h4, .companion, .end, dd:nth-of-type(3), dl > :nth-of-type(5), tbody th, tbody td"
    expect tab.texts(css(".child:nth-of-type({i + 1}) :is({parts})")) == section
  }

  for it in family.adults {
    var notes = List<Text>()
    for i, leader in leaders(sketch.children) {
      if it.approved_for.has(family.children[i].id) {
        notes.push("Child {i + 1}, {sketch.children[leader].group.label}.")
      }
    }

    expect tab.texts(css("[aria-label='{it.name}’s daily list'] footer strong")) == notes

    var list = List<Text>()
    for day in Day.all {
      list.push("{day.label} {8 + Int(day)}")

      // Times whose hours have as many digits sort as text does.
      own = lines[Int(day)].filter(line => line.0 == it.name).map(line => line.1)
      list.extend(own.sorted().sorted_by(line => line.cut(':').0.size))
    }

    shown = tab.texts(css("[aria-label='{it.name}’s daily list'] :is(h4, .stop)"))
    expect with_ties_sorted(shown) == list
  }
}
