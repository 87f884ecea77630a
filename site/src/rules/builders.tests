// Builds the children, adults and families that tests write out by hand.
import time { Date }
import ./calendar { Day }
import ./family { Adult, AdultId, Child, ChildId, Family, FreeTime, Part }
import ./groups { Group }
import ./skills { Answer, Answers, Skill }

pub fn date(text: Str) -> Date { Date.parse(text) else panic("not a date") }

// Reads a letter for each skill, from the easiest: y for yes, n for no, u for unsure, or a space.
pub fn answers(letters: Str) -> Answers {
  var given = Answers {}
  for i, letter in letters.bytes {
    given.set(Skill.all[i], match letter {
      'y' => Answer.yes
      'n' => :no
      'u' => :unsure
      else => continue
    })
  }

  given
}

// Makes a child who belongs in this group, and books the parts on the Monday. Their drop-offs
// aren't planned.
pub fn child(id: Int, group: Group, parts: [Part]) -> Child {
  Child {
    id: ChildId(id),
    name: "Child {id}",
    born: date("{2027 - group.band.from}-01-01"),
    answers: answers("y".repeat(group.stage.needs).pad_end(6, fill: 'n')),
    booked: Set.of(parts.map(part => (Day.monday, part))),
  }
}

pub fn on_time(given: Child) -> Child { Child { ..given, drop_off: :on_time } }

pub fn early(given: Child) -> Child { Child { ..given, drop_off: :early } }

pub fn wishing(given: Child, companion: Int) -> Child {
  Child { ..given, companion: ChildId(companion) }
}

pub const all_day: List<Part> = [:morning, :lunch, :afternoon]

// The ids that tests give their children.
pub const every_child: List<Int> = [1, 2, 3, 4, 5, 6, 7, 8]

// Makes an adult who is free all week.
pub fn adult(id: Int, approved_for: [Int]) -> Adult {
  Adult {
    id: AdultId(id),
    name: "Adult {id}",
    phone: "555 01{id}",
    approved_for: Set.of(approved_for.map(number => ChildId(number))),
    free: [FreeTime.all_week()],
  }
}

// Makes adults who are free all week and approved for every child, with phones from 555 0101 up.
pub fn adults_named(names: [Str]) -> List<Adult> {
  List.filled_by(names.size, i => {
    Adult { ..adult(10 + i, every_child), name: names[i], phone: "555 010{i + 1}" }
  })
}

pub fn family_of(children: List<Child>, adults: List<Adult>) -> Family {
  Family { week: date("2027-02-08"), children, adults, next_id: 100 }
}

// Makes an adult who is free on Monday for hours such as "11:00–15:45".
fn adult_free(id: Int, name: Str, spans: [Str], approved_for: [Int]) -> Adult {
  free = spans.map(span => {
    (from, some(to)) = span.cut_text("–") else panic("not a span")
    FreeTime { days: Set.of([Day.monday]), from: minute_at(from), to: minute_at(to) }
  })

  Adult { ..adult(id, approved_for), name, free }
}

fn minute_at(time: Str) -> Int {
  [hour, minute] = time.split(':').list().filter_map(it => it.to_int()) else panic("not a time")
  hour * 60 + minute
}

pub fn ana(spans: [Str], approved_for: [Int] = every_child) -> Adult {
  adult_free(10, "Ana", spans, approved_for)
}

pub fn ben(spans: [Str], approved_for: [Int] = every_child) -> Adult {
  adult_free(11, "Ben", spans, approved_for)
}

pub fn mia(group: Group, parts: [Part]) -> Child { Child { ..child(1, group, parts), name: "Mia" } }

pub fn leo(group: Group, parts: [Part]) -> Child { Child { ..child(2, group, parts), name: "Leo" } }

pub fn sam(group: Group, parts: [Part]) -> Child { Child { ..child(3, group, parts), name: "Sam" } }

pub fn theo(group: Group, parts: [Part]) -> Child {
  Child { ..child(4, group, parts), name: "Theo" }
}

// Returns the family as it would have been saved before drop-offs were planned.
pub fn without_drop_offs(take family: Family) -> Family {
  for edit it in family.children { it.drop_off = :not_planned }
  family.requests.retain(request => request.kind == :pickup)
  family
}
