import time { Date }
import ./calendar { Day }
import ./family { Adult, AdultId, Child, ChildId, Family, FreeTime, Part }
import ./groups { Group }
import ./skills { Answer, Answers, Skill }

pub fn date(text: Str) -> Date { Date.parse(text) else panic("not a date") }

// Reads a letter for each skill, from the easiest: y for yes, n for no, u for unsure, or a space.
pub fn answers(letters: Str) -> Answers {
  var given = Answers {}
  for i, letter in letters.bytes {
    given.set(Skill.all[i], match letter {
      'y' => Answer.yes
      'n' => :no
      'u' => :unsure
      else => continue
    })
  }

  given
}

// Makes a child who belongs in this group, and books the parts on the Monday.
pub fn child(id: Int, group: Group, parts: [Part]) -> Child {
  Child {
    id: ChildId(id),
    name: "Child {id}",
    born: date("{2027 - group.band.from}-01-01"),
    answers: answers("y".repeat(group.stage.needs).pad_end(6, fill: 'n')),
    booked: Set.of(parts.map(part => (Day.monday, part))),
  }
}

// Makes an adult who is free all week.
pub fn adult(id: Int, approved_for: [Int]) -> Adult {
  Adult {
    id: AdultId(id),
    name: "Adult {id}",
    phone: "555 01{id}",
    approved_for: Set.of(approved_for.map(number => ChildId(number))),
    free: [FreeTime.all_week()],
  }
}

pub fn family_of(children: List<Child>, adults: List<Adult>) -> Family {
  Family { week: date("2027-02-08"), children, adults, next_id: 100 }
}

type Quarter = Int where 0 <= it <= 12

data ChildSketch { group: Group, skips: [Bool; 3] }
data AdultSketch { is_barred: [Bool; 4], late_by: Quarter, early_by: Quarter }

// A family of four children and three adults, for tests to generate. Its plainest values give a
// busy Monday, on which the pickups are likely to compete.
pub data Sketch { children: [ChildSketch; 4], adults: [AdultSketch; 3] }

pub fn Sketch.family(self) -> Family {
  var family = family_of([], [])
  for i, drawn in @children {
    family.children.push(
      child(i + 1, drawn.group, Part.all.filter(part => not drawn.skips[Int(part)]))
    )
  }

  for i, drawn in @adults {
    var added = adult(10 + i, [1, 2, 3, 4].filter(number => not drawn.is_barred[number - 1]))
    added.free[0].from += 15 * drawn.late_by
    added.free[0].to -= 15 * drawn.early_by
    family.adults.push(added)
  }

  family
}
