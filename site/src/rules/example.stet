// A family to try the form with. It comes with one of each thing that the form can find: a conflict
// in Juno's answers, an uncovered lunch on Wednesday, and two pickups that clash on Thursday.
import time { Date }
import ./calendar { Day }
import ./family { Adult, AdultId, Child, ChildId, Family, FreeTime, Part }
import ./skills { Answers, Skill }

const mia = ChildId(1)
const theo = ChildId(2)
const juno = ChildId(3)

const morning: List<Part> = [:morning]
const with_lunch: List<Part> = [:morning, :lunch]
const lunch_out: List<Part> = [:morning, :afternoon]
const all_day: List<Part> = [:morning, :lunch, :afternoon]

pub fn example_family(week: Date) -> Family {
  Family { week, children: children(week), adults: adults(), next_id: 7 }
}

fn children(week: Date) -> List<Child> {
  [
    Child {
      id: mia,
      name: "Mia",
      born: week.plus_months(-(7 * 12 + 5)),
      answers: yes_to([:glide, :stop, :turn]),
      booked: booking([lunch_out, all_day, lunch_out, all_day, all_day]),
      drop_off: :on_time,
    },
    Child {
      id: theo,
      name: "Theo",
      born: week.plus_months(-(4 * 12 + 7)),
      answers: yes_to([:glide, :stop]),
      booked: booking([morning, lunch_out, morning, morning, with_lunch]),
      drop_off: :on_time,
      notes: "Allergic to nuts",
    },
    Child {
      id: juno,
      name: "Juno",
      born: week.plus_months(-(11 * 12 + 4)),
      answers: yes_to([:glide, :stop, :turn, :parallel]),
      booked: booking([all_day, lunch_out, all_day, morning, all_day]),
      drop_off: :on_time,
    },
  ]
}

fn adults() -> List<Adult> {
  [
    Adult {
      id: AdultId(4),
      name: "Ana Keller",
      phone: "07700 900104",
      approved_for: Set.of([mia, theo, juno]),
      free: [free([:monday, :tuesday, :thursday, :friday], 11, 14)],
    },
    Adult {
      id: AdultId(5),
      name: "Tom Keller",
      phone: "07700 900105",
      approved_for: Set.of([mia, theo, juno]),
      free: [free(Day.all, 8, 10), free(Day.all, 15, 17)],
    },
    Adult {
      id: AdultId(6),
      name: "Rosa Marín",
      phone: "07700 900106",
      approved_for: Set.of([theo]),
      free: [free([:monday, :tuesday, :wednesday], 11, 14)],
    },
  ]
}

fn yes_to(skills: [Skill]) -> Answers {
  var answers = Answers.never_skied()
  for skill in skills { answers.set(skill, :yes) }
  answers
}

fn booking(days: [List<Part>]) -> Set<(Day, Part)> {
  Set.of(Day.all.flat_map(day => days[Int(day)].map(part => (day, part))))
}

fn free(days: [Day], from_hour: Int, to_hour: Int) -> FreeTime {
  FreeTime { days: Set.of(days), from: from_hour * 60, to: to_hour * 60 }
}
