// The club's groups, and the rule that places a child in one.
import ./calendar { Minute }
import ./resort { Place }
import ./skills { Answers, Skill }

pub const youngest = 3
pub const oldest = 14

pub type Age = Int where youngest <= it <= oldest

pub table Band | from: Int | to: Int {
  minis        | 3         | 5
  juniors      | 6         | 9
  teens        | 10        | 14
}

pub fn Band.has(self, age: Int) -> Bool { @from <= age <= @to }

// `needs` is how many skills of the ladder a child must have.
pub table Stage | label: Str    | needs: Int {
  first         | "First steps" | 0
  green         | "Green runs"  | 2
  blue          | "Blue runs"   | 4
  red           | "Red runs"    | 6
}

// When a meeting point's morning lessons end, and when its afternoon lessons begin and end.
pub data Timetable { opens: Minute, noon: Minute, resumes: Minute, closes: Minute }
  where opens < noon < resumes < closes

pub table Group | label: Str  | mascot: Str | band: Band | stage: Stage | place: Place {
  chicks        | "Chicks"    | "🐥"        | :minis     | :first       | :garden
  penguins      | "Penguins"  | "🐧"        | :minis     | :green       | :garden
  hares         | "Hares"     | "🐰"        | :minis     | :blue        | :meadow
  squirrels     | "Squirrels" | "🐿️"        | :juniors   | :first       | :garden
  otters        | "Otters"    | "🦦"        | :juniors   | :green       | :meadow
  foxes         | "Foxes"     | "🦊"        | :juniors   | :blue        | :larch
  ibexes        | "Ibexes"    | "🐐"        | :juniors   | :red         | :gondola
  bears         | "Bears"     | "🐻"        | :teens     | :first       | :meadow
  owls          | "Owls"      | "🦉"        | :teens     | :green       | :larch
  wolves        | "Wolves"    | "🐺"        | :teens     | :blue        | :gondola
  eagles        | "Eagles"    | "🦅"        | :teens     | :red         | :gondola
}

fn at(hour: Int, minute: Int) -> Int { hour * 60 + minute }

// The times are staggered by meeting point, so that one adult can often reach two of them.
pub fn Group.timetable(self) -> Timetable {
  (opens, noon, resumes, closes) = match @place {
    :garden | :clubhouse => (at(9, 30), at(11, 45), at(13, 15), at(15, 30))
    :meadow => (at(9, 15), at(12, 0), at(13, 30), at(15, 45))
    :larch => (at(9, 0), at(12, 0), at(13, 30), at(16, 0))
    :gondola => (at(9, 0), at(12, 15), at(13, 45), at(16, 0))
  }

  Timetable { opens, noon, resumes, closes }
}

spec fn has_every_skill_for(answers: Answers, group: Group) -> Bool {
  every skill: Skill {
    if Int(skill) < group.stage.needs { answers.to(skill) == :yes }
  }
}

pub spec fn qualifies_for(group: Group, age: Int, answers: Answers) -> Bool {
  group.band.from <= age <= group.band.to and has_every_skill_for(answers, group)
}

// Whether it's the hardest group for this age whose skills have all had a yes.
pub spec fn is_right_group(group: Group, age: Int, answers: Answers) -> Bool {
  qualifies_for(group, age, answers) and every other: Group {
    if other != group and qualifies_for(other, age, answers) {
      other.stage.needs < group.stage.needs
    }
  }
}

pub fn place_child(age: Age, answers: Answers) -> Group {
  claim is_right_group(result, age, answers)

  level = answers.level()
  Group.all.last_where(group => group.band.has(age) and group.stage.needs <= level)
    else panic("every age has a group for beginners")
}

claim every age: Age {
  any group: Group { group.band.has(age) and group.stage.needs == 0 }
}
