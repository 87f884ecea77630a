// The club's groups, and the rule that places a child in one.
import ./calendar { Minute }
import ./resort { Place }
import ./skills { Answers, Skill }

pub const youngest = 3
pub const oldest = 14

pub type Age = Int where youngest <= it <= oldest

pub table Band | from: Int | to: Int {
  minis        | 3         | 5
  juniors      | 6         | 9
  teens        | 10        | 14
}

pub fn Band.has(self, age: Int) -> Bool { @from <= age <= @to }

// `needs` is how many skills of the ladder a child must have.
pub table Stage | label: Str    | needs: Int {
  first         | "First steps" | 0
  green         | "Green runs"  | 2
  blue          | "Blue runs"   | 4
  red           | "Red runs"    | 6
}

// When a meeting point's morning lessons end, and when its afternoon lessons begin and end.
pub data Timetable { opens: Minute, noon: Minute, resumes: Minute, closes: Minute }
  where opens < noon < resumes < closes

pub table Group | label: Str  | mascot: Str | band: Band | stage: Stage | place: Place {
  chicks        | "Chicks"    | "🐥"        | :minis     | :first       | :garden
  penguins      | "Penguins"  | "🐧"        | :minis     | :green       | :garden
  hares         | "Hares"     | "🐰"        | :minis     | :blue        | :meadow
  squirrels     | "Squirrels" | "🐿️"        | :juniors   | :first       | :garden
  otters        | "Otters"    | "🦦"        | :juniors   | :green       | :meadow
  foxes         | "Foxes"     | "🦊"        | :juniors   | :blue        | :larch
  ibexes        | "Ibexes"    | "🐐"        | :juniors   | :red         | :gondola
  bears         | "Bears"     | "🐻"        | :teens     | :first       | :meadow
  owls          | "Owls"      | "🦉"        | :teens     | :green       | :larch
  wolves        | "Wolves"    | "🐺"        | :teens     | :blue        | :gondola
  eagles        | "Eagles"    | "🦅"        | :teens     | :red         | :gondola
}

fn at(hour: Int, minute: Int) -> Int { hour * 60 + minute }

// The times are staggered by meeting point, so that one adult can often reach two of them.
pub fn Group.timetable(self) -> Timetable {
  (opens, noon, resumes, closes) = match @place {
    :garden | :clubhouse => (at(9, 30), at(11, 45), at(13, 15), at(15, 30))
    :meadow => (at(9, 15), at(12, 0), at(13, 30), at(15, 45))
    :larch => (at(9, 0), at(12, 0), at(13, 30), at(16, 0))
    :gondola => (at(9, 0), at(12, 15), at(13, 45), at(16, 0))
  }

  Timetable { opens, noon, resumes, closes }
}

spec fn has_every_skill_for(answers: Answers, group: Group) -> Bool {
  every skill: Skill {
    if Int(skill) < group.stage.needs { answers.to(skill) == :yes }
  }
}

// Returns the hardest group for this age whose skills have all had a yes.
pub fn place_child(age: Age, answers: Answers) -> Group {
  claim result.band.has(age) and has_every_skill_for(answers, result)
  claim every other: Group {
    if other.band.has(age) and has_every_skill_for(answers, other) {
      other.stage.needs <= result.stage.needs
    }
  }

  level = answers.level()
  Group.all.last_where(group => group.band.has(age) and group.stage.needs <= level)
    else panic("every age has a group for beginners")
}

claim every age: Age {
  any group: Group { group.band.has(age) and group.stage.needs == 0 }
}

// A conflict can be settled upward, with a yes to the easier skill, or downward, with a no to the
// harder one. Until then the child is where the downward answer would put them, which is never
// harder than where the upward one would.
pub proof fn conflicts_get_the_easier_group(
  age: Age,
  answers: Answers,
  up: Answers,
  down: Answers,
) {
  claim if answers.conflict() is some(conflict)
      and (every skill: Skill {
        up.to(skill) == if skill == conflict.easier { some(:yes) } else { answers.to(skill) }
      })
      and (every skill: Skill {
        down.to(skill) == if skill == conflict.harder { some(:no) } else { answers.to(skill) }
      }) {
    place_child(age, answers) == place_child(age, down)
      and place_child(age, answers).stage.needs <= place_child(age, up).stage.needs
  }
}

// Whatever else was answered, a child who might not be able to stop stays with the beginners.
pub proof fn nobody_leaves_the_nursery_slope_without_stopping(age: Age, answers: Answers) {
  claim if answers.to(:stop) != :yes { place_child(age, answers).stage == :first }
}
