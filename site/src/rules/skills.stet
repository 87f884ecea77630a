// The questions that a parent answers about a child's skiing. They form a ladder, on which each
// skill takes all of those before it.

pub table Skill | can: Str                            | detail: Str {
  glide         | "glide down a gentle slope"         | "Upright on skis, with nobody holding on."
  stop          | "stop when asked"                   | "In a snowplow, without falling or being caught."
  turn          | "link left and right turns"         | "Steering around people, all the way down a green run."
  lift          | "ride a drag lift alone"            | "Getting on and off without help."
  parallel      | "ski a blue run with parallel skis" | "With no snowplow in the turns."
  red           | "ski a red run in control"          | "From top to bottom, at a speed that they choose."
}

pub type Answer = yes | no | unsure

pub data Answers { given: [Answer?; 6] = [none; 6] }

pub fn Answers.never_skied() -> Answers { Answers { given: [some(Answer.no); 6] } }

pub fn Answers.to(self, skill: Skill) -> Answer? { @given[Int(skill)] }

pub fn Answers.set(edit self, skill: Skill, answer: Answer) {
  claim every other: Skill {
    @to(other) == if other == skill { some(answer) } else { old @to(other) }
  }

  @given[Int(skill)] = answer
}

pub fn Answers.has(self, skill: Skill) -> Bool { @to(skill) == :yes }

fn Answers.doubts(self, skill: Skill) -> Bool { @to(skill) is some(:no | :unsure) }

pub fn Answers.unanswered(self) -> Int { Skill.all.count(skill => @to(skill) is none) }

// Returns how many skills the child has, counting up from the easiest and stopping at the first
// that didn't get a yes.
pub fn Answers.level(self) -> Int {
  claim 0 <= result <= 6
  claim every skill: Skill {
    if Int(skill) < result { @to(skill) == :yes }
  }

  claim every skill: Skill {
    if Int(skill) == result { @to(skill) != :yes }
  }

  Skill.all.find_where(skill => not @has(skill)) else Skill.all.size
}

// A yes to a harder skill, which can't be squared with the answer about an easier one.
pub data Conflict { easier: Skill, harder: Skill }

// Returns the widest conflict, which is the one that the form asks about first.
pub fn Answers.conflict(self) -> Conflict? {
  claim (result is not none) == any easier: Skill {
    any harder: Skill {
      Int(easier) < Int(harder) and @to(easier) is some(:no | :unsure) and @to(harder) == :yes
    }
  }

  claim if result is some(found) {
    Int(found.easier) < Int(found.harder) and @doubts(found.easier) and @has(found.harder)
  }

  easier = try Skill.all.first_where(skill => @doubts(skill))
  harder = try Skill.all.last_where(skill => @has(skill))
  if Int(easier) < Int(harder) { Conflict { easier, harder } } else { none }
}
