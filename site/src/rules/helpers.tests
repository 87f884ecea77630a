import time { Date }
import ./skills { Answer, Answers, Skill }

pub fn date(text: Str) -> Date { Date.parse(text) else panic("not a date") }

// Reads a letter for each skill, from the easiest: y for yes, n for no, u for unsure, or a space.
pub fn answers(letters: Str) -> Answers {
  var given = Answers {}
  for i, letter in letters.bytes {
    given.set(Skill.all[i], match letter {
      'y' => Answer.yes
      'n' => :no
      'u' => :unsure
      else => continue
    })
  }

  given
}
