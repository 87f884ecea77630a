// The skill questions for one child, and the query that follows when two answers conflict.
import icons { Icon }
import ../form
import ../rules/family { Child }
import ../rules/names { is_nameless }
import ../rules/skills { Answer, Answers, Conflict, Skill }
import ./clicks { is_first_click }

table answer_label(answer: Answer) -> Str {
  :yes    => "Yes"
  :no     => "No"
  :unsure => "Not sure"
}

fn name_or_your_child(child: Child) -> Text {
  if is_nameless(child.name) { "your child" } else { child.title() }
}

pub view Questions(child: Child) {
  live conflict = child.answers.conflict()

  <div class="questions" tabindex="-1">
    <header>
      <h4>"Can {name_or_your_child(child)}…"</h4>
      <button
        class="link"
        on.click={form.change_child(child.id, it => it.answers = Answers.never_skied())}
      >
        "Never skied"
      </button>
    </header>
    for skill in Skill.all {
      <Question
        child={child}
        skill={skill}
        is_queried={@conflict?.easier == skill or @conflict?.harder == skill}
      />
    }
    if @conflict is some(conflict) { <Query child={child} conflict={conflict}/> }
  </div>
}

view Question(child: Child, skill: Skill, is_queried: Bool) {
  <div
    class="question"
    class.queried={is_queried}
    role="radiogroup"
    aria-label="Can {name_or_your_child(child)} {skill.can}?"
  >
    <p>"{skill.can}?" <small>{skill.detail}</small></p>
    <div class="answers">
      for answer in Answer.all {
        <label class="answer-{answer.name}">
          <input
            type="radio"
            id="answer-{Int(child.id)}-{skill.name}-{answer.name}"
            name="skill-{Int(child.id)}-{skill.name}"
            checked={child.answers.to(skill) == answer}
            on.change={form.change_child(child.id, it => it.answers.set(skill, answer))}
          />
          {answer_label(answer)}
        </label>
      }
    </div>
  </div>
}

// Each button changes just the one answer that it names. If another conflict is left, it's next.
view Query(child: Child, conflict: Conflict) {
  live name = name_or_your_child(child)
  live doubt = if child.answers.to(conflict.easier) == :no { "can’t" } else { "might not" }

  fn settle(click: PointerEvent, skill: Skill, answer: Answer) {
    if is_first_click(click) {
      form.change_child(child.id, it => it.answers.set(skill, answer))
    }
  }

  <div class="query" role="alert">
    <h4><Icon name={icons.circle_question_mark}/>"Two answers don’t fit together"</h4>
    <p>
      "You say {@name} can {conflict.harder.can}, but {@doubt} {conflict.easier.can}. "
      "Until that’s settled, we’ll go by the easier answer. Which is right?"
    </p>
    <div class="row">
      <button on.click={settle(event, conflict.easier, :yes)}>"Can {conflict.easier.can}"</button>
      <button on.click={settle(event, conflict.harder, :no)}>
        "Can’t {conflict.harder.can} yet"
      </button>
    </div>
  </div>
}
