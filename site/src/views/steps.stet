// The form's steps. The one that's open is kept in the address, so that Back and Reload work.
import icons { Icon }
import router
import widgets/tabs
import ../form
import ../rules/checklist { Todo }

pub table Step | label: Str {
  children     | "Children"
  sessions     | "Sessions"
  adults       | "Adults"
  pickups      | "Pickups"
  print        | "Print"
}

pub live current = Step.from_name(router.query("step") else "") else Step.children

pub fn open(step: Step) {
  if step == @current { return }
  router.push("?step={step.name}")
  Window.scroll_to("top")
}

// Returns the step on which a parent would deal with this.
pub fn step_for(todo: Todo) -> Step {
  match todo {
    :child(_, :sessions) => :sessions
    :adult(_, _) => :adults
    :cover(_, _, _) => :pickups
    :add_a_child | :child(_, _) => :children
  }
}

pub view StepTabs() {
  <tabs.Tabs
    id="steps"
    class="steps"
    aria-label="Steps"
    items={Step.all}
    selected={@current}
    on.select={open(value)}
  >
    view label(step) {
      left = form.todos.filter(todo => todo != :add_a_child).count(todo => step_for(todo) == step)
      <span
        class="mark"
        class.waiting={left > 0}
        aria-hidden="true"
        data-number={Int(step) + 1}
      ></span>
      {step.label}
      if left > 0 { <span class="sr-only">" (unfinished)"</span> }
    }
  </tabs.Tabs>
}

pub fn turn_to(step: Step) {
  open(step)
  Window.focus("step-title")
}

pub view StepButtons() {
  <footer>
    if Step.all.get(Int(@current) - 1) is some(previous) {
      <button on.click={turn_to(previous)}><Icon name={icons.arrow_left}/>"Back"</button>
    }
    if Step.all.get(Int(@current) + 1) is some(next) {
      <button class="primary end" on.click={turn_to(next)}>
        "Next: {next.label}" <Icon name={icons.arrow_right}/>
      </button>
    }
  </footer>
}

pub view StepTitle(title: Str, children: view()) {
  <hgroup>
    <h2 id="step-title" tabindex="-1">{title}</h2>
    <p>children()</p>
  </hgroup>
}
