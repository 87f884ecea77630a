// The first step, which has a card for each child.
import icons { Icon }
import ../form
import ../rules/family { Child, max_children }
import ./clicks { is_first_click }
import ./pass { Pass }
import ./people { Bib, color_of }
import ./questions { Questions }
import ./steps { StepTitle }
import ./wishes { SkiWith }

pub fn add_child() {
  form.change(it => { _ = it.add_child() })
  if form.family.children.last() is some(child) { Window.focus("name-{Int(child.id)}") }
}

fn remove(child: Child) {
  form.change_and_announce("Removed {child.title()}.", it => it.remove_child(child.id))
}

pub view Children() {
  <div class="step" tabindex="-1">
    <StepTitle title="Who is skiing?">
      "Tell us what you’ve seen each child do on skis, and we’ll pick their group."
    </StepTitle>
    for child in form.family.children { <ChildCard child={child}/> }
    if form.family.children.size < max_children {
      <button class="add" on.click={add_child()}><Icon name={icons.plus}/>"Add a child"</button>
    } else {
      <p class="muted">"One form holds {max_children} children."</p>
    }
  </div>
}

view ChildCard(child: Child) {
  <article
    class="panel kid-{color_of(child.id)}"
    id="child-{Int(child.id)}"
    aria-label={child.title()}
  >
    <header>
      <Bib child={child.id}/>
      <h3>{child.title()}</h3>
      <button
        class="ghost small end"
        aria-label="Remove {child.title()}"
        on.click={if is_first_click(event) { remove(child) }}
      >
        <Icon name={icons.trash_2}/>"Remove"
      </button>
    </header>
    <div class="body">
      <div class="fields">
        <Details child={child}/>
        <Questions child={child}/>
        if form.family.children.size > 1 { <SkiWith child={child}/> }
      </div>
      <Pass child={child}/>
    </div>
  </article>
}

view Details(child: Child) {
  <div class="details">
    <label>
      "Child’s name"
      <input
        id="name-{Int(child.id)}"
        autocomplete="off"
        value={child.name}
        on.input={form.change_child(child.id, it => it.name = copy value, field: "name")}
      />
    </label>
    <label>
      "Date of birth"
      <input
        type="date"
        value={child.born}
        on.change={form.change_child(child.id, it => it.born = value, field: "born")}
      />
    </label>
    <label>
      "Allergies or notes"
      <input
        placeholder="Optional"
        value={child.notes}
        on.input={form.change_child(child.id, it => it.notes = copy value, field: "notes")}
      />
    </label>
  </div>
}
