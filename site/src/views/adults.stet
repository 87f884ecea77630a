// The third step, where a parent names the adults, and says whom each may bring and collect, and
// when.
import avatar { Avatar }
import icons { Icon }
import extra/sortable { Sortable }
import ../form
import ../rules/checklist { fewest_phone_digits, is_short_phone }
import ../rules/family { Adult }
import ./clicks { is_first_click }
import ./free_times { FreeTimes }
import ./people { Bib, color_of }
import ./steps { StepTitle }

fn add_adult() {
  form.change(it => { _ = it.add_adult() })
  if form.family.adults.last() is some(adult) { Window.focus("name-{Int(adult.id)}") }
}

fn remove(adult: Adult) {
  form.change_and_announce("Removed {adult.title()}.", it => it.remove_adult(adult.id))
}

pub view Adults() {
  <div class="step" tabindex="-1">
    <StepTitle title="Who may bring and collect them?">
      "We only hand a child to an adult you’ve approved for that child. Tell us when each is free, and we’ll share out the drop-offs and pickups."
    </StepTitle>
    for adult in form.family.adults { <AdultCard adult={adult}/> }
    <button class="add" on.click={add_adult()}><Icon name={icons.plus}/>"Add an adult"</button>
    if form.family.adults.size > 1 { <AskingOrder/> }
  </div>
}

view AdultCard(adult: Adult) {
  <article class="panel" id="adult-{Int(adult.id)}" aria-label={adult.title()}>
    <header>
      <Avatar name={adult.title()} aria-hidden="true"/>
      <h3>{adult.title()}</h3>
      <button
        class="ghost small end"
        aria-label="Remove {adult.title()}"
        on.click={if is_first_click(event) { remove(adult) }}
      >
        <Icon name={icons.trash_2}/>"Remove"
      </button>
    </header>
    <div class="body">
      <div class="stack">
        <Contact adult={adult}/>
        <Approvals adult={adult}/>
      </div>
      <FreeTimes adult={adult}/>
    </div>
  </article>
}

view Contact(adult: Adult) {
  <div class="contact">
    <label>
      "Name, as on their ID"
      <input
        id="name-{Int(adult.id)}"
        autocomplete="off"
        value={adult.name}
        on.input={form.change_adult(adult.id, it => it.name = copy value, field: "name")}
      />
    </label>
    <label>
      "Mobile phone"
      <input
        type="tel"
        autocomplete="off"
        value={adult.phone}
        on.input={form.change_adult(adult.id, it => it.phone = copy value, field: "phone")}
      />
    </label>
    if is_short_phone(adult.phone) {
      <p class="hint">
        "This phone number is too short: it needs at least {fewest_phone_digits} digits."
      </p>
    }
  </div>
}

view Approvals(adult: Adult) {
  <div role="group" aria-label="Children whom {adult.title()} may bring and collect">
    <h4>"May bring and collect"</h4>
    <div class="row">
      for child in form.family.children {
        <label class="approval kid-{color_of(child.id)}">
          <input
            type="checkbox"
            aria-label="{adult.title()} may bring and collect {child.title()}"
            checked={adult.approved_for.has(child.id)}
            on.change={form.change_adult(adult.id, it => it.approve(child.id, checked))}
          />
          <Bib child={child.id}/>
          {child.title()}
        </label>
      }
    </div>
    if form.family.children.is_empty() {
      <p class="hint">"Add a child first."</p>
    } else if adult.approved_for.is_empty() {
      <p class="hint">"Until you tick a child, {adult.title()} can’t bring or collect anyone."</p>
    }
  </div>
}

view AskingOrder() {
  <section class="panel order">
    <hgroup>
      <h3>"Who should we ask first?"</h3>
      <p>
        "Drag to reorder. Each adult only gets the drop-offs and pickups that those before them can’t make."
      </p>
    </hgroup>
    <Sortable
      items={form.family.adults}
      id={adult => adult.id}
      name={adult => adult.title()}
      label="Order of adults"
      flow={:across}
      on.move={form.change(it => value.apply(edit it.adults, adult => adult.id))}
    >
      view row(adult) { {adult.title()} }
    </Sortable>
  </section>
}
