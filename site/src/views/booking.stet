// The second step, where each child's sessions are ticked for the week, and their drop-offs are
// set.
import icons { Icon }
import locale
import ../form
import ../rules/calendar { Day, hours }
import ../rules/family { Child, DropOff, Part, Slot }
import ../rules/groups { Group }
import ../rules/placement { group_of }
import ../rules/sessions { lunch_place, session_for }
import ./clicks { is_first_click }
import ./people { Bib, color_of }
import ./steps { StepTitle }
import ./wording { euros }

pub view Booking() {
  <div class="step">
    <StepTitle title="Which sessions?">
      "Lunch club is at the {lunch_place.label}, and takes a child straight from one lesson to the next. Without it, an adult collects them at midday."
    </StepTitle>
    for child in form.family.children { <WeekCard child={child}/> }
    if form.family.children.is_empty() {
      <p class="empty">"Add a child first, and their week will be here."</p>
    } else {
      <p class="total">"Total for the week " <strong>{euros(form.family.euros())}</strong></p>
    }
  </div>
}

view WeekCard(child: Child) {
  live group = group_of(form.family, child)

  <article class="panel kid-{color_of(child.id)}" aria-label={child.title()}>
    <header>
      <Bib child={child.id}/>
      <hgroup>
        <h3>{child.title()}</h3>
        <p>
          if @group is some(group) {
            "{group.label}, at the {group.place.label}"
          } else {
            "No group yet"
          }
        </p>
      </hgroup>
      <strong class="price end">{euros(child.euros())}</strong>
    </header>
    <div class="line days" aria-hidden="true">
      <span></span>
      for day in Day.all { <span>"{day.short} {form.family.date_of(day).day}"</span> }
    </div>
    for part in Part.all { <PartRow child={child} group={@group} part={part}/> }
    <LunchNote child={child}/>
    <DropOffSetting child={child}/>
  </article>
}

view PartRow(child: Child, group: Group?, part: Part) {
  live is_all_week = child.days_booked(part) == Day.all.size

  fn book(days: [Day], is_wanted: Bool) {
    booked = part
    form.change_child(child.id, it => {
      for day in days { it.book(day, booked, is_wanted) }
    })
  }

  <div class="line">
    <p>
      {part.label}
      <small>
        if group is some(placed) {
          session = session_for(Slot { child: child.id, day: :monday, part }, placed)
          "{hours(session.start, session.end)} · "
        }
        {euros(part.euros)}
      </small>
    </p>
    for day in Day.all {
      <label class="cell" class.gap={part == :lunch and child.lunches_out(day)}>
        <input
          type="checkbox"
          aria-label="{child.title()}: {day.label} {part.name}"
          checked={child.has_booked(day, part)}
          on.change={book([day], checked)}
        />
        if child.has_booked(day, part) {
          <Icon name={icons.check}/>
        } else if part == :lunch and child.lunches_out(day) {
          <span aria-hidden="true">"With you"</span>
        } else {
          <Icon name={icons.plus}/>
        }
      </label>
    }
    label = if @is_all_week { "Clear" } else { "All week" }
    <button
      class="ghost small"
      aria-label="{label}: {child.title()}, {part.name}"
      on.click={if is_first_click(event) { book(Day.all, not @is_all_week) }}
    >
      {label}
    </button>
  </div>
}

view LunchNote(child: Child) {
  live days = Day.all.filter(day => child.lunches_out(day)).map(day => "{day.label}")

  if not @days.is_empty() {
    <p class="lunch-note">
      <Icon name={icons.sandwich}/>
      "An adult has {child.title()} for lunch on {locale.list(@days)}, and brings them back afterward."
    </p>
  }
}

table drop_off_hint(setting: DropOff) -> Str {
  :on_time     => "An adult brings them as each day’s first session starts."
  :early       => "An adult brings them a quarter of an hour sooner, and we mind them at no charge."
  :not_planned => "Your family arranges it, so we assign nobody."
}

view DropOffSetting(child: Child) {
  <div class="setting" role="radiogroup" aria-label="{child.title()}’s drop-off">
    <p>"Drop-off, all week" <small>{drop_off_hint(child.drop_off)}</small></p>
    <div class="row">
      for setting in DropOff.all {
        <label>
          <input
            type="radio"
            name="drop-off-{Int(child.id)}"
            aria-label="{child.title()}’s drop-off: {setting.label}"
            checked={child.drop_off == setting}
            on.change={form.change_child(child.id, it => it.drop_off = setting)}
          />
          {setting.label}
        </label>
      }
    </div>
  </div>
}
