// The registration, as it's handed in at the club's desk.
import fields
import locale
import extra/data_table
import ../rules/calendar { Minute, clock, hours }
import ../rules/family { Child, Family, Part, Slot }
import ../rules/jobs { Job }
import ../rules/placement { group_of, skis_with }
import ../rules/plan { Plan }
import ../rules/registration { Registration }
import ../rules/resort { Place }
import ../rules/sessions { Session, first_session, lunch_place }
import ../rules/skills { Skill }
import ./contacts { Contacts, Notes }
import ./people { Bib }
import ./sheet { Sheet }
import ./wording { conflict_remarks, euros }

pub view RegistrationSheet(registration: Registration) {
  <Sheet title="Registration" family={registration.family}>
    for child in registration.family.children {
      <ChildSection registration={registration} child={child}/>
    }
    <footer>
      <p class="sum">
        "Total for the week: " <strong>{euros(registration.family.euros())}</strong>
      </p>
      <p>
        "An arrow shows who takes over when a session ends. The club may hand each child to the adults who are listed for them here, and to nobody else."
      </p>
      if registration.family.children.any(child => child.drop_off == :not_planned) {
        <p>"Where a drop-off is not planned, the family arranges it."</p>
      }
      <div class="signing"><span>"Parent or guardian’s signature"</span><span>"Date"</span></div>
    </footer>
  </Sheet>
}

view ChildSection(registration: Registration, child: Child) {
  family = registration.family
  group = group_of(family, child) else return
  born = child.born else return
  approved = family.adults.filter(adult => adult.approved_for.has(child.id))

  <section class="child">
    <header>
      <Bib child={child.id}/>
      <h4>{child.title()}</h4>
      if skis_with(family, child) is some(companion) {
        <p class="companion">"Skis with {companion.title()}"</p>
      }
      <strong class="end">"{group.mascot} {group.label}, at the {group.place.label}"</strong>
    </header>
    <dl>
      <dt>"Born"</dt><dd>{locale.date(born, :long)}</dd>
      <dt>"Skiing"</dt><dd>{skiing(child, family)}</dd>
      if not child.notes.is_blank() {
        <dt>"Notes"</dt><dd><strong><Notes text={child.notes}/></strong></dd>
      }
      <dt>"May go with"</dt>
      <dd><Contacts adults={approved} listing={:with_commas}/></dd>
      <dt>"Fees"</dt><dd>{euros(child.euros())}</dd>
      if child.days_booked(:lunch) > 0 {
        <dt>"Lunch club"</dt><dd>"At the {lunch_place.label}"</dd>
      }
    </dl>
    <WeekTable child={child} rows={registration.plans.map(plan => day_row(plan, child))}/>
  </section>
}

fn skiing(child: Child, family: Family) -> Text {
  if conflict_remarks(family, child) is some(remarks) { return remarks.on_registration }

  best = Skill.all.get(child.answers.level() - 1) else return "Beginner."
  "Can {best.can}."
}

// What a cell of a child's week says. Its case decides how it's laid out.
type Cell =
  | no_sessions
  | brought(time: Minute, is_early: Bool, adult: Text)
  | unplanned(place: Place, due: Minute)
  | session(start: Minute, end: Minute, taken_over_by: Text)
  | lunch_out(adult: Text)
  | unbooked

data DayRow { day: Text, drop_off: Cell, morning: Cell, lunch: Cell, afternoon: Cell }
DayRow is fields.Fields

fn day_row(plan: Plan, child: Child) -> DayRow {
  DayRow {
    day: plan.day.label,
    drop_off: drop_off_cell(plan, child),
    morning: part_cell(plan, child, :morning),
    lunch: part_cell(plan, child, :lunch),
    afternoon: part_cell(plan, child, :afternoon),
  }
}

fn drop_off_cell(plan: Plan, child: Child) -> Cell {
  first = first_session(child.id, plan.sessions) else return :no_sessions
  job = plan.drop_offs.first_where(it => it.slot.child == child.id)
    else return :unplanned(first.place, first.start)
  :brought(job.time, child.drop_off == :early, adult_name(plan, job))
}

fn part_cell(plan: Plan, child: Child, part: Part) -> Cell {
  slot = Slot { child: child.id, day: plan.day, part }
  if plan.sessions.first_where(it => it.slot == slot) is some(session) {
    return :session(session.start, session.end, taken_over_by(plan, session))
  }

  morning = plan.pickups.first_where(it => it.slot == Slot { ..slot, part: :morning })
  if part == :lunch and morning is some(pickup) and pickup.back_at is not none {
    :lunch_out(adult_name(plan, pickup))
  } else {
    :unbooked
  }
}

fn adult_name(plan: Plan, job: Job) -> Text {
  plan.rota.adult_for(job)?.title() else panic("a registration has no open jobs")
}

fn taken_over_by(plan: Plan, session: Session) -> Text {
  if plan.rota.duties.first_where(it => it.job.ends(session)) is some(duty) {
    return duty.adult.title()
  }

  if session.slot.part == :morning { "lunch club" } else { "lesson" }
}

view WeekTable(child: Child, rows: List<DayRow>) {
  live columns = [
    data_table.column("day", "Day", sortable: false),
    data_table.column("drop_off", "Drop-off", sortable: false),
  ] + Part.all.map(part => data_table.column(part.name, part.label, sortable: false))
  live table = data_table.table(rows, row => row.day, @columns)

  <data_table.Table table={@table} label="{child.title()}’s drop-offs, sessions and handovers">
    view cell(row, field) {
      column = @table.column_for(field) else panic("every cell is in a column")
      match field {
        "drop_off" => <DayCell label={column.label} cell={row.drop_off}/>
        "morning" => <DayCell label={column.label} cell={row.morning}/>
        "lunch" => <DayCell label={column.label} cell={row.lunch}/>
        "afternoon" => <DayCell label={column.label} cell={row.afternoon}/>
        else => "{row.day}"
      }
    }
  </data_table.Table>
}

// On a narrow screen, what isn't booked is left out.
view DayCell(label: Str, cell: Cell) {
  match cell {
    :no_sessions => {
      <span class="wide-only">"–"</span>
      <span class="narrow-only muted">"No sessions"</span>
    }
    :brought(time, is_early, adult) => <Entry label={label}>
      <span>"{clock(time)}{if is_early { " (early)" } else { "" }}, brought by {adult}"</span>
    </Entry>
    :unplanned(place, time) => <Entry label={label}>
      due = "Due at the {place.label} at {clock(time)}"
      <span class="wide-only">"Drop-off not planned. {due}"</span>
      <span class="narrow-only">"Not planned. {due}"</span>
    </Entry>
    :session(start, end, next) => <Entry label={label}>
      <span>"{hours(start, end)} → {next}"</span>
    </Entry>
    :lunch_out(adult) => <Entry label={label}><span>"Out with {adult}"</span></Entry>
    :unbooked => <span class="wide-only">"–"</span>
  }
}

// A narrow screen has no headings, so each entry is a line with its own label.
view Entry(label: Str, children: view()) {
  <div class="entry"><span class="narrow-only muted">"{label} "</span>children()</div>
}
