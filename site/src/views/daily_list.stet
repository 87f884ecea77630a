// One adult's sheet, with where they have to be on each day.
import icons { Icon }
import ../rules/agenda { Leg, Stop, legs_between, stops_of }
import ../rules/calendar { clock }
import ../rules/family { Adult, Child, Family }
import ../rules/placement { group_of }
import ../rules/plan { Plan }
import ../rules/registration { Registration }
import ./contacts { Contacts, Notes }
import ./people { Bib }
import ./sheet { Sheet }

pub view DailyList(registration: Registration, adult: Adult) {
  family = registration.family

  <Sheet title="{adult.title()}’s daily list" family={family}>
    <div>
      for plan in registration.plans key plan.day {
        <DaySection family={family} plan={plan} adult={adult}/>
      }
    </div>
    <footer>
      for child in family.children if adult.approved_for.has(child.id) {
        <ChildNote family={family} child={child} reader={adult}/>
      }
    </footer>
  </Sheet>
}

// Only those who are approved for this child are named as someone to call.
view ChildNote(family: Family, child: Child, reader: Adult) {
  group = group_of(family, child) else return
  others = family.adults.filter(it => it.id != reader.id and it.approved_for.has(child.id))

  <p>
    <strong>"{child.title()}, {group.label}. "</strong>
    if others.is_empty() {
      "Only you may {if child.drop_off == :not_planned { "collect" } else { "bring or collect" }} them."
    } else {
      "If you’re held up, call "
      <Contacts adults={others} listing={:ending_sentence}/>
    }
    if not child.notes.is_blank() { <strong>" Note: " <Notes text={child.notes}/></strong> }
  </p>
}

view DaySection(family: Family, plan: Plan, adult: Adult) {
  live stops = stops_of(plan, adult.id)
  live legs = legs_between(@stops)

  <section class="day">
    <h4>"{plan.day.label} {family.date_of(plan.day).day}"</h4>
    if @stops.is_empty() {
      <p class="muted">"No drop-offs or pickups"</p>
    } else {
      <ol>
        for position, stop in @stops key position {
          if @legs.first_where(it => it.to == stop) is some(leg) {
            <li class="leg"><Icon name={icons.footprints}/>{leg_wording(leg)}</li>
          }
          <li class="stop">
            <strong>"{clock(stop.time)} "</strong>
            <Bib child={stop.child}/>
            <span>{errand_wording(stop, family)}</span>
          </li>
        }
      </ol>
    }
  </section>
}

fn errand_wording(stop: Stop, family: Family) -> Text {
  (name, place) = (family.child_name(stop.child), stop.place.label)
  match stop.errand {
    :bring => "Bring {name} to the {place}"
    :collect => "Collect {name} at the {place}"
    :collect_for_lunch => "Collect {name} at the {place}, and keep them for lunch"
    :bring_back => "Bring {name} back to the {place}"
  }
}

fn leg_wording(leg: Leg) -> Text {
  slack = if leg.spare == 0 { "no time" } else { "{leg.spare} min" }
  "Leave by {clock(leg.leave_by)}: it’s a walk of {leg.minutes} min, with {slack} to spare"
}
