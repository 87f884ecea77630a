// The last step, which has either the sheets to print or the list of what's holding them up.
import icons { Icon }
import ../form
import ../rules/checklist { Todo, fewest_phone_digits }
import ../rules/family { AdultId, Family }
import ../rules/groups { oldest, youngest }
import ../rules/registration { Registration, register }
import ./daily_list { DailyList }
import ./pickups { show_day }
import ./registration_sheet { RegistrationSheet }
import ./steps { StepTitle }
import ./wording { conflict_remarks, counted }

pub view Printing() {
  live registration = register(form.family)

  <div class="step">
    if @registration is some(registration) {
      <StepTitle title="Ready to print">
        "Every planned drop-off has an adult, and every session ends in a handover. Nothing has been sent to the club, so sign the registration and bring it to the Clubhouse."
      </StepTitle>
      <Unsettled/>
      <Sheets registration={registration}/>
    } else {
      <StepTitle title="Not ready to print yet">
        "Each of these takes you to where it can be done."
      </StepTitle>
      <Checklist/>
    }
  </div>
}

view Unsettled() {
  for child in form.family.children {
    remarks = conflict_remarks(form.family, child) else continue
    <p class="alert warning unsettled">{remarks.before_printing}</p>
  }
}

type Selection = everything | registration | list(AdultId)

fn Selection.label(self, family: Family) -> Text {
  match self {
    :everything => "Everything"
    :registration => "Registration"
    :list(id) => family.adult_name(id)
  }
}

view Sheets(registration: Registration) {
  var chosen = Selection.everything
  live adults = registration.family.adults
  live selections = [Selection.everything, :registration] + @adults.map(it => Selection.list(it.id))

  // The chosen adult may since have been removed.
  live shown = if @selections.has(@chosen) { @chosen } else { Selection.everything }

  <div class="actions">
    <div class="segmented" role="group" aria-label="Sheets to print">
      for position, selection in @selections key position {
        <button aria-pressed={selection == @shown} on.click={@chosen = selection}>
          {selection.label(registration.family)}
        </button>
      }
    </div>
    <button class="primary" on.click={Window.print()}>
      <Icon name={icons.printer}/>"Print these sheets"
    </button>
  </div>
  <div class="sheets">
    if @shown is :everything | :registration { <RegistrationSheet registration={registration}/> }
    for adult in @adults if @shown == :everything or @shown == :list(adult.id) {
      <DailyList registration={registration} adult={adult}/>
    }
  </div>
}

view Checklist() {
  <ul class="panel todos">
    for position, todo in form.todos key position {
      <li>
        <button class="plain" on.click={go_to(todo)}>
          <Icon name={icons.circle_dashed}/>
          <span>{wording(todo, form.family)}</span>
          <Icon name={icons.arrow_right}/>
        </button>
      </li>
    }
  </ul>
}

fn go_to(todo: Todo) {
  if todo is :cover(day, _, _) { show_day(day) }
  steps.turn_to(steps.step_for(todo))
  match todo {
    :child(_, :sessions) | :cover(_, _, _) | :add_a_child => {}
    :child(id, _) => Window.focus("name-{Int(id)}")
    :adult(id, _) => Window.focus("name-{Int(id)}")
  }
}

fn wording(todo: Todo, family: Family) -> Text {
  match todo {
    :add_a_child => "Add a child"
    :child(id, gap) => child_wording(gap, family.child_name(id))
    :adult(id, gap) => adult_wording(gap, family.adult_name(id))
    :cover(day, drop_offs, pickups) => "Cover {counted(drop_offs, pickups)} on {day.label}"
  }
}

table child_wording(gap: checklist.ChildGap, name: Str) -> Text {
  :name        | _ => "Give the unnamed child a name"
  :shared_name | _ => "{name} has the same name as another child"
  :birth_date  | _ => "{name} needs a date of birth"
  :club_age    | _ => "{name} isn’t aged {youngest} to {oldest} when the week begins"
  :answers     | _ => "{name} has skill questions left to answer"
  :sessions    | _ => "{name} has no sessions booked"
}

table adult_wording(gap: checklist.AdultGap, name: Str) -> Text {
  :name        | _ => "Give the unnamed adult a name"
  :shared_name | _ => "{name} has the same name as another adult"
  :phone       | _ => "{name} needs a phone number"
  :short_phone | _ => "{name}’s phone number is too short: it needs at least {fewest_phone_digits} digits"
}
