// The buttons that mend an open drop-off or pickup.
import icons { Icon }
import ../form
import ../rules/calendar { hours }
import ../rules/family { Family }
import ../rules/fixes { Fix, fixes_for, parts_to_stay_for }
import ../rules/jobs { Job }
import ../rules/plan { Plan }
import ./clicks { is_first_click }
import ./steps
import ./wording { euros }

fn wording(fix: Fix, family: Family) -> Text {
  match fix {
    :forget_requests(day) => "Let the form choose all of {day.label}’s adults"
    :stay_for(slot) => {
      cost = euros(parts_to_stay_for(family, slot).sum(part => part.euros))
      name = family.child_name(slot.child)
      if slot.part == :lunch {
        "Book lunch club for {name} (+{cost})"
      } else {
        "Book {name} in for the rest of the day (+{cost})"
      }
    }
    :free_up(adult, _, from, to) => "Mark {family.adult_name(adult)} as free {hours(from, to)}"
    :approve(adult, child) =>
      "Approve {family.adult_name(adult)} to bring and collect {family.child_name(child)}, all week"
    :cancel(slot) => "Cancel {family.child_name(slot.child)}’s {slot.part.name} lesson"
    :make_early(child) => "Make {family.child_name(child)}’s drop-off early, all week"
  }
}

fn accept(fix: Fix) {
  form.change_and_announce("Done: {wording(fix, form.family)}.", it => fix.apply(edit it))
}

pub view Suggestions(plan: Plan, job: Job) {
  live fixes = fixes_for(form.family, plan, job)

  <div class="fixes">
    <h4>
      if @fixes.is_empty() {
        "We found no quick way to cover it"
      } else {
        "Any one of these would cover it"
      }
    </h4>
    for position, fix in @fixes key position {
      <button on.click={if is_first_click(event) { accept(fix) }}>
        {wording(fix, form.family)}<Icon name={icons.arrow_right}/>
      </button>
    }
    <button class="link" on.click={steps.open(:adults)}>"Add or change an adult"</button>
  </div>
}
