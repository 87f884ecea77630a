// The menu from which a child chooses whom to ski with, and the reason if the club can't grant it.
import widgets/menus
import ../form
import ../rules/family { Child, ChildId, Family }
import ../rules/placement { group_of, refusal }
import ./people { Bib }

fn choose(id: ChildId, companion: ChildId?) {
  form.change(it => it.choose_companion(id, companion))
}

pub view SkiWith(child: Child) {
  live companion = form.family.companion_of(child)

  <div class="wish">
    <label for="companion-{Int(child.id)}">"Ski with"</label>
    <menus.Select id="companion-{Int(child.id)}">
      view label() { {@companion?.title() else "Nobody in particular"} }
      <menus.Option selected={child.companion is none} on.click={choose(child.id, none)}>
        "Nobody in particular"
      </menus.Option>
      for other in form.family.children if other.id != child.id {
        <menus.Option
          selected={child.companion == other.id}
          disabled={not form.family.can_choose(child.id, other.id)}
          on.click={choose(child.id, other.id)}
        >
          <Bib child={other.id}/>
          <span class="option">
            {other.title()}
            if why_not_offered(child, other, form.family) is some(reason) {
              <small>{reason}</small>
            }
          </span>
        </menus.Option>
      }
    </menus.Select>
    <div role="status">
      if why_not_granted(child, form.family) is some(reason) {
        <p class="refusal">"{reason} We’ll keep the wish until it can be granted."</p>
      }
    </div>
  </div>
}

fn why_not_offered(child: Child, other: Child, family: Family) -> Text? {
  if family.companion_of(other) is some(theirs) { return "has chosen {theirs.title()}" }
  if family.is_chosen(child.id) { return "{child.title()} has been chosen, so can’t choose" }
  none
}

fn why_not_granted(child: Child, family: Family) -> Text? {
  companion = try family.companion_of(child)
  (name, theirs) = (child.title(), companion.title())
  match (try refusal(child, companion, family.week), group_of(family, companion)) {
    (:no_group, _) => "{name} has no group yet."
    (:companion_has_no_group, _) | (_, none) => "{theirs} has no group yet."
    (:other_age, some(group)) => "{name} can’t join {theirs} in the {group.label}, who are aged {group.band.from} to {group.band.to} when the week begins."
    (:too_hard, some(group)) => "{name} can’t join {theirs} in the {group.label}, which is a harder group than {name}’s answers allow."
  }
}
