// Which group each child is in, by their age, their answers and any wish that can be granted.
import time { Date }
import ./family { Child, ChildId, Family }
import ./groups { Age, Group, is_right_group, place_child, qualifies_for }
import ./skills { Answer, Skill }

// The group that the child's own age and answers give. It's private, so that everything else has
// to go by `group_of`, which takes their wish into account.
fn own_group(child: Child, week: Date) -> Group? {
  claim (result is not none) == (child.age(week) is some(3..=14))
  claim if result is some(group) and child.age(week) is some(age) {
    is_right_group(group, age, child.answers)
  }

  place_child(try Age.of(try child.age(week)), child.answers)
}

// Why the club can't grant a wish.
pub type Refusal = no_group | companion_has_no_group | other_age | too_hard

// Returns none if the child can join the companion's group.
pub fn refusal(child: Child, companion: Child, week: Date) -> Refusal? {
  own = own_group(child, week) else return :no_group
  wished = own_group(companion, week) else return :companion_has_no_group
  if wished.band != own.band { return :other_age }
  if wished.stage.needs > own.stage.needs { return :too_hard }
  none
}

// Returns the companion, but only while the wish is granted.
pub fn skis_with(family: Family, child: Child) -> read Child? {
  claim if child.companion is none { result is none }

  companion = try family.companion_of(child)
  if refusal(child, companion, family.week) is none { companion } else { none }
}

// Returns none if the child has no date of birth, or is too young or too old for the club.
pub fn group_of(family: Family, child: Child) -> Group? {
  claim (result is not none) == (child.age(family.week) is some(3..=14))

  // A wish never takes a child out of their age, or beyond their answers.
  claim if result is some(group) and child.age(family.week) is some(age) {
    qualifies_for(group, age, child.answers)
  }

  claim if skis_with(family, child) is none
      and result is some(group)
      and child.age(family.week) is some(age) {
    is_right_group(group, age, child.answers)
  }

  // Whatever else was answered or wished, a child who might not be able to stop stays with the
  // beginners.
  claim if result is some(group) and child.answers.to(:stop) != :yes { group.stage == :first }

  // Nor does anyone leave the green runs without turning and riding a lift, or go on red ones
  // without a yes to those. The skills are named here so that a slip in `needs` can't get through.
  claim if result is some(group) and group.stage is :blue | :red {
    child.answers.to(:turn) == :yes and child.answers.to(:lift) == :yes
  }

  claim if result is some(group) and group.stage == :red { child.answers.to(:red) == :yes }

  if skis_with(family, child) is some(companion) { return own_group(companion, family.week) }
  own_group(child, family.week)
}

spec fn differs_only_in(changed: Child, child: Child, skill: Skill, answer: Answer) -> Bool {
  changed.born == child.born and changed.companion == child.companion and every other: Skill {
    changed.answers.to(other) == if other == skill { some(answer) } else { child.answers.to(other) }
  }
}

// A conflict can be settled upward, with a yes to the easier skill, or downward, with a no to the
// harder one. Until then the child is where the downward answer would put them, which is never
// harder than where the upward one would. That goes for every conflict, asked about yet or not.
pub proof fn conflicts_get_the_easier_group(
  family: Family,
  child: Child,
  easier: Skill,
  harder: Skill,
  up: Child,
  down: Child,
) {
  require Int(easier) < Int(harder)
  require child.answers.to(easier) is some(:no | :unsure) and child.answers.to(harder) == :yes
  require differs_only_in(up, child, easier, :yes) and differs_only_in(down, child, harder, :no)
  claim group_of(family, child) == group_of(family, down)
  claim if group_of(family, child) is some(group) {
    group_of(family, up) is some(upper) and group.stage.needs <= upper.stage.needs
  }

  // With a granted wish, it makes no difference which way it's settled.
  claim if skis_with(family, child) is not none { group_of(family, up) == group_of(family, child) }
}

// A wish is granted just when the companion's group is for the child's age, and needs no skill
// that they haven't had a yes to. The two are then in one group.
pub proof fn a_granted_wish_shares_a_group(family: Family, child: Child, companion: Child) {
  require family.children.has(child) and family.children.has(companion)
  require child.companion == companion.id

  claim (skis_with(family, child) is not none)
    == (group_of(family, companion) is some(group)
      and child.age(family.week) is some(age)
      and qualifies_for(group, age, child.answers))

  claim if skis_with(family, child) is some(found) {
    found == companion and group_of(family, child) == group_of(family, companion)
  }
}

spec fn after_choosing(family: Family, id: ChildId, companion: ChildId?) -> Family {
  var changed = family
  changed.choose_companion(id, companion)
  changed
}

// Making or ending a wish never changes another child's group.
pub proof fn a_wish_moves_no_other_child(family: Family, id: ChildId, companion: ChildId?) {
  spec changed = after_choosing(family, id, companion)

  claim every i, was in family.children {
    if was.id != id {
      group_of(changed, changed.children[i]) == group_of(family, was)
    }
  }
}
