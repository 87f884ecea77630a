// What a parent still has to do before the registration can be printed.
import unicode
import ./calendar { Day }
import ./family { Adult, AdultId, Child, ChildId, Family }
import ./names { is_nameless, is_shared }
import ./placement { group_of }
import ./plan { Plan }
import ./skills { Skill }

pub const fewest_phone_digits = 6

pub type ChildGap = name | shared_name | birth_date | club_age | answers | sessions
pub type AdultGap = name | shared_name | phone | short_phone

pub type Todo =
  | add_a_child
  | child(ChildId, ChildGap)
  | adult(AdultId, AdultGap)
  | cover(Day, drop_offs: Int, pickups: Int)

spec fn is_child_complete(child: Child, family: Family) -> Bool {
  not is_nameless(child.name)
    and not is_shared(child.name, family.children.map(it => it.name))
    and group_of(family, child) is not none
    and (every skill: Skill { child.answers.to(skill) is not none })
    and not child.booked.is_empty()
}

spec fn is_adult_complete(adult: Adult, family: Family) -> Bool {
  not is_nameless(adult.name)
    and not is_shared(adult.name, family.adults.map(it => it.name))
    and adult.phone.chars.list().count(unicode.is_digit) >= 6
}

pub spec fn is_filled_in(family: Family) -> Bool {
  family.children.size > 0
    and (every child in family.children { is_child_complete(child, family) })
    and every adult in family.adults { is_adult_complete(adult, family) }
}

// Conflicting answers aren't among these, since the child has a safe group in the meantime.
pub fn todos(family: Family, plans: [Plan]) -> List<Todo> {
  claim result.is_empty()
    == (is_filled_in(family) and every plan in plans { plan.open().is_empty() })

  var found = List<Todo>()
  if family.children.is_empty() { found.push(:add_a_child) }
  for child in family.children {
    for gap in child_gaps(child, family) { found.push(:child(child.id, gap)) }
  }

  for adult in family.adults {
    for gap in adult_gaps(adult, family) { found.push(:adult(adult.id, gap)) }
  }

  for plan in plans {
    open = plan.open()
    drop_offs = open.count(job => job.kind == :drop_off)
    if not open.is_empty() {
      found.push(:cover(plan.day, drop_offs, open.size - drop_offs))
    }
  }

  found
}

fn child_gaps(child: Child, family: Family) -> List<ChildGap> {
  claim result.is_empty() == is_child_complete(child, family)

  ChildGap.all.filter(gap => match gap {
    :name => is_nameless(child.name)
    :shared_name => is_shared(child.name, family.children.map(it => it.name))
    :birth_date => child.born is none
    :club_age => child.born is not none and group_of(family, child) is none
    :answers => child.answers.unanswered() > 0
    :sessions => child.booked.is_empty()
  })
}

fn adult_gaps(adult: Adult, family: Family) -> List<AdultGap> {
  claim result.is_empty() == is_adult_complete(adult, family)

  AdultGap.all.filter(gap => match gap {
    :name => is_nameless(adult.name)
    :shared_name => is_shared(adult.name, family.adults.map(it => it.name))
    :phone => not adult.phone.chars.list().any(unicode.is_digit)
    :short_phone => is_short_phone(adult.phone)
  })
}

// One with no digits at all counts as missing instead.
pub fn is_short_phone(phone: Str) -> Bool {
  0 < phone.chars.list().count(unicode.is_digit) < fewest_phone_digits
}
