import ./builders { adult, answers, child, date, family_of }
import ./plan { plan_day }
import ./registration { register }

// It also checks that the form gets a registration just when nothing is left.
pub fn left_to_do(family: Family) -> List<Todo> {
  found = todos(family, Day.all.map(day => plan_day(family, day)))
  expect (register(family) is none) == not found.is_empty()
  found
}

pub fn ready() -> Family {
  family_of([child(1, :foxes, [:morning, :afternoon])], [adult(10, [1])])
}

test "a finished form is registered, even while its skill answers conflict" {
  var family = ready()
  expect left_to_do(family).is_empty()
  family.children[0].answers = answers("ynyyyy")
  expect left_to_do(family).is_empty()
}

test "an empty form, or a blank child, isn't registered" {
  expect left_to_do(family_of([], [])) == [Todo.add_a_child]

  id = ChildId(1)
  expect left_to_do(family_of([Child { id }], []))
    == [Todo.child(id, :name), :child(id, :birth_date), :child(id, :answers), :child(id, :sessions)]
}

test "a child who is too young holds up the form, though they leave no pickup open" {
  var family = ready()
  family.children[0].born = date("2025-01-01")
  expect left_to_do(family) == [Todo.child(ChildId(1), :club_age)]
}

test "adults need names that tell them apart, and phone numbers" {
  var family = ready()
  family.adults.push(adult(11, []))
  family.adults[1].name = " ADULT 10"
  family.adults[1].phone = "ask me"
  expect left_to_do(family) == [
    Todo.adult(AdultId(10), :shared_name), :adult(AdultId(11), :shared_name),
    :adult(AdultId(11), :phone),
  ]
}

test "an open pickup on Friday holds up the week" {
  var family = ready()
  family.children[0].book(:friday, :morning, true)
  family.adults[0].free[0].days.swap_remove(:friday)
  expect left_to_do(family) == [Todo.cover(:friday, 0, 1)]
}

test "a phone number can be typed in the digits of any keyboard" {
  var family = ready()
  family.adults[0].phone = each("٠٧٧٠٠ ٩٠٠١٠٤", "０７７００ ９００１０４")
  expect left_to_do(family).is_empty()
}
