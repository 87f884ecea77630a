// How a child is shown, wherever they appear.
import ../form
import ../rules/family { ChildId }

// The number in the class that gives a child their color.
pub fn color_of(id: ChildId) -> Int { form.family.children.find_where(it => it.id == id) else 0 }

pub fn initial(name: Str) -> Text {
  for letter in name.chars { return "{letter}" }
  "?"
}

pub fn initials(name: Str) -> Text {
  words = name.words().list()
  if words.size > 1 { initial(name) + initial(words[words.size - 1]) } else { initial(name) }
}

pub view Bib(child: ChildId) {
  <span
    class="bib kid-{color_of(child)}"
    aria-hidden="true"
    data-initial={initial(form.family.child_name(child))}
  ></span>
}
