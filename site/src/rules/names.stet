// The staff go by the names on the sheet, so a name counts for what's printed of it.
import unicode

pub fn is_nameless(name: Str) -> Bool {
  // The checklist's claims rest on this, and nothing is proved about the key.
  claim if name.is_blank() { result }

  name.is_blank() or name_key(name).is_empty()
}

// Whether two people have this name, and so could be mixed up.
pub fn is_shared(name: Str, names: [Text]) -> Bool {
  key = name_key(name)
  not is_nameless(name) and names.count(other => name_key(other) == key) > 1
}

// A browser prints any run of spaces as one, and leaves out marks such as those for text direction.
fn name_key(name: Str) -> Text {
  printed = unicode.split_where(name, unicode.is_default_ignorable).join("")
  unicode.name_key(unicode.words(printed).join(" "))
}
