// Phone numbers on the sheets. Left to itself, a browser draws a number's groups from right to left
// if its digits are Arabic, or if it follows Hebrew or Arabic letters.
import unicode
import ../rules/checklist { fewest_phone_digits }
import ../rules/family { Adult }

// The ways to punctuate a list of adults.
pub table Listing | after_each: Str | between: Str | after_last: Str {
  with_commas     | ","             | " "          | ""
  ending_sentence | ""              | " or "       | "."
}

pub view Contacts(adults: [Adult], listing: Listing) {
  for position, adult in adults {
    is_last = position == adults.size - 1
    if position > 0 { "{listing.between}" }
    <NameAndPhone
      adult={adult}
      punctuation={if is_last { listing.after_last } else { listing.after_each }}
    />
  }
}

// The punctuation goes with the number, so that it can't begin a line.
view NameAndPhone(adult: Adult, punctuation: Str) {
  <span class="contact">
    <bdi>{adult.title()}</bdi>
    " "
    <span>"(" <AsDialed text={adult.phone.trim()} fewest_digits={1}/> "){punctuation}"</span>
  </span>
}

// A note may give a doctor's number. Shorter numbers, such as a dose, follow the words around them.
pub view Notes(text: Str) {
  <bdi><AsDialed text={text} fewest_digits={fewest_phone_digits}/></bdi>
}

view AsDialed(text: Str, fewest_digits: Int) {
  for position, (words, number) in words_and_numbers(text) key position {
    {words}
    if number.chars.list().count(unicode.is_digit) >= fewest_digits {
      <bdo dir="ltr">{number}</bdo>
    } else {
      {number}
    }
  }
}

// A number has whatever is typed between its digits, up to the next letter.
fn words_and_numbers(text: Str) -> List<(Text, Text)> {
  plain = unicode.split_where(text, sets_direction).join("")
  var pairs = List<(Text, Text)>(), rest = plain[..]
  while not rest.is_empty() {
    (words, after) = unicode.split_prefix_where(rest, it => not unicode.is_digit(it))
    (before, opening) = unicode.split_suffix_where(words, it => it is '+' | '(')
    unlettered = unicode.split_prefix_where(after, it => not unicode.is_letter(it)).0
    digits = unicode.split_suffix_where(unlettered, it => not unicode.is_digit(it)).0
    pairs.push((before, opening + digits))
    rest = after[digits.size..]
  }

  pairs
}

// These come unseen with pasted text, and would overrule a number's direction.
fn sets_direction(mark: Char) -> Bool { mark is '\u{202a}'..='\u{202e}' | '\u{2066}'..='\u{2069}' }

expect words_and_numbers("Dr Ito, (+81) 3-1234, ext. 5.")
  == [("Dr Ito, ", "(+81) 3-1234"), (", ext. ", "5"), (".", "")]

test "nothing that prints is lost or moved" (text: Text) {
  joined = words_and_numbers(text).map(((words, number)) => words + number).join("")
  expect joined.chars.list().filter(it => not unicode.is_default_ignorable(it))
    == text.chars.list().filter(it => not unicode.is_default_ignorable(it))
}
