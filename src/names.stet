// The names of people, roles, departments, categories and rules.
import unicode

// Names are printed in reports, where a line break in one could forge a verdict.
pub type Name = Text where is_name(it), "must be one line of text that isn't blank"

fn is_name(text: Str) -> Bool {
  not text.is_blank() and not text.chars.any(char => char.is_unsafe_to_print())
}

// Returns a name that reads the same as an earlier one, though it may be typed another way.
// Otherwise "Sales" and "sales" would pass for two departments, or "Ann" and "ann" for two people.
pub fn find_repeated(names: [Name]) -> Name? {
  var seen = Set<Text>()
  for name in names {
    if not seen.add(as_read(name)) { return name }
  }

  none
}

// Leaves out what a reader would overlook: invisible characters, the kind and number of spaces,
// capitals, and ligatures or other variant forms of a letter.
fn as_read(name: Str) -> Text {
  var visible = ""
  for char in name.chars {
    if not unicode.is_default_ignorable(char) { visible.push_char(char) }
  }

  unicode.name_key(unicode.words(unicode.nfkc(visible)).join(" "))
}

expect is_name("Zoë O'Neil") and not is_name(" ") and not is_name("ann\nauthorized")
expect find_repeated(["Ann", "Bob"]) is none
expect find_repeated(["Ann", "Bob", "ann "]) == "ann "
