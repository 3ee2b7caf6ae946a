// The names of people, roles, departments, categories and rules.
import unicode

// Names are printed in reports, where a line break in one could forge a verdict.
pub type Name = Text where is_name(it), "must be one line of text that isn't blank"

fn is_name(text: Str) -> Bool {
  not text.is_blank() and not text.chars.any(char => char.is_unsafe_to_print())
}

// Returns a name that repeats an earlier one, perhaps with other capitals or spaces around it.
// Otherwise "Sales" and "sales" would pass for two departments, or "Ann" and "ann" for two people.
pub fn find_repeated(names: [Name]) -> Name? {
  var seen = Set<Text>()
  for name in names {
    if not seen.add(unicode.name_key(name)) { return name }
  }

  none
}

expect is_name("Zoë O'Neil") and not is_name(" ") and not is_name("ann\nauthorized")
expect find_repeated(["Ann", "Bob"]) is none
expect find_repeated(["Ann", "Bob", "ann "]) == "ann "
