// How the names of materials and piles are judged. This isn't part of `state.Name`, since names
// that an earlier release saved needn't pass, and still have to load and be sent back in a form.
import calls
import unicode

// Two names are taken for the same if they have the same key.
pub fn key(name: Str) -> Text { unicode.name_key(unicode.words(as_seen(name)).join(" ")) }

// Says why a name can't be read, if it can't.
pub fn fault(name: Str) -> Str? {
  seen = as_seen(name)
  inner = unicode.trim(seen)
  if inner.is_empty() { return "A name has to show something." }
  for c in inner.chars {
    if is_break_or_tab(c) { return "A name can't have a line break or a tab in it." }
  }

  none
}

pub fn check_readable(name: Str) {
  if fault(name) is some(why) { fail calls.invalid(why, field: "name") }
}

// Leaves out the characters that take no room, such as a zero-width space.
fn as_seen(name: Str) -> Text {
  var seen = ""
  for c in name.chars {
    if c.is_space() {
      seen.push_char(c)
    } else if c == blank_braille {
      seen.push(' ')
    } else if not unicode.is_default_ignorable(c) and unicode.category(c) is not :control {
      seen.push_char(c)
    }
  }

  seen
}

// It looks just like a space, though Unicode calls it a symbol.
const blank_braille: Char = '\u{2800}'

// Unicode's other kinds of white space are all line breaks and tabs.
fn is_break_or_tab(c: Char) -> Bool { c.is_space() and unicode.category(c) is not :space_separator }
