// What a scale may be called.
import unicode

pub const longest = 40

pub type Name = Text where flaw_in(it) is none and unicode.trim(it) == it

pub type Refusal = blank | too_long(length: Int) | not_one_line | taken(by: Name)

// Characters are counted as a reader would, so a letter with its accents is one.
fn flaw_in(typed: Str) -> Refusal? {
  length = unicode.grapheme_count(unicode.trim(typed))
  if length == 0 { return :blank }
  if typed.has_controls() or typed.contains("\u{2028}") or typed.contains("\u{2029}") {
    return :not_one_line
  }

  if length > longest { :too_long(length) } else { none }
}

// Names that differ only in case have the same key.
pub fn key_of(name: Str) -> Text { unicode.name_key(name) }

// Trims what was typed, and fails unless that's a name which none of the others has.
pub fn read(typed: Str, others: [Name]) -> Name {
  spec is_free = every other in others { key_of(other) != key_of(unicode.trim(typed)) }
  claim succeeds == (flaw_in(typed) is none and is_free)
  claim if succeeds { result == unicode.trim(typed) }

  if flaw_in(typed) is some(flaw) { fail flaw }
  name = Name(unicode.trim(typed))
  key = key_of(name)
  if others.first_where(other => key_of(other) == key) is some(other) { fail Refusal.taken(other) }
  name
}

// The name that's wanted, followed if that's taken by the lowest free number from 2.
pub fn free(wanted: Name, taken_keys: Set<Text>) -> Name {
  claim not taken_keys.has(key_of(result))
  claim if not taken_keys.has(key_of(wanted)) { result == wanted }

  var name = wanted, number = 1
  while taken_keys.has(key_of(name)) {
    number += 1
    name = numbered(wanted, number)
  }

  name
}

fn numbered(name: Name, number: Int) -> Name {
  ending = " {number}"
  Name("{unicode.trim(unicode.first_graphemes(name, longest - ending.size))}{ending}")
}
