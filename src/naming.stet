// Says when two names of teas or notes are the same. Both readers go by this.
import unicode

// Returns what a reader would see of the name in a recipe, apart from case and surrounding spaces.
// That's empty for a blank name. The table itself is asked, since it changes some characters.
pub fn key(name: Str) -> Text {
  if is_printable_ascii(name) { return unicode.name_key(name) }

  var seen = ""
  for c in unicode.format_table([[unicode.trim(name)]], []).chars {
    if not unicode.is_default_ignorable(c) { seen.push_char(c) }
  }

  unicode.name_key(seen)
}

// Such a name is shown just as it's written.
pub inline fn is_printable_ascii(text: [u8]) -> Bool { text.skip(0, printable_ascii) == text.size }

const printable_ascii = ascii_set_where(c => c is ' '..='~')
