// Says when two names that a person typed or pasted are the same.
import unicode

// Names have the same key if they differ only in case, in how an accent was typed, in invisible
// characters, or in the kind and length of their spaces. Spaces at either end don't count.
pub fn name_key(name: Str) -> Text {
  // This runs for every row, and most names have nothing to take out.
  if name.bytes.all(byte => byte is ' '..='~') and not name.contains("  ") {
    return unicode.name_key(name)
  }

  // The invisible characters go first, since one can come between two spaces, or a letter and its
  // accent.
  var seen = ""
  for c in name.chars {
    if c.is_space() {
      if not seen.ends_with(" ") { seen.push(' ') }
    } else if not unicode.is_default_ignorable(c) {
      seen.push_char(c)
    }
  }

  unicode.name_key(seen)
}

// Such a name has an empty key.
pub fn is_blank(name: Str) -> Bool {
  name.chars.all(c => c.is_space() or unicode.is_default_ignorable(c))
}
