// Decides which spellings in the sheets are the same name.
import unicode

// Names with the same key are the same name. It ignores case, the width of characters, and whatever
// can't be seen.
pub fn key(name: Str) -> Text {
  var seen = ""
  for c in name.chars {
    if not is_unseen(c) { seen.push_char(c) }
  }

  unicode.words(unicode.name_key(unicode.nfkc(seen))).join("")
}

// Pasted text often brings a zero-width space or the like with it.
pub fn is_unseen(c: Char) -> Bool { c.is_space() or unicode.is_default_ignorable(c) }
