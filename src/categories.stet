// Decides which spellings in shops.csv are one category, and so who competes.
import unicode
import ./sheet { key }

// The first spelling of each category, by its key.
pub type Categories { spellings: Map<Text, Text> }

pub fn Categories.new() -> Categories { Categories { spellings: Map() } }

// Returns the category's first spelling.
pub fn Categories.add(edit self, name: Str) -> Text {
  @spellings.get_or_insert(category_key(name), name)
}

// It's composed again because a few voiced letters, such as ヷ, are one character only in katakana.
fn category_key(name: Str) -> Text {
  var letters = ""
  for c in key(name).chars { letters.push_char(to_katakana(c)) }
  unicode.nfc(letters)
}

// Unicode has the two scripts in the same order.
fn to_katakana(c: Char) -> Char {
  if c is not 'ぁ'..='ゖ' | 'ゝ' | 'ゞ' { return c }
  Char.of(u32(Int(c) + Int('ア') - Int('あ'))) else panic("each hiragana has a katakana")
}
