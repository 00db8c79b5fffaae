// Decides which spellings in shops.csv are one category, and which categories overlap.
import unicode
import ./names { key }

pub type Categories {
  spellings: Map<Text, Text>,  // The first spelling of each category, by its key.
  // For each part, where its categories are in `spellings`, in order.
  holders: Map<Text, List<Int>>,
}

pub fn Categories.new() -> Categories { Categories { spellings: Map(), holders: Map() } }

// Returns the category's first spelling.
pub fn Categories.add(edit self, name: Str) -> Text {
  whole = category_key(name)
  if not @spellings.has(whole) {
    for part in parts(whole) { @holders.get_or_insert(part, []).push(@spellings.size) }
  }

  @spellings.get_or_insert(whole, name)
}

// Returns the earliest other category that shares a part with this one.
pub fn Categories.first_overlap(self, name: Str) -> Text? {
  whole = category_key(name)
  own = @spellings.position(whole)
  others = parts(whole).filter_map(part => @holders.get(part)?.first_where(at => at != own))
  @spellings.value_at(try others.min())
}

// In a key, each mark has just one width, and what lies between them is a key too.
fn parts(whole: Str) -> List<Str> {
  unicode.split_where(whole, c => c is '/' | '・' | '&').filter(part => not part.is_empty())
}

// It's composed again because a few voiced letters, such as ヷ, are one character only in katakana.
fn category_key(name: Str) -> Text {
  var letters = ""
  for c in key(name).chars { letters.push_char(to_katakana(c)) }
  unicode.nfc(letters)
}

// Unicode has the two scripts in the same order.
fn to_katakana(c: Char) -> Char {
  if c is not 'ぁ'..='ゖ' | 'ゝ' | 'ゞ' { return c }
  Char.of(u32(Int(c) + Int('ア') - Int('あ'))) else panic("each hiragana has a katakana")
}
