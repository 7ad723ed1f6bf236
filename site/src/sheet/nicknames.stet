// Judges what a volunteer wrote for a nickname.
part of sheet

// Volunteers often write one of these, a question mark or a dash for a cat that they can't place.
// Taken as a nickname, that would make one cat of them all.
pub const blank_words: List<Text> = [
  "unknown", "unsure", "not sure", "don't know", "can't tell", "unidentified", "no ID", "none",
  "null", "NA",
]

const bare_blank_words = blank_words.map(word => without_punctuation(key_of(word)))

// One volunteer's nicknames so far, by their keys. So "Big Red" and "big red" are one nickname,
// which is spelled as it was first.
type Nicknames { spellings: Map<Text, Text> = Map() }

// It's empty if the volunteer couldn't place the cat.
fn Nicknames.read(edit self, cell: Str) -> Text {
  key = key_of(cell)
  bare = without_punctuation(key)
  if bare.is_empty() or bare_blank_words.has(bare) { return "" }
  @spellings.get_or_insert(key, cell)
}

fn without_punctuation(text: Str) -> Text { unicode.split_where(text, is_punctuation).join("") }

// This takes in spaces, and signs such as minus, but not a picture of a cat.
fn is_punctuation(character: Char) -> Bool {
  category = unicode.category(character)
  category.label.starts_with("P") or category is :space_separator | :math_symbol
}
