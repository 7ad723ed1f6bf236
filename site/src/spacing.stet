// A page shows any run of spaces as one, so nobody could tell texts apart by them.
import unicode

// Each run of spaces, of any kind, becomes one plain space, and those at the ends go.
pub fn single_spaced(text: Str) -> Text {
  // Unicode doesn't count its zero-width space as a space.
  unicode.words(text.replace("\u{200b}", " ")).join(" ")
}

// Names that differ only in their capitals or their spacing have the same key. Compare what people
// type by this, and not by `unicode.name_key`, which tells "Big  Red" from "Big Red".
pub fn key_of(name: Str) -> Text { unicode.name_key(single_spaced(name)) }
