// Bits of English that several modules need.

// Lists the words as a sentence would: "1, 2 and 6".
pub fn list(words: [Text]) -> Text {
  last = words.last() else return ""
  if words.size == 1 { return last }
  "{words[..words.size - 1].join(", ")} and {last}"
}
