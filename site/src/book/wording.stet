// Small pieces of English that the book's sentences share.

pub fn listed(words: [Text]) -> Text {
  claim every word in words { result.contains(word) }

  last = words.last() else return ""
  if words.size == 1 { last } else { "{words[..words.size - 1].join(", ")} and {last}" }
}

pub fn capitalized(words: Str) -> Text {
  first = words.first_bytes(1)
  first.upper_ascii() + (words.strip_prefix(first) else "")
}

expect listed(["a", "b", "c"]) == "a, b and c"
