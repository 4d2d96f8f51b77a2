// Small helpers for writing sentences.

// Such as "a, b and c".
pub fn listing(items: [Text]) -> Text {
  last = items.last() else return ""
  if items.size == 1 { last } else { "{items[..items.size - 1].join(", ")} and {last}" }
}

pub fn capitalized(text: Str) -> Text {
  initial = text.first_chars(1)
  initial.upper_ascii() + text.trim_prefix(initial)
}

expect listing([]) == "" and listing(["a"]) == "a" and listing(["a", "b"]) == "a and b"
expect listing(["a", "b", "c"]) == "a, b and c"
expect capitalized("in veils") == "In veils" and capitalized("") == ""
