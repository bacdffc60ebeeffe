// Pasted text can have a typeset minus or a no-break space, where a keyboard gives a plain one.

const minus = "\u{2212}"
const no_break_space = "\u{a0}"

pub fn as_typed(text: Str) -> Text {
  // So a printed number reads back, and an exact one keeps its mark.
  claim if text.bytes.is_ascii() { result == text }
  claim every ending: Str {
    if ending.bytes.is_ascii() and text.ends_with(ending) { result.ends_with(ending) }
  } by {
    keeps_ascii_ending(text.bytes, no_break_space.bytes, " ".bytes, ending.bytes)
    keeps_ascii_ending(with_plain_spaces(text).bytes, minus.bytes, "-".bytes, ending.bytes)
  }

  with_plain_spaces(text).replace(minus, "-")
}

pub fn with_plain_spaces(text: Str) -> Text { text.replace(no_break_space, " ") }

proof fn keeps_ascii_ending(text: [u8], from: [u8], to: [u8], ending: [u8]) {
  require from.size > 0, from[from.size - 1] >= 128, every byte in ending { byte < 128 }
  decreases text.size
  claim if text.ends_with(ending) { text.replace(from, to).ends_with(ending) }

  if text.ends_with(ending) and text.find_bytes(from) is some(at) {
    keeps_ascii_ending(text[at + from.size..], from, to, ending)
  }
}
