// Makes text from a project's files safe to print in an explanation or a refusal.

import json

// Writes text as a JSON string if it could be mistaken for several words, or for several lines.
pub fn word(text: Str) -> Text {
  is_plain =
    text.chars.all(c => c is not '=' | '"' and not c.is_space() and not c.is_unsafe_to_print())

  // JSON lets a line separator or a mark that reverses text stand as it is.
  if is_plain and not text.is_empty() { text } else { escaped(json.quote(text)) }
}

// Writes each character that's unsafe to print as a JSON escape.
pub fn escaped(text: Str) -> Text {
  var output = ""
  for c in text.chars {
    if c.is_unsafe_to_print() {
      for unit in "{c}".to_utf16() { output.add("\\u{unit.hex(4)}") }
    } else {
      output.push_char(c)
    }
  }

  output
}
