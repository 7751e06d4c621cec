// Prints the caller's own text so that it can't be taken for ours.
import json

// These separate one name or value from the next, or would break a line.
const needs_quotes = ascii_set_where(c => c <= ' ' or c is '|' | '=' | ',' | '"')

// An option's name or value.
internal fn quoted_if_needed(word: Text) -> Text {
  if word.is_empty() or word.find_in(needs_quotes) is not none { json.encode(word) } else { word }
}

// Marks a message's later lines. In a decision tree, they're also indented as far as its arm.
internal fn with_margin(message: Str, indentation: Str = "") -> Text {
  message.replace("\n", "\n{indentation}    | ")
}
