// Finds the names for a refusal in the text of valid JSON.
import json

// The name of the member whose value starts at this offset.
pub fn name_before(source: [u8], offset: Int) -> Text? {
  to_name = (try (try source.slice(0, offset)).trim_end().strip_suffix(":")).trim_end()

  // A quote inside the name follows a backslash, and the one that opens it doesn't.
  for at in reverse 1..to_name.size - 1 {
    if to_name[at] == '"' and to_name[at - 1] != '\\' { return text_of(to_name[at..]) }
  }

  none
}

// Returns none unless the value is a string.
fn text_of(value: [u8]) -> Text? { json.unquote(try value.utf8()) }
