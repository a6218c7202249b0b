// Finds the names for a refusal in the text of valid JSON, at any size. A value here is its bytes
// as they're written. A json.Doc has to be under 1 GiB, and a package may not use json.Parts.
import json

pub data Member { name: Text, value: [u8] }

pub fn top_value(source: [u8]) -> [u8] { (source.strip_prefix("\u{feff}") else source).trim() }

// Returns none unless the value is an object. A name that's repeated is listed each time.
pub fn members_of(value: [u8]) -> List<Member>? {
  if not value.starts_with("\{") { return none }
  parts = parts_of(value)
  var members = List<Member>()
  for at in 0..parts.size / 2 {
    members.push(Member { name: try text_of(parts[2 * at]), value: parts[2 * at + 1] })
  }

  members
}

// Returns none unless the value is a list.
pub fn items_of(value: [u8]) -> List<[u8]>? {
  if value.starts_with("[") { parts_of(value) } else { none }
}

// A list's items, or an object's names and values in turn.
fn parts_of(value: [u8]) -> List<[u8]> {
  var parts = List<[u8]>(), start = 1, depth = 0, is_in_string = false, is_escaped = false
  for at in 1..value.size {
    byte = value[at]
    if is_in_string {
      is_in_string = is_escaped or byte != '"'
      is_escaped = not is_escaped and byte == '\\'
      continue
    }

    match byte {
      ',' | ':' | ']' | '}' if depth == 0 => {
        part = value[start..at].trim()
        if not part.is_empty() { parts.push(part) }
        start = at + 1
      }
      '[' | '{' => depth += 1
      ']' | '}' => depth -= 1
      '"' => is_in_string = true
      else => {}
    }
  }

  parts
}

// The name of the member whose value starts at this offset.
pub fn name_before(source: [u8], offset: Int) -> Text? {
  to_name = (try (try source.slice(0, offset)).trim_end().strip_suffix(":")).trim_end()

  // A quote inside the name follows a backslash, and the one that opens it doesn't.
  for at in reverse 1..to_name.size - 1 {
    if to_name[at] == '"' and to_name[at - 1] != '\\' { return text_of(to_name[at..]) }
  }

  none
}

// Returns none unless the value is a string.
pub fn text_of(value: [u8]) -> Text? { json.unquote(try value.utf8()) }
