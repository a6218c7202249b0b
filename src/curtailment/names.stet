// Which names of cables, farms and turbines count as blank.
import unicode

// Each character is white space, or one that Unicode calls default ignorable.
pub spec fn shows_nothing(name: Str) -> Bool {
  every code in utf8_chars(name) {
    is_blank_char(code) or unicode.is_default_ignorable_spec(code)
  }
}

pub fn is_blank_name(name: Str) -> Bool {
  claim result == shows_nothing(name)

  for char in name.chars {
    if not char.is_space() and not unicode.is_default_ignorable(char) { return false }
  }

  true
}
