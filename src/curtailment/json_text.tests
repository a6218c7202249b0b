type Nested = Map<Text, List<Map<Text, Text?>>>

test "members and items are found as they were written, whatever their strings hold" (
  drawn: Nested,
) {
  var given = drawn
  given[`\"],{:[}\`] = [Map(), Map.of_pairs([(`"`, `\\`)])]
  for source in [json.encode(given), "\u{feff} \t{json.pretty(json.encode(given))}\r\n"] {
    members = members_of(top_value(source)) else panic("that's an object")
    expect members.map(member => member.name) == given.keys()
    for member in members {
      items = items_of(member.value) else panic("that's a list")
      expect items.map(item => json.decode_strict<Map<Text, Text?>>(item)) == given[member.name]
    }
  }
}

test "only an object has members, and only a list has items" {
  other = each("", "1", "null", `"{}"`, `"[]"`)
  expect members_of(other) is none and items_of(other) is none
  expect members_of("[]") is none and items_of(`{}`) is none
}
