fn layout(port: u16, prefix: Str, addresses: [u16]) -> Layout {
  fields = addresses.map(offset => Field { kind: :address, offset })
  Layout { port: :number(port), prefix: copy prefix.bytes, fields }
}

fn for_any_port(prefix: Str, addresses: [u16]) -> Layout {
  Layout { ..layout(0, prefix, addresses), port: :any_port }
}

test "a message's fields are found by its port and how it starts" {
  layouts = Layouts([layout(7, "ab", [2]), layout(7, "ac", [3]), layout(8, "", [0, 4])])
  expect layouts.fields_of(7, "ac.....").map(field => field.offset) == [3]
  expect layouts.fields_of(8, "").size == 2
  expect layouts.fields_of(7, "a").is_empty() and layouts.fields_of(9, "ab....").is_empty()
}

test "a field can't overlap another, or the start of the message" {
  expect Layouts([layout(7, "ab", [1])]) fails :fields_overlap(:number(7))
  expect Layouts([layout(7, "", [3, 0])]) fails :fields_overlap(:number(7))
  expect Layouts([layout(7, "", [0, 0])]) fails :fields_overlap(:number(7))

  var mixed = layout(7, "", [5])
  mixed.fields.push(Field { kind: :endpoint, offset: 0 })
  expect Layouts([mixed]) fails :fields_overlap(:number(7))
}

test "no message can match two layouts" {
  (first, second) = each(("a", "ab"), ("ab", "a"), ("a", "a"), ("", "a"))
  expect Layouts([layout(7, first, [4]), layout(7, second, [8])]) fails :ambiguous(:number(7))
}

test "a layout for any port is found at every port, and one for a number only at its own" {
  layouts = Layouts([layout(7, "ab", [2]), for_any_port("ac", [3]), layout(0, "b", [1])])
  port = each(u16(0), 7, 65_535)
  expect layouts.fields_of(port, "ac").map(field => field.offset) == [3]
  expect layouts.fields_of(port, "ab").is_empty() == (port != 7)
  expect layouts.fields_of(port, "b").is_empty() == (port != 0)
  expect layouts.fields_of(port, "a").is_empty()
}

test "a layout for any port needs a prefix, and its fields can't overlap" {
  expect Layouts([for_any_port("", [1])]) fails :matches_everything
  expect Layouts([for_any_port("ab", [1])]) fails :fields_overlap(:any_port)
}

test "two layouts are refused just when one message at one port could match both" {
  prefixes = ["a", "ab", "ac", "b"]
  pair = [0, 1].map(_ => match each(0, 7, 8) {
    0 => for_any_port(each(prefixes), [4])
    port => layout(u16(port), each("", "a", "ab", "b"), [4])
  })

  is_ambiguous = [u16(7), 8].any(port => prefixes.any(message => pair.all(one => {
    (one.port is :any_port or one.port == :number(port)) and message.bytes.starts_with(one.prefix)
  })))

  if is_ambiguous { expect Layouts(pair) fails :ambiguous(_) } else { _ = Layouts(pair) }
}
