fn layout(port: u16, prefix: Str, addresses: [u16]) -> Layout {
  fields = addresses.map(offset => Field { kind: :address, offset })
  Layout { port, prefix: copy prefix.bytes, fields }
}

test "a message's fields are found by its port and how it starts" {
  layouts = Layouts([layout(7, "ab", [2]), layout(7, "ac", [3]), layout(8, "", [0, 4])])
  expect layouts.fields_of(7, "ac.....").map(field => field.offset) == [3]
  expect layouts.fields_of(8, "").size == 2
  expect layouts.fields_of(7, "a").is_empty() and layouts.fields_of(9, "ab....").is_empty()
}

test "a field can't overlap another, or the start of the message" {
  expect Layouts([layout(7, "ab", [1])]) fails :fields_overlap(7)
  expect Layouts([layout(7, "", [3, 0])]) fails :fields_overlap(7)
  expect Layouts([layout(7, "", [0, 0])]) fails :fields_overlap(7)

  var mixed = layout(7, "", [5])
  mixed.fields.push(Field { kind: :endpoint, offset: 0 })
  expect Layouts([mixed]) fails :fields_overlap(7)
}

test "no message can match two layouts" {
  (first, second) = each(("a", "ab"), ("ab", "a"), ("a", "a"), ("", "a"))
  expect Layouts([layout(7, first, [4]), layout(7, second, [8])]) fails :ambiguous(7)
}
