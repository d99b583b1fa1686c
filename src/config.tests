// Returns what's wrong with a file that has one home, or "" if it's accepted.
fn problem_with(home: Str, hub_key: Str, homeowner_key: Str) -> Text {
  homes = Map.of_pairs([(Text(home), HomeEntry { hub_key, homeowner_key })])
  _ = validate(ConfigFile { homes, technicians: Map() }) catch e { return "{e}" }
  ""
}

test "names and keys are checked" {
  (a, b) = ("a".repeat(64), "b".repeat(64))
  expect problem_with("oak-12", a, b) == ""
  expect problem_with("Oak", a, b).contains("must be 1 to 32")
  expect problem_with("oak", a, "bb").contains("must be 64 hex digits")
  expect problem_with("oak", a, "z".repeat(64)).contains("must be 64 hex digits")
}

test "two parties can't share a key, however it's spelled" {
  expect problem_with("oak", "a".repeat(64), "A".repeat(64)).contains("also someone else's")
}

test "declared messages are checked" {
  (entry, problem) = each(
    (MessageEntry { port: :number(7), starts_with: "0g" }, "must be hex"),
    (MessageEntry { port: :word("any"), addresses: [1] }, "needs a starts_with"),
    (MessageEntry { port: :word("all"), starts_with: "01" }, "must be a number or"),
    (MessageEntry { port: :number(7), addresses: [5], endpoints: [0] }, "overlaps"),
  )
  _ = parse_layouts([entry]) catch e {
    expect "{e}".contains(problem)
    return
  }

  panic("it was accepted")
}

test "a key that's written in place of a technician's name isn't repeated in the error" {
  key = "ab".repeat(32)
  swapped = ConfigFile { homes: Map(), technicians: Map.of_pairs([(key, Text("ann"))]) }
  _ = validate(swapped) catch e {
    expect "{e}".contains("must be 1 to 32") and not "{e}".contains("abababab")
    return
  }

  panic("it was accepted")
}

test "wherever a key is put, and however it's mistyped, no error repeats it" {
  key = "ab".repeat(32)
  var texts: List<Text> = ["oak", key, "c".repeat(64), "ann", "d".repeat(64), "", "any"]
  texts[each(0..texts.size)] = each(key, "{key} ", "0x{key}", key.upper_ascii(), copy key[1..])
  file = ConfigFile {
    homes: Map.of_pairs([(texts[0], HomeEntry { hub_key: texts[1], homeowner_key: texts[2] })]),
    technicians: Map.of_pairs([(texts[3], texts[4])]),
    messages: [
      MessageEntry { port: :number(7), starts_with: texts[5] },
      MessageEntry { port: :word(texts[6]), starts_with: "01" },
    ],
  }

  _ = validate(file) catch e { expect not "{e}".lower_ascii().contains("abababab") }
}
