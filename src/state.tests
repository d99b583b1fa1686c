test "a home keeps its block, even while it's left out of the configuration" {
  var state = State {}
  _ = state.blocks_for(["oak", "maple"])
  expect state.blocks_for(["elm", "maple"]).values().map(block => block.number) == [3, 2]
  expect state.blocks_for(["oak"]).values().map(block => block.number) == [1]
}

test "there are blocks for 4,095 homes" {
  var state = State {}
  _ = state.blocks_for(List.filled_by(4095, n => Name("h{n}")))
  expect state.blocks_for(["oak"]) fails TooManyHomes {}
}

// Returns whether the store's rules let a block with a lamp and a lock be replaced by this one.
fn may_become(number: BlockNumber, serials: [Serial]) -> Bool {
  var before = State {}, first = Block(1), second = Block(number)
  first.assign(["lamp", "lock"])
  second.assign(serials)
  before.blocks.put("oak", first)

  var after = copy before, tx = saved_state.fake_tx("", Moment.epoch())
  if serials.is_empty() { after.blocks.remove("oak") } else { after.blocks.put("oak", second) }
  saved_state.run_rules(before, after, edit tx)
  tx.broken_rule is none
}

test "the store refuses to change or remove a stand-in" {
  expect may_become(1, ["lamp", "lock", "bell"])
  expect not may_become(1, ["lock", "lamp"])
  expect not may_become(1, ["lamp"])
  expect not may_become(2, ["lamp", "lock"])
  expect not may_become(1, [])
}
