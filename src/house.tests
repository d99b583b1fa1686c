test "a house has room for eight visits at once" {
  var house = House(Block(1), 49_152)
  for n in 0..8 { house.open_visit("t{n}") }
  expect house.open_visit("ann") fails :too_many_visits
  house.open_visit("t7")

  house.end_visit("t0")
  house.open_visit("ann")
}
