test "a party that uses up its allowance waits, and nobody else does" {
  var quotas = Quotas()
  now = Clock.monotonic()
  for _ in 0..20_000 { quotas.charge_for_request(:hub("oak"), 1023, now) }
  expect quotas.charge_for_request(:hub("oak"), 0, now) fails :too_fast
  quotas.charge_for_request(:homeowner("oak"), 0, now)
  quotas.charge_for_request(:hub("oak"), 0, now + 1ms)
}

test "large requests cost more" {
  var quotas = Quotas()
  now = Clock.monotonic()
  for _ in 0..312 { quotas.charge_for_request(:hub("oak"), 65_000, now) }
  expect quotas.charge_for_request(:hub("oak"), 65_000, now) fails :too_fast
}
