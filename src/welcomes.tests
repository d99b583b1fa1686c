fn Welcomes.kept(self) -> Int { (@older.values() + @newer.values()).sum(times => times.size) }

test "a flood of hellos pushes out no recent welcome, and isn't kept for good" {
  start = Clock.monotonic()
  var welcomes = Welcomes()
  welcomes.record(:homeowner("oak"), start)
  for _ in 0..100_000 { welcomes.record(:homeowner("oak"), start + 1s) }

  first = welcomes.sent_at(:homeowner("oak"), back: 100_000)
  expect is_in_time(first, now: start + 2m)
  expect not is_in_time(first, now: start + 2m + 1us)

  // It's dropped even if that homeowner never dials in again.
  for later in [3m, 6m] { welcomes.record(:technician("ann"), start + later) }

  expect welcomes.kept() == 2
}
