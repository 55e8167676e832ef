// README.md gives this figure.
expect crowded.of(usable.of(128 << 20)) == 108 << 20

test "a run that needs room stops above nine tenths, but an array only has to fit" {
  budget = Budget { limit: MemoryLimit { max_bytes: 1000 }, room: 950 }
  expect not budget.is_spent(kept: 900, array_size: none)
  expect budget.is_spent(kept: 901, array_size: none)
  expect not budget.is_spent(kept: 910, array_size: 5)
  expect budget.is_spent(kept: 911, array_size: 5)
}

test "a run stops sooner if the command takes over a tenth" {
  budget = Budget { limit: MemoryLimit { max_bytes: 1000 }, room: 800 }
  expect not budget.is_spent(kept: 800, array_size: none)
  expect budget.is_spent(kept: 801, array_size: none)
}
