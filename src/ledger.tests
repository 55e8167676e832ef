type Few = u8 where it < 3

fn origin_at(step: Int, operand: u64, site: place.Address = 0, chain: Size = 0) -> Origin {
  birth = Event { operation: :log, left: operand, right: 0, place: Place { site, chain }, step }
  Origin { birth, left_cause: none, right_cause: none }
}

// Returns each group's step and its number of outputs.
fn summary(ledger: Ledger) -> List<List<(Int, Int)>> {
  ledger.oldest_first().map(
    family => family.oldest_first().map(group => (group.earliest.birth.step, group.outputs.count))
  )
}

fn no_readings() -> OriginReadings { OriginReadings {} }

const any_name = OutputName { site: 9, index: none }

test "outputs are grouped by operation, callers and operands, with the oldest first" {
  var ledger = Ledger.new(none)
  ledger.add(any_name, origin_at(50, 1, site: 1), no_readings)
  ledger.add(any_name, origin_at(40, 1, chain: 1), no_readings)
  ledger.add(any_name, origin_at(30, 1), no_readings)
  ledger.add(any_name, origin_at(20, 2), no_readings)
  ledger.add(any_name, origin_at(10, 1), no_readings)
  ledger.add(any_name, none, no_readings)
  expect summary(ledger) == [[(10, 2), (20, 1)], [(40, 1)], [(50, 1)]]
  expect ledger.output_count == 6 and ledger.bad_count == 5
}

test "infinite operands differ if they have different causes" {
  var ledger = Ledger.new(none)
  ledger.add(any_name, Origin { ..origin_at(4, 0), left_cause: origin_at(1, 7).birth }, no_readings)
  ledger.add(any_name, Origin { ..origin_at(5, 0), left_cause: origin_at(2, 7).birth }, no_readings)
  ledger.add(any_name, Origin { ..origin_at(6, 0), left_cause: origin_at(3, 8).birth }, no_readings)
  expect summary(ledger) == [[(4, 2), (6, 1)]]
}

test "a limit loses no output, and keeps the earliest birth" (added: List<(u8, Few, Few)>) {
  var ledger = Ledger.new(2)
  for index, (step, operand, site) in added {
    ledger.add(OutputName { site, index }, origin_at(step, operand), () => OriginReadings {
      left_cause: List.filled(step, u64(0)),
    })
  }

  family = ledger.oldest_first().first() else return
  expect family.groups.size <= 2
  expect summary(ledger)[0][0].0 == added.map(output => output.0).min()

  sets = family.groups.map((_, group) => group.outputs) + [family.ungrouped]
  expect sets.sum(set => set.count) == added.size
  expect ledger.bytes()
    == footprint.family
      + footprint.group * family.groups.size
      + sets.sum(set => set.bytes())
      + footprint.reading * summary(ledger)[0].sum(((step, _)) => step)
  for index, (_, _, site) in added {
    stretches = sets.flat_map(
      set => set.elements.get(site).map(indexes => indexes.stretches().list()) else []
    )
    expect stretches.count(((first, last)) => first <= index <= last) == 1
  }
}

test "a group has the readings of its earliest birth, whenever that's output" {
  var ledger = Ledger.new(none)
  for step in each([1, 2, 3], [2, 1, 3], [3, 2, 1]) {
    ledger.add(any_name, origin_at(step, 0), () => OriginReadings { birth: [u64(step)] })
  }

  expect summary(ledger) == [[(1, 3)]]
  expect ledger.oldest_first()[0].oldest_first()[0].readings.birth == [1]
}
