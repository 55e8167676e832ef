import random
import ./compiler

// A bad value: its name, which of two functions made it, its operand, and its turn.
data Planted { name: Text, maker: Int, operand: Int, turn: Int }

// Returns each holding's kind, earliest operand and places.
fn places_in(
  source: Str,
  max_groups: Int?,
  max_stretches: Int? = none,
) -> List<(Bool, F64, List<Text>)> {
  program = compiler.compile(source)
  var machine = Machine.new(program.code, program.shown)
  expect machine.run(1_000_000) is :halted

  var census = Census.new(program, machine, [], max_groups, max_stretches)
  var found = List<(Bool, F64, List<Text>)>()
  for holding in copy census.holdings {
    var names = List<Text>()
    for offset in 0..holding.stretch_count {
      stretch = census.stretch(holding.first_stretch + offset)
      holder = census.holders[stretch.holder]
      for index in Int(stretch.first)..=Int(stretch.last) {
        names.push(if holder.is_array { "{holder.name}[{index}]" } else { holder.name })
      }
    }

    expect names.size == holding.count or holding.stretch_count == max_stretches
    operand = F64.from_bits(origin_of(holding.earliest, machine.tracker).birth.left)
    found.push((holding.is_rest, operand, names))
  }

  found
}

test "with no locals in scope, only arrays and top-level variables count, and variables come first" {
  source = `
    let bad = nan array d[2] array c[3] let a = bad let gone = bad gone = 0
    fn f(p) { let local = p c[0] = p }
    f(bad) for i in bad..1 {} if 1 > 0 { let a = bad let inner = bad d[1] = bad }
    `
  expect places_in(source, none) == [(false, 0.0, ["bad", "a", "d[1]", "c[0]"])]
}

test "a holding keeps its first stretches" {
  source = `array c[9] for i in 0..9 { c[i] = sqrt(-1 - floor(i / 2) % 2) }`
  expect places_in(source, none, 2) == [
    (false, -1.0, ["c[0]", "c[1]", "c[4]", "c[5]"]),
    (false, -2.0, ["c[2]", "c[3]", "c[6]", "c[7]"]),
  ]
}

test "each bad value is in just one holding, which is its origin's" (seed: u64) {
  var rng = random.new(seed), planted = Map<Text, Planted>()
  var source = "array c[70] let y = 0 array b[9] let x = 0"
  names: List<Text> =
    ["y", "x"] + List.filled_by(70, i => "c[{i}]") + List.filled_by(9, i => "b[{i}]")

  // The same two operations, with the same callers, make each bad value in its turn.
  source.add(" array operands[200] array makers[200] array targets[200]")
  turns = rng.below(200)
  for turn in 0..turns {
    (target, maker, operand) = (rng.below(names.size), rng.below(3), -1 - rng.below(5))
    source.add(" targets[{turn}] = {target} makers[{turn}] = {maker} operands[{turn}] = {operand}")
    planted[names[target]] = Planted { name: names[target], maker, operand, turn }
  }

  source.add(" for turn in 0..{turns} ")
  source.add(`
    {
      let at = targets[turn] let value = 0
      if makers[turn] == 1 { value = sqrt(operands[turn]) }
      if makers[turn] == 2 { value = log(operands[turn]) }
      if at == 0 { y = value } else if at == 1 { x = value }
      else if at < 72 { c[at - 2] = value } else { b[at - 72] = value }
    }
    `)

  bad = names.filter_map(name => planted.get(name)).filter(value => value.maker > 0)
  max_groups = each(none, some(1), some(3))
  var expected = List<(Bool, F64, List<Text>)>()
  for maker in Set.of(bad.sorted_by(value => value.turn).map(value => value.maker)) {
    family = bad.filter(value => value.maker == maker)
    operands = Set.of(family.sorted_by(value => value.turn).map(value => value.operand)).keys()
    kept = operands.first_items(max_groups else operands.size)
    for operand in kept {
      expected.push(
        (
          false,
          F64(operand),
          family.filter(value => value.operand == operand).map(value => value.name),
        )
      )
    }

    if operands.get(kept.size) is some(operand) {
      expected.push(
        (
          true,
          F64(operand),
          family.filter(value => not kept.has(value.operand)).map(value => value.name),
        )
      )
    }
  }

  expect places_in(source, max_groups) == expected
}
