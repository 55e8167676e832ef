import ./detail

// The cells start as 0, 1 and 2, and then two that are spare.
fn machine_for(instructions: [Instruction]) -> Machine {
  cells = [0.0, 1.0, 2.0, 0.0, 0.0].map(value => Word.ordinary(value) else panic("it's finite"))
  shown = Shown { with_lines: List.filled(instructions.size + 1, shown.WithLine {}) }
  Machine.new(Code { instructions: instructions + [:halt], cells, array_count: 3 }, shown)
}

fn Machine.next_output(edit self) -> Output {
  :output(output) = @run(1000) else panic("expected an output")
  output
}

test "a copy through cells and arrays keeps its origin" {
  var machine = machine_for([
    :calculate(:divide, 3, 0, 0),
    :allocate(0, 2),
    :store(0, 1, 3),
    :calculate(:nan, 3, 0, 0),
    :load(4, 0, 1),
    :move(3, 4),
    :output_element(3, 1),
  ])

  output = machine.next_output()
  expect output.index == 1
  expect machine.tracker.origin(output.value)?.birth.operation == :divide
  expect machine.run(1000) is :halted and machine.steps == 8
}

test "a birth knows its callers" {
  var machine = machine_for([
    :jump(5),
    :calculate(:log, 3, 0, 0),
    :leave,
    :call(1),
    :leave,
    :call(3),
    :output(3),
  ])

  output = machine.next_output()
  origin = machine.tracker.origin(output.value) else panic("log(0) is infinite")
  expect origin.birth.place.site == 1 and machine.tracker.callers(origin.birth.place) == [5, 3]
}

test "a loop that a NaN keeps going is counted until the steps run out" {
  var machine = machine_for([:calculate(:nan, 3, 0, 0), :branch(:less, false, 3, 1, 1)])
  expect machine.run(10) is :out_of_steps and machine.steps == 10
  expect machine.tracker.swallows.values().map(tally => tally.count) == [9]
}

test "an index outside the array is a fault" {
  var machine = machine_for([:allocate(0, 2), each(Instruction.load(3, 0, 2), :store(0, 2, 1))])
  expect machine.run(10) is :fault(Fault { misuse: :bad_index(2), site: 1, .. })
}

test "endless births reuse their records, and an old one survives them" {
  var machine = machine_for([:calculate(:log, 3, 0, 0), :calculate(:divide, 4, 0, 0), :jump(1)])

  expect machine.run(50_000) is :out_of_steps
  expect machine.cells[4].record() is some(record) and record < 5000
  expect machine.tracker.origin(machine.cells[3])?.birth.step == 1
}

test "arrays are made for as long as they all fit" {
  room = each(0..=6)
  var machine = machine_for([:allocate(0, 2), :allocate(1, 1), :allocate(2, 2)])
  match machine.run(10, 8 * room) {
    :no_room(some(shortage)) => {
      expect Int(shortage.site) == [0, 0, 1, 2, 2][room] and machine.steps == Int(shortage.site)
    }
    pause => expect pause is :halted and room >= 5
  }
}

test "it stops at the step that takes it past its room" {
  count = each(0..4)
  var machine = machine_for([:calculate(:nan, 3, 0, 0), :jump(0)])
  expect machine.run(1000, footprint.chain + count * footprint.birth(detail.usual))
    is :no_room(none)
  expect machine.steps == 2 * (count + 1)
}

test "the readings of births that are gone don't pile up, however many each has" {
  var machine = machine_for([:calculate(:nan, 3, 0, 0), :jump(0)])
  machine.shown.watched =
    List.filled(each(1, 30, 1000), shown.Global { name: "t", cell: 1, ready_from: 0 })
  expect machine.run(20_000, 1 << 20) is :out_of_steps
}
