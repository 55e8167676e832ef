import ./quiet { Quiet }
import ./shown { Shown, WithLine }

const nothing_quiet = Quiet {}

fn no_variables() -> Shown { Shown { with_lines: List.filled(20, WithLine {}) } }

// Runs each operation at the next step, at a site with the same number as that step.
type Bench { tracker: Tracker = Tracker.new(), step: Int = 0 }

fn Bench.here(edit self, shown: Shown) -> Here {
  from shown

  @step += 1
  Here { site: Address(@step), callers: [], step: @step, cells: [], shown, quiet: nothing_quiet }
}

fn Bench.run(edit self, operation: Operation, left: Word, right: Word = word.zero) -> Word {
  shown = no_variables()
  here = @here(shown)
  @tracker.calculate(operation, left, right, here)
}

fn Bench.origin(self, bad: Word) -> Origin { @tracker.origin(bad) else panic("it's ordinary") }

fn number(value: F64) -> Word { Word.ordinary(value) else panic("it's bad") }

test "a birth records its operation, operands and callers" {
  var tracker = Tracker.new()
  shown = no_variables()
  here = Here { site: 7, callers: [2, 4], step: 9, cells: [], shown, quiet: nothing_quiet }
  bad = tracker.calculate(:remainder, number(3.0), number(-0.0), here)
  origin = tracker.origin(bad) else panic("3 % -0 is a NaN")
  expect origin.birth is Event { operation: :remainder, step: 9, .. }
  expect origin.birth.left == 3.0.bits() and origin.birth.right == (-0.0).bits()
  expect origin.birth.place.site == 7 and tracker.callers(origin.birth.place) == [2, 4]
  expect origin.left_cause is none and origin.right_cause is none
}

test "the earlier of two NaNs wins, on either side" {
  operation: Operation = each(:add, :subtract, :multiply, :divide, :remainder, :pow, :min, :max)
  var bench = Bench {}
  first = bench.run(:sqrt, number(-1.0))
  second = bench.run(:log, number(-1.0))
  expect bench.run(operation, first, second) == first
  expect bench.run(operation, second, first) == first
}

test "an infinity keeps its origin when its sign changes" {
  var bench = Bench {}
  first = bench.run(:exp, number(800.0))
  second = bench.run(:log, number(0.0))
  product = bench.run(:multiply, second, first)
  expect product.value() == -F64.infinity() and bench.origin(product) == bench.origin(first)
}

test "a NaN leads to the infinities that made it" {
  var bench = Bench {}
  first = bench.run(:exp, number(800.0))
  second = bench.run(:divide, number(1.0), number(0.0))
  origin = bench.origin(bench.run(:subtract, second, first))
  expect origin.birth is Event { operation: :subtract, step: 3, .. }
  expect origin.left_cause == bench.origin(second).birth
  expect origin.right_cause == bench.origin(first).birth
}

test "an older infinity isn't blamed for a NaN that it only met" {
  var bench = Bench {}
  infinity = bench.run(:exp, number(800.0))
  nan = bench.run(:sqrt, number(-1.0))
  expect bench.run(:add, infinity, nan) == nan
  expect bench.run(:max, nan, infinity) == infinity
}

fn Bench.swallowed(self) -> List<(Effect, Bool, Int)> {
  @tracker.swallows.map((swallow, tally) => (swallow.effect, swallow.is_nan, tally.count))
}

test "every comparison of a NaN is counted, and blames the earlier one" {
  comparison = each(Comparison.all)
  var bench = Bench {}
  first = bench.run(:sqrt, number(-1.0))
  second = bench.run(:log, number(-1.0))
  shown = no_variables()
  here = bench.here(shown)
  holds = comparison is :unequal | :is_nan
  expect bench.tracker.compare(comparison, second, first, here) == holds
  expect bench.tracker.compare(comparison, first, number(1.0), here) == holds
  expect bench.swallowed() == [(:decided(comparison, holds), true, 2)]
  expect bench.tracker.swallows.all((_, tally) => tally.origin == bench.origin(first))
}

test "min and max keep the origin of their answer, and cite any bad value that they drop" {
  var bench = Bench {}
  makers: List<(Operation, F64)> = [(:exp, 800.0), (:log, 0.0), (:sqrt, -1.0), (:abs, 3.0)]
  (first, second) = (each(makers), each(makers))
  (older, newer) = (bench.run(first.0, number(first.1)), bench.run(second.0, number(second.1)))
  (left, right) = each((older, newer), (newer, older))
  answer = bench.run(each(Operation.min, :max), left, right)

  is_answer = [older, newer].map(word => word.value().bits() == answer.value().bits())
  expect answer == if is_answer[0] { older } else { newer }
  dropped = if not is_answer[0] { older } else if not is_answer[1] { newer } else { word.zero }
  expect bench.tracker.swallows.values().first()?.origin == bench.tracker.origin(dropped)
}

test "a bad value that leaves no trace in a result is noted" {
  var bench = Bench {}
  infinity = bench.run(:exp, number(800.0))
  nan = bench.run(:sqrt, number(-1.0))
  _ = bench.run(:add, nan, infinity)
  _ = bench.run(:add, infinity, number(1.0))
  _ = bench.run(:min, number(2.0), number(1.0))
  expect bench.swallowed().is_empty()

  expect bench.run(:min, nan, number(2.0)) == number(2.0)
  expect bench.run(:pow, number(1.0), nan) == number(1.0)
  expect bench.run(:max, infinity, nan) == infinity
  expect bench.run(:divide, number(-1.0), infinity) == number(-0.0)
  expect bench.swallowed() == [
    (:vanished(:min), true, 1),
    (:vanished(:pow), true, 1),
    (:vanished(:max), true, 1),
    (:vanished(:divide), false, 1),
  ]
}

test "a sweep keeps what memory leads to, and frees the rest" {
  var bench = Bench {}
  (up, down) = (bench.run(:exp, number(800.0)), bench.run(:log, number(0.0)))
  in_cell = bench.run(:add, up, down)
  gone = bench.run(:sqrt, number(-1.0))
  in_array = bench.run(:sqrt, number(-2.0))
  before = (bench.origin(in_cell), bench.origin(in_array))

  bench.tracker.sweep([number(1.0), in_cell], [[], [in_array]])
  young = bench.run(:sqrt, number(-3.0))
  for _ in 0..9 { _ = bench.run(:nan, word.zero) }
  expect young.record() == gone.record()
  expect (bench.origin(in_cell), bench.origin(in_array)) == before

  // The younger NaN now has the lower record number, and still loses.
  expect bench.run(:add, young, in_array) == in_array
}

test "compacting keeps what memory leads to, and nothing else" {
  var bench = Bench {}
  _ = bench.run(:sqrt, number(-1.0))
  up = bench.run(:exp, number(800.0))
  _ = bench.run(:sqrt, number(-2.0))
  down = bench.run(:log, number(0.0))
  var cells: List<Word> = [number(1.0), bench.run(:add, up, down)]
  var arrays: List<List<Word>> = [[], [bench.run(:negate, down)]]
  before = (bench.origin(cells[1]), bench.origin(arrays[1][0]))

  bench.tracker.compact(edit cells, edit arrays)
  expect bench.tracker.record_count() == 3
  for _ in 0..9 { _ = bench.run(:nan, word.zero) }
  expect (bench.origin(cells[1]), bench.origin(arrays[1][0])) == before
  expect cells[0] == number(1.0) and arrays[1][0].value() == F64.infinity()
}
