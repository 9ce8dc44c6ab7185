// When a user's function fails, its job fails the same way, and can be run again. Each value here
// lists the items that are in it, so a test can say just where each job has to fail.
import splitjobs { Collection, Range, Reduction, Scan, Total, range }
import ./helpers { listed }

type Value = List<Int>

// One of the user's functions fails for each item from `limit` on. A fold's `add` is its `select`.
data Fault { culprit: Function, limit: Int }
type Function = select | combine
data Broken { item: Int }

const no_fault = Fault { culprit: :select, limit: Int.max_value() }

// A limit of 6 is past the last item.
fn each_fault() -> Fault { Fault { culprit: each(Function.all), limit: each(0..=6) } }

fn Fault.strike(self, function: Function, item: Int) {
  if function == @culprit and item >= @limit { fail Broken { item } }
}

fn Fault.select(self, item: Int) -> Value? {
  @strike(:select, item)
  some([item])
}

fn Fault.add(self, edit total: Value, item: Int) {
  @strike(:select, item)
  total.push(item)
}

fn Fault.combine(self, take left: Value, right: Value) -> Value {
  @strike(:combine, right[0])
  left + right
}

// The items that a pass gives the culprit. The first has nothing to be combined with, unless the
// pass carries on from a total.
fn Fault.seen_in_pass(self, before: Total<Value>, piece: Range) -> List<Int> {
  if @culprit == :combine and before is :empty { copy listed(piece)[1..] } else { listed(piece) }
}

fn Fault.seen_in_combination(self, right: Total<Value>) -> List<Int> {
  if @culprit == :combine and right is :of(items) { [items[0]] } else { [] }
}

// Expects a job to fail at the first of these items that reaches the limit, and only then.
fn Fault.expect_outcome<R: Owned>(self, seen: [Int], run: fn() -> R fails Broken) {
  if seen.first_where(item => item >= @limit) is some(expected) {
    expect run() fails Broken { item } and item == expected
  } else {
    expect run() succeeds
  }
}

test "a collection's job passes a failure on, and can be run again" {
  fault = Fault { culprit: :select, limit: each(0..=6) }
  var run = Collection<Range, Value>.new("run", range(0, 6), :pieces(each(1..=6)))
  for job in run.jobs() {
    fault.expect_outcome(listed(job.piece), () => job.run(n => fault.select(n)))
    run.accept(job.run(n => no_fault.select(n)))
  }

  expect run.finish() == [[0], [1], [2], [3], [4], [5]]
}

test "a reduction's job passes on a failure of either function, and can be run again" {
  fault = each_fault()
  var run = Reduction<Range, Value>.new("run", range(0, 6), :pieces(each(1..=6)))
  var pending = run.jobs()
  while pending.pop() is some(job) {
    seen = match job.work {
      :total(piece) => fault.seen_in_pass(:empty, piece)
      :combine(_, right) => fault.seen_in_combination(right)
    }

    fault.expect_outcome(seen, () => job.run(n => fault.select(n), (a, b) => fault.combine(a, b)))
    pending.append(run.accept(job.run(n => no_fault.select(n), (a, b) => a + b)))
  }

  expect run.finish() == [0, 1, 2, 3, 4, 5]
}

test "a fold passes on a failure of either function, and can be run again" {
  fault = each_fault()
  var run = Reduction<Range, Value>.new("run", range(0, 6), :pieces(each(1..=6)))
  var pending = run.jobs()
  while pending.pop() is some(job) {
    seen: List<Int> = match job.work {
      :total(piece) => if fault.culprit == :select { listed(piece) } else { [] }
      :combine(_, right) => fault.seen_in_combination(right)
    }

    fault.expect_outcome(seen, () => {
      job.fold([], (edit total, n) => fault.add(edit total, n), (a, b) => fault.combine(a, b))
    })

    pending.append(run.accept(job.fold([], (edit total, n) => total.push(n), (a, b) => a + b)))
  }

  expect run.finish() == [0, 1, 2, 3, 4, 5]
}

test "each kind of job in a scan passes on a failure of either function, and can be run again" {
  fault = each_fault()
  start: Value? = if each(true, false) { some([]) } else { none }
  var run = Scan<Range, Value>.new("run", range(0, 6), :pieces(each(1..=6)), start)
  var pending = run.jobs()
  while pending.pop() is some(job) {
    seen = match job.work {
      :total(before, piece) | :scan(before, piece) => fault.seen_in_pass(before, piece)
      :combine(_, right) => fault.seen_in_combination(right)
    }

    fault.expect_outcome(seen, () => job.run(n => fault.select(n), (a, b) => fault.combine(a, b)))
    pending.append(run.accept(job.run(n => no_fault.select(n), (a, b) => a + b)))
  }

  shortest = if start is none { 1 } else { 0 }
  expect run.finish() == List.filled_by(7 - shortest, at => listed(range(0, shortest + at)))
}
