import parallel
import splitjobs {
  Items, JobId, JobResult, Policy, Range, Reduction, RunId, Splittable, items, range,
}
import ./helpers { Erratic, add, joined, label_unless_third, pick }

// Runs each job when the schedule picks it, and uses only the jobs that `accept` releases.
fn reduced<S: Splittable, A: Owned + Copy>(
  take source: S,
  policy: Policy,
  take schedule: List<u8>,
  select: pure fn(S.Item) -> A?,
  combine: pure fn(take A, A) -> A,
) -> A? {
  var reduction = Reduction<S, A>.new("test", source, policy)
  var pending = reduction.jobs()
  while pick(edit pending, edit schedule) is some(job) {
    pending.append(reduction.accept(job.run(select, combine)))
  }

  reduction.finish()
}

fn sequential(numbers: [u8]) -> Text? {
  labels = numbers.filter_map(label_unless_third)
  if labels.is_empty() { none } else { labels.join("") }
}

test "it sums the squares of the odd numbers" {
  expect reduced(range(0, 10), :pieces(3), [], n => if n % 2 == 1 { n * n } else { none }, add)
    == 165
}

test "with no values, the answer is none" {
  expect reduced<Range, Int>(range(0, 0), :pieces(4), [], n => n, add) is none
  expect reduced<Range, Int>(range(0, 9), :pieces(4), [], _ => none, add) is none
}

test "a list's answer is the sequential one" (
  numbers: List<u8>,
  policy: Policy,
  schedule: List<u8>,
) {
  expect reduced(items(numbers), policy, schedule, label_unless_third, joined)
    == sequential(numbers)
}

test "an erratic source's answer is too" (source: Erratic, policy: Policy, schedule: List<u8>) {
  expect reduced(source, policy, schedule, label_unless_third, joined) == sequential(source.numbers)
}

test "a sum of floats doesn't depend on the order in which jobs finish" (schedule: List<u8>) {
  source = items(List.filled_by(40, i => F64(i - 20).powi(13) / 7.0 + 0.1))
  in_order = reduced<Items<F64>, F64>(source, :pieces(13), [], x => x, (a, b) => a + b)
  expect reduced<Items<F64>, F64>(source, :pieces(13), schedule, x => x, (a, b) => a + b)
    == in_order
}

test "a duplicate or unknown result is refused, and the answer is still right" {
  var sum = Reduction<Range, Int>.new("sum", range(1, 5), :pieces(2))
  [front, back] = sum.jobs() else panic("there are two pieces")
  expect sum.accept(front.run(n => n, add)).is_empty()

  expect sum.accept(JobResult { id: front.id, value: :of(99) }) fails :duplicate
  expect sum.accept(JobResult {
    id: JobId { ..back.id, run: RunId { ..back.id.run, name: "other" } },
    value: :of(99),
  }) fails :unknown

  expect sum.accept(JobResult {
    id: JobId { ..back.id, number: each(-1, 2, 3) },
    value: :of(99),
  }) fails :unknown

  expect sum.jobs() == [back] and not sum.is_finished()
  expect sum.finish() fails splitjobs.Unfinished { jobs_left: 2 }

  [last] = sum.accept(back.run(n => n, add)) else panic("the combination is released")
  expect sum.accept(last.run(n => n, add)).is_empty() and sum.is_finished()
  expect sum.accept(last.run(n => n, add)) fails :duplicate
  expect sum.finish() == 10
}

data TooLarge {}

test "a job whose function fails can be run again" {
  var sum = Reduction<Range, Int>.new("sum", range(1, 5), :pieces(1))
  expect sum.jobs()[0].run(n => if n > 3 { fail TooLarge {} } else { n }, add) fails TooLarge {}
  _ = sum.accept(sum.jobs()[0].run(n => n, add))
  expect sum.finish() == 10
}

test "a fold gives the sequential answer" (numbers: List<u8>, policy: Policy, order: List<u8>) {
  var reduction = Reduction<Items<u8>, Text>.new("fold", items(numbers), policy)
  var pending = reduction.jobs(), schedule = copy order
  while pick(edit pending, edit schedule) is some(job) {
    pending.append(reduction.accept(job.fold("", (edit text, n) => text.add("{n};"), joined)))
  }

  expect reduction.finish() == numbers.map(n => "{n};").join("")
}

test "a fold's `empty` counts once for each piece" {
  (pieces, expected) = each((1, 106), (4, 406))
  var sum = Reduction<Range, Int>.new("sum", range(0, 4), :pieces(pieces))
  var pending = sum.jobs()
  while pending.pop() is some(job) {
    pending.append(sum.accept(job.fold(100, (edit total, n) => total += n, add)))
  }

  expect sum.finish() == expected
}

fn add_counts(take left: [Int; 4], right: [Int; 4]) -> [Int; 4] {
  for bin in 0..4 { left[bin] += right[bin] }
  left
}

test "several threads build one histogram" {
  var histogram = Reduction<Range, [Int; 4]>.new("histogram", range(0, 1002), :pieces(9))
  while not histogram.is_finished() {
    results = parallel.map(histogram.jobs(), job => {
      job.fold([0; 4], (edit counts, n) => counts[n % 4] += 1, add_counts)
    })

    for done in take results { _ = histogram.accept(done) }
  }

  expect histogram.finish() == [251, 251, 250, 250]
}
