import parallel
import splitjobs {
  Items, JobId, JobResult, Policy, Range, RunId, Scan, Splittable, Unfinished, items, range,
}
import ./helpers { Erratic, add, joined, label_unless_third, pick, running_joins }

// Runs each job when the schedule picks it, and uses only the jobs that `accept` releases.
fn scanned<S: Splittable, A: Owned + Copy>(
  take source: S,
  policy: Policy,
  start: A?,
  take schedule: List<u8>,
  select: pure fn(S.Item) -> A?,
  combine: pure fn(take A, A) -> A,
) -> List<A> {
  var scan = Scan<S, A>.new("test", source, policy, start)
  var pending = scan.jobs()
  while pick(edit pending, edit schedule) is some(job) {
    pending.append(scan.accept(job.run(select, combine)))
  }

  scan.finish()
}

fn sequential(start: Text?, numbers: [u8]) -> List<Text> {
  var labels = numbers.filter_map(label_unless_third)
  if start is some(label) { labels.insert(0, label) }
  running_joins(labels)
}

test "a start of 0 turns sizes into offsets" {
  expect scanned<Items<Int>, Int>(items([5, 3, 9]), :pieces(2), 0, [], n => n, add) == [0, 5, 8, 17]
}

test "the answer can be left in a part for each piece" {
  var offsets = Scan<Items<Int>, Int>.new("offsets", items([5, 3, 9]), :pieces(2), start: 0)
  var pending = offsets.jobs()
  while pending.pop() is some(job) { pending.append(offsets.accept(job.run(n => n, add))) }
  expect offsets.finish_in_parts() == [[0], [5], [8, 17]]
}

test "with no values, there's only the start" {
  expect scanned<Range, Int>(range(0, 0), :pieces(4), none, [], n => n, add).is_empty()
  expect scanned<Range, Int>(range(0, 9), :pieces(4), 7, [], _ => none, add) == [7]
}

test "a list's answer is the sequential one" (
  numbers: List<u8>,
  start: Text?,
  policy: Policy,
  schedule: List<u8>,
) {
  expect scanned(items(numbers), policy, start, schedule, label_unless_third, joined)
    == sequential(start, numbers)
}

test "an erratic source's answer is too" (
  source: Erratic,
  start: Text?,
  policy: Policy,
  schedule: List<u8>,
) {
  expect scanned(source, policy, start, schedule, label_unless_third, joined)
    == sequential(start, source.numbers)
}

test "several threads scan in any number of pieces" {
  numbers = List.filled_by(40, n => u8(n))
  var scan = Scan<Items<u8>, Text>.new("labels", items(numbers), :pieces(each(1..=41)), start: ">")
  while not scan.is_finished() {
    results = parallel.map(scan.jobs(), job => job.run(label_unless_third, joined))
    for done in reverse results { _ = scan.accept(done) }
  }

  expect scan.finish() == sequential(">", numbers)
}

test "a duplicate or unknown result is refused, and the answer is still right" {
  var sums = Scan<Range, Int>.new("sums", range(1, 5), :pieces(2))
  [total, front] = sums.jobs() else panic("the first piece's two passes are released")
  expect sums.accept(front.run(n => n, add)).is_empty()

  expect sums.accept(JobResult { id: front.id, value: :running([99]) }) fails :duplicate
  expect sums.accept(JobResult {
    id: JobId { ..total.id, run: RunId { ..total.id.run, name: "other" } },
    value: :total(:of(99)),
  }) fails :unknown

  expect sums.accept(JobResult {
    id: JobId { ..total.id, number: each(-1, 2, 3) },
    value: :running([99]),
  }) fails :unknown

  expect sums.accept(JobResult { id: total.id, value: :running([99]) }) fails :unknown
  expect sums.jobs() == [total] and not sums.is_finished()
  expect sums.finish() fails Unfinished { jobs_left: 2 }

  [back] = sums.accept(total.run(n => n, add)) else panic("the second piece is released")
  expect sums.accept(JobResult { id: back.id, value: :total(:of(99)) }) fails :unknown
  expect sums.accept(back.run(n => n, add)).is_empty() and sums.finish() == [1, 3, 6, 10]
}

// The user's functions are behind a port here, so that the test can count their calls.
port Counted {
  select(number: Int) pure -> Int
  combine(left: Int, right: Int) pure -> Int
}

type Adding {}

Adding is Counted {
  fn select(self, number: Int) -> Int { number }
  fn combine(self, left: Int, right: Int) -> Int { left + right }
}

test "a scan does about twice the sequential work" with Counted = Adding {} {
  pieces = each(1, 2, 7, 64)
  _ = scanned<Range, Int>(
    range(0, 500),
    :pieces(pieces),
    none,
    [],
    n => Counted.select(n),
    Counted.combine,
  )
  expect 500 <= Counted.select.calls.size <= 2 * 500
  expect 499 <= Counted.combine.calls.size <= 2 * 500 + pieces
}

test "a scan visits no item more than twice, however it's cut" with Counted = Adding {} {
  pieces = each(1..=21)
  start: Int? = each(some(0), none)
  _ = scanned<Range, Int>(
    range(0, 20),
    :pieces(pieces),
    start,
    [],
    n => Counted.select(n),
    Counted.combine,
  )

  for item in 0..20 {
    expect 1 <= Counted.select.calls.count(call => call.args.number == item) <= 2
  }

  expect Counted.combine.calls.size <= 2 * 20 + pieces
}

test "a new coordinator catches up from an earlier one's results" (order: List<u8>) {
  var earlier = Scan<Range, Int>.new("sums", range(0, 20), :pieces(5))
  var later = Scan<Range, Int>.new("sums", range(0, 20), :pieces(5))
  var pending = earlier.jobs(), schedule = copy order
  while pick(edit pending, edit schedule) is some(job) {
    done = job.run(n => n, add)
    unblocked = earlier.accept(done)
    expect later.accept(done) == unblocked
    pending.append(unblocked)
  }

  expect later.finish() == earlier.finish()
}
