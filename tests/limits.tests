// A request for jobs can be limited to the first few pieces that haven't been taken. Pieces are
// counted from 1 here.
import splitjobs {
  Collection, Items, Policy, Positive, Progress, Range, Scan, ScanJob, Splittable, items, range,
  split,
}
import ./helpers {
  Erratic, add, even, joined, label_unless_third, listed, pick, square, through_bytes,
}

fn squares() -> Collection<Range, Int> { Collection.new("squares", range(0, 10), :pieces(5)) }

fn pieces_given<S: Splittable>(run: Collection<S, Int>, limit: Positive?) -> List<Int> {
  run.jobs(limit).map(job => job.id.number + 1)
}

test "a limit gives a collection's first pieces" {
  run = squares()
  expect pieces_given(run, 2) == [1, 2]
  expect pieces_given(run, each(5, 100, none)) == [1, 2, 3, 4, 5]
}

test "a piece counts until it's taken, and a resumed run counts from the same piece" {
  var run = squares()
  results = run.jobs().map(job => job.run(square))
  run.accept(results[1])
  expect pieces_given(run, 2) == [1]

  run.accept(results[0])
  expect run.jobs(limit: 2).is_empty() and not run.is_finished()
  expect run.take_ready() == [0, 1, 4, 9]
  expect pieces_given(run, 1) == [3] and pieces_given(run, 2) == [3, 4]
  expect pieces_given(run, Int.max_value()) == [3, 4, 5]

  run = Collection.resume("squares", range(0, 10), :pieces(5), through_bytes(run.checkpoint()))
  expect pieces_given(run, 2) == [3, 4]

  for piece in [3, 4, 5] { run.accept(results[piece - 1]) }
  expect run.jobs(limit: each(1, 2, 3, Int.max_value())).is_empty()
  expect run.finish() == [16, 25, 36, 49, 64, 81]
}

test "a request can ask for just its first jobs" {
  var run = squares()
  all = run.jobs()
  expect run.jobs(first: 2) == all[..2] and run.jobs(first: each(5, 6, Int.max_value())) == all

  run.accept(all[1].run(square))
  expect run.jobs(limit: 4, first: 2) == [all[0], all[2]]
  expect run.jobs(limit: 2, first: 2) == [all[0]]
}

test "a result is accepted for a job that a limit left out" {
  var run = squares()
  last = run.jobs()[4].run(square)
  expect pieces_given(run, 2) == [1, 2]

  run.accept(last)
  expect run.progress() == Progress { jobs_done: 1, job_count: 5 }
  expect pieces_given(run, 2) == [1, 2]
}

test "after going back to an older checkpoint, results are accepted even beyond the limit" {
  var run = Collection<Range, Int>.new("numbers", range(0, 5), :pieces(5))
  saved = run.checkpoint()
  early = run.jobs(limit: 2).map(job => job.run(n => some(n)))
  for done in early { run.accept(done) }
  expect run.take_ready() == [0, 1] and pieces_given(run, 2) == [3, 4]
  late = run.jobs(limit: 2).map(job => job.run(n => some(n)))

  run = Collection.resume("numbers", range(0, 5), :pieces(5), saved)
  for done in late + [early[1]] { run.accept(done) }
  expect pieces_given(run, 2) == [1]

  run.accept(early[0])
  expect run.jobs(limit: 2).is_empty()
  expect run.take_ready() == [0, 1, 2, 3] and pieces_given(run, 2) == [5]
}

test "a piece with no values counts until it's taken too" {
  var run = Collection<Items<Int>, Int>.new("even", items([1, 3, 4, 5, 7, 9, 6, 8]), :pieces(4))
  expect pieces_given(run, 1) == [1]

  run.accept(run.jobs(limit: 1)[0].run(even))
  expect run.jobs(limit: 1).is_empty()
  expect run.take_ready().is_empty() and pieces_given(run, 1) == [2]

  run.accept(run.jobs(limit: 1)[0].run(even))
  expect run.take_ready() == [4] and pieces_given(run, 1) == [3]
}

type Few = Int where 1 <= it <= 8

// The limits that tell a run's pieces apart, and one that would overflow if it were added to.
fn limits_for(piece_count: Size) -> List<Int> {
  List.filled_by(piece_count + 1, n => n + 1) + [Int.max_value()]
}

test "at any point, a limit leaves out just the jobs of a collection's later pieces" (
  source: Erratic,
  policy: Policy,
  order: List<u8>,
  skips: List<Bool>,
  first: Few,
) {
  var run = Collection<Erratic, Text>.new("run", source, policy)
  var pending = run.jobs(), schedule = copy order
  var untaken = List.filled_by(split(source, policy).size, piece => piece)
  while pick(edit pending, edit schedule) is some(job) {
    run.accept(job.run(label_unless_third))
    if skips.get(job.id.number) != true {
      _ = run.take_ready()
      untaken.retain(piece => pending.any(left => left.id.number <= piece))
    }

    for limit in limits_for(untaken.size) {
      allowed = untaken.first_items(min(limit, untaken.size))
      given = pending.filter(left => allowed.has(left.id.number))
      expect run.jobs(limit) == given
      expect run.jobs(limit, first) == given.first_items(first)
    }
  }
}

// Names a job by its kind, and by the items or totals that it works on.
fn described(job: ScanJob<Items<Int>, Int>) -> Text {
  match job.work {
    :total(_, piece) => "first {listed(piece)}"
    :combine(left, right) => "combine {left} {right}"
    :scan(_, piece) => "second {listed(piece)}"
  }
}

test "a limit only leaves out a scan's second passes, and its start isn't a piece" {
  var run = Scan<Items<Int>, Int>.new("sums", items([5, 3, 9, 2, 4, 1]), :pieces(3), start: 100)
  given = run.jobs(limit: 1)
  expect given.map(described) == ["first [5, 3]", "first [9, 2]", "second [5, 3]"]
  expect run.take_ready() == [100] and run.jobs(limit: 1) == given

  results = given.map(job => job.run(n => n, add))
  expect run.accept(results[0]).map(described) == ["second [9, 2]"]
  _ = run.accept(results[1])
  expect run.jobs(limit: 1).map(described) == ["combine of(108) of(11)", "second [5, 3]"]
  expect run.jobs(limit: 2).map(described)
    == ["combine of(108) of(11)", "second [5, 3]", "second [9, 2]"]

  _ = run.accept(results[2])
  expect run.take_ready() == [105, 108]
  expect run.jobs(limit: 1).map(described) == ["combine of(108) of(11)", "second [9, 2]"]
}

test "a scan's first jobs are its earliest that are due, whichever pass they're in" {
  var run = Scan<Items<Int>, Int>.new("sums", items([5, 3, 9, 2, 4, 1]), :pieces(3), start: 100)
  jobs = run.jobs(first: 2)
  expect jobs.map(described) == ["first [5, 3]", "first [9, 2]"]

  _ = run.accept(jobs[0].run(n => n, add))
  expect run.jobs(first: 2).map(described) == ["first [9, 2]", "second [5, 3]"]
  expect run.jobs(first: 9).map(described) == ["first [9, 2]", "second [5, 3]", "second [9, 2]"]
  expect run.jobs(limit: 1, first: 9).map(described) == ["first [9, 2]", "second [5, 3]"]
}

test "at any point, a limit leaves out just the second passes of a scan's later pieces" (
  source: Erratic,
  start: Text?,
  policy: Policy,
  order: List<u8>,
  skips: List<Bool>,
  first: Few,
) {
  var run = Scan<Erratic, Text>.new("run", source, policy, start)
  var pending = run.jobs(), schedule = copy order, done = List<Int>()

  // The second passes have the last numbers, in source order.
  piece_count = split(source, policy).size
  var untaken = List.filled_by(piece_count, at => run.progress().job_count - piece_count + at)
  while pick(edit pending, edit schedule) is some(job) {
    pending.append(run.accept(job.run(label_unless_third, joined)))
    done.push(job.id.number)
    if skips.get(job.id.number) != true {
      _ = run.take_ready()
      while untaken.first() is some(next) and done.has(next) { _ = untaken.remove(0) }
    }

    due = pending.sorted_by(left => left.id.number)
    for limit in limits_for(untaken.size) {
      allowed = untaken.first_items(min(limit, untaken.size))
      given = due.filter(left => left.work is not :scan(_, _) or allowed.has(left.id.number))
      expect run.jobs(limit) == given
      expect run.jobs(limit, first) == given.first_items(first)
    }
  }
}
