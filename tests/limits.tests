// A request for jobs can be limited to the first few pieces that haven't been taken. Pieces are
// counted from 1 here.
import bytes
import splitjobs {
  Checkpoint, Collection, Items, Policy, Positive, Progress, Range, Splittable, items, range, split,
}
import ./helpers { Erratic, label_unless_third, pick }

fn square(n: Int) -> Int? { n * n }

fn even(n: Int) -> Int? {
  if n % 2 == 0 { n } else { none }
}

fn squares() -> Collection<Range, Int> { Collection.new("squares", range(0, 10), :pieces(5)) }

fn pieces_given<S: Splittable>(run: Collection<S, Int>, limit: Positive?) -> List<Int> {
  run.jobs(limit).map(job => job.id.number + 1)
}

test "a limit gives a collection's first pieces" {
  run = squares()
  expect pieces_given(run, 2) == [1, 2]
  expect pieces_given(run, each(5, 100, none)) == [1, 2, 3, 4, 5]
}

test "a piece counts until it's taken, and a resumed run counts from the same piece" {
  var run = squares()
  results = run.jobs().map(job => job.run(square))
  run.accept(results[1])
  expect pieces_given(run, 2) == [1]

  run.accept(results[0])
  expect run.jobs(limit: 2).is_empty() and not run.is_finished()
  expect run.take_ready() == [0, 1, 4, 9]
  expect pieces_given(run, 1) == [3] and pieces_given(run, 2) == [3, 4]
  expect pieces_given(run, Int.max_value()) == [3, 4, 5]

  saved = bytes.try_decode<Checkpoint<Int>>(bytes.encode(run.checkpoint())) else panic("it reads")
  run = Collection.resume("squares", range(0, 10), :pieces(5), saved)
  expect pieces_given(run, 2) == [3, 4]

  for piece in [3, 4, 5] { run.accept(results[piece - 1]) }
  expect run.jobs(limit: each(1, 2, 3, Int.max_value())).is_empty()
  expect run.finish() == [16, 25, 36, 49, 64, 81]
}

test "a result is accepted for a job that a limit left out" {
  var run = squares()
  last = run.jobs()[4].run(square)
  expect pieces_given(run, 2) == [1, 2]

  run.accept(last)
  expect run.progress() == Progress { jobs_done: 1, job_count: 5 }
  expect pieces_given(run, 2) == [1, 2]
}

test "a piece with no values counts until it's taken too" {
  var run = Collection<Items<Int>, Int>.new("even", items([1, 3, 4, 5, 7, 9, 6, 8]), :pieces(4))
  expect pieces_given(run, 1) == [1]

  run.accept(run.jobs(limit: 1)[0].run(even))
  expect run.jobs(limit: 1).is_empty()
  expect run.take_ready().is_empty() and pieces_given(run, 1) == [2]

  run.accept(run.jobs(limit: 1)[0].run(even))
  expect run.take_ready() == [4] and pieces_given(run, 1) == [3]
}

// The limits that tell a run's pieces apart, and one that would overflow if it were added to.
fn limits_for(piece_count: Size) -> List<Int> {
  List.filled_by(piece_count + 1, n => n + 1) + [Int.max_value()]
}

test "at any point, a limit leaves out just the jobs of a collection's later pieces" (
  source: Erratic,
  policy: Policy,
  order: List<u8>,
  skips: List<Bool>,
) {
  var run = Collection<Erratic, Text>.new("run", source, policy)
  var pending = run.jobs(), schedule = copy order
  var untaken = List.filled_by(split(source, policy).size, piece => piece)
  while pick(edit pending, edit schedule) is some(job) {
    run.accept(job.run(label_unless_third))
    if skips.get(job.id.number) != true {
      _ = run.take_ready()
      untaken.retain(piece => pending.any(left => left.id.number <= piece))
    }

    for limit in limits_for(untaken.size) {
      allowed = untaken.first_items(min(limit, untaken.size))
      expect run.jobs(limit) == pending.filter(left => allowed.has(left.id.number))
    }
  }
}
