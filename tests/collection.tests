import splitjobs {
  Collection, JobId, JobResult, Policy, Range, RunId, Splittable, Unfinished, items, range,
}
import ./helpers { Erratic, label_unless_third, pick }

fn collected<S: Splittable, A: Owned>(
  take source: S,
  policy: Policy,
  take schedule: List<u8>,
  select: pure fn(S.Item) -> A?,
) -> List<A> {
  var collection = Collection<S, A>.new("test", source, policy)
  var pending = collection.jobs()
  while pick(edit pending, edit schedule) is some(job) { collection.accept(job.run(select)) }
  collection.finish()
}

test "a list's values come in source order" (
  numbers: List<u8>,
  policy: Policy,
  schedule: List<u8>,
) {
  expect collected(items(numbers), policy, schedule, label_unless_third)
    == numbers.filter_map(label_unless_third)
}

test "an erratic source's do too" (source: Erratic, policy: Policy, schedule: List<u8>) {
  expect collected(source, policy, schedule, label_unless_third)
    == source.numbers.filter_map(label_unless_third)
}

fn doubled_if_positive(word: Text) -> Int? {
  number = try word.to_int()
  if number > 0 { 2 * number } else { none }
}

test "stages chain inside one function, and one run's answer is the next one's source" {
  words: List<Text> = ["4", "x", "-1", "7"]
  numbers = collected(items(words), :pieces(3), [2, 1], doubled_if_positive)
  expect collected(items(numbers), :pieces(2), [1], n => some(n + 1)) == [9, 15]
}

test "a duplicate or unknown result is refused, and the answer is still right" {
  var squares = Collection<Range, Int>.new("squares", range(1, 5), :pieces(2))
  [front, back] = squares.jobs() else panic("there are two pieces")
  squares.accept(back.run(n => n * n))

  expect squares.accept(JobResult { id: back.id, value: [99] }) fails :duplicate
  expect squares.accept(JobResult {
    id: JobId { ..front.id, run: RunId { ..front.id.run, name: "other" } },
    value: [99],
  }) fails :unknown

  expect squares.accept(JobResult {
    id: JobId { ..front.id, number: each(-1, 2) },
    value: [99],
  }) fails :unknown

  expect squares.jobs() == [front] and not squares.is_finished()
  expect squares.finish() fails Unfinished { jobs_left: 1 }

  squares.accept(front.run(n => n * n))
  expect squares.is_finished() and squares.finish() == [1, 4, 9, 16]
  expect squares.finish_in_parts() == [[1, 4], [9, 16]]
}
