// Values can be taken from a run before it's finished. Pieces are counted from 1 here.
import splitjobs {
  Collection, Items, Policy, Progress, Range, Scan, Unfinished, items, range, split,
}
import ./helpers { Erratic, add, even, joined, label_unless_third, listed, pick, square }

test "a collection's values are ready up to the first piece that's missing" {
  var run = Collection<Range, Int>.new("squares", range(0, 10), :pieces(5))
  results = run.jobs().map(job => job.run(square))
  for piece in [2, 4] { run.accept(results[piece - 1]) }
  expect run.take_ready().is_empty()

  run.accept(results[0])
  expect run.take_ready() == [0, 1, 4, 9]
  expect run.take_ready().is_empty()
  expect run.progress() == Progress { jobs_done: 3, job_count: 5 } and run.values_taken == 4
  expect run.accept(results[1]) fails :duplicate
  expect run.finish() fails Unfinished { jobs_left: 2 }

  for piece in [3, 5] { run.accept(results[piece - 1]) }
  expect run.finish() == [16, 25, 36, 49, 64, 81]
  expect run.finish_in_parts() == [[16, 25], [36, 49], [64, 81]]
}

test "a piece with no values holds nothing up" {
  var run = Collection<Items<Int>, Int>.new("even", items([1, 3, 4, 5, 7, 9, 6, 8]), :pieces(4))
  results = run.jobs().map(job => job.run(even))
  for piece in [1, 2, 4] { run.accept(results[piece - 1]) }
  expect run.take_ready() == [4]

  run.accept(results[2])
  expect run.take_ready() == [6, 8]
  expect run.finish().is_empty() and run.finish_in_parts().is_empty()
}

test "a collection gives just the ready values, whenever they're taken" (
  source: Erratic,
  policy: Policy,
  order: List<u8>,
  skips: List<Bool>,
) {
  lists = split(source, policy).map(piece => listed(piece).filter_map(label_unless_third))
  var run = Collection<Erratic, Text>.new("run", source, policy)
  var pending = run.jobs(), schedule = copy order, taken = List<Text>(), pieces_taken = 0
  while pick(edit pending, edit schedule) is some(job) {
    run.accept(job.run(label_unless_third))
    if skips.get(job.id.number) == true { continue }

    taken.append(run.take_ready())
    pieces_taken = pending.first()?.id.number else lists.size
    expect taken == lists[..pieces_taken].flat_map(list => list) and run.values_taken == taken.size
    expect run.jobs() == pending
  }

  expect run.finish_in_parts() == lists[pieces_taken..]
  expect taken + run.finish() == source.numbers.filter_map(label_unless_third)
}

test "a scan's start is ready at once, and its jobs still carry on from it" {
  var run = Scan<Items<Int>, Int>.new("offsets", items([5, 3, 9]), :pieces(each(1..=3)), start: 100)
  var pending = run.jobs()
  expect run.take_ready() == [100] and run.values_taken == 1
  expect run.take_ready().is_empty() and run.jobs() == pending

  while pending.pop() is some(job) { pending.append(run.accept(job.run(n => n, add))) }
  expect run.finish() == [105, 108, 117]
}

test "a scan gives just the ready totals, whenever they're taken" (
  source: Erratic,
  has_start: Bool,
  policy: Policy,
  order: List<u8>,
  skips: List<Bool>,
) {
  // The parts of the answer, from one sequential pass.
  start: Text? = if has_start { ">" } else { none }
  var parts = List<List<Text>>(), total: Text = start else ""
  if has_start { parts.push([total]) }
  for piece in split(source, policy) {
    var part = List<Text>()
    for label in listed(piece).filter_map(label_unless_third) {
      total += label
      part.push(total)
    }

    parts.push(part)
  }

  var run = Scan<Erratic, Text>.new("run", source, policy, start)
  var untouched = copy run, is_done = List.filled(run.progress().job_count, false)
  var pending = run.jobs(), schedule = copy order, taken = List<Text>(), parts_taken = 0
  lead = if has_start { 1 } else { 0 }
  while pick(edit pending, edit schedule) is some(job) {
    done = job.run(label_unless_third, joined)
    released = run.accept(done)
    expect released == untouched.accept(done)
    pending.append(released)
    is_done[job.id.number] = true
    if skips.get(job.id.number) == true { continue }

    taken.append(run.take_ready())
    second_passes = is_done.last_items(parts.size - lead)
    parts_taken = lead + (second_passes.find(false) else second_passes.size)
    expect taken == parts[..parts_taken].flat_map(part => part) and run.values_taken == taken.size
    expect run.jobs() == untouched.jobs()
    expect run.accept(done) fails :duplicate
  }

  expect run.finish_in_parts() == parts[parts_taken..]
  expect taken + run.finish() == parts.flat_map(part => part)
}
