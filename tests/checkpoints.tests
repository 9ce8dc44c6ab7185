// A run can be saved at any point, and resumed. Pieces are counted from 1 here.
import json
import splitjobs {
  BadCheckpoint, Checkpoint, Collection, Items, Policy, Progress, Range, Reduction, Scan, items,
  range,
}
import ./helpers {
  Erratic, add, joined, label_unless_third, pick, square, through_bytes, through_json,
}

type Joining = Reduction<Items<Text>, Text>

fn letters(count: Size) -> Items<Text> { items(List.filled_by(count, at => "{Char(u8(97 + at))}")) }
fn itself(letter: Text) -> Text? { letter }

// Joins the letters a to h in four pieces, and has accepted the first two.
fn half_joined() -> Joining {
  var run = Joining.new("join", letters(8), :pieces(4))
  for job in run.jobs()[..2] { _ = run.accept(job.run(itself, joined)) }
  run
}

test "a resumed reduction accepts a result that was on its way, and not one that it had" {
  results = Joining.new("join", letters(8), :pieces(4)).jobs().map(job => job.run(itself, joined))
  var run = Joining.resume("join", letters(8), :pieces(4), through_json(half_joined().checkpoint()))
  expect run.progress() == Progress { jobs_done: 2, job_count: 7 }
  expect run.jobs().map(job => job.work) == [
    :total(items<Text>(["e", "f"])),
    :total(items<Text>(["g", "h"])),
    :combine(:of("ab"), :of("cd")),
  ]

  expect run.accept(results[0]) fails :duplicate
  expect run.accept(results[2]) succeeds
  var pending = run.jobs()
  while pending.pop() is some(job) { pending.append(run.accept(job.run(itself, joined))) }
  expect run.finish() == "abcdefgh"
}

test "another run's checkpoint is refused as that, even if it's damaged too" {
  var saved = half_joined().checkpoint()
  expect Joining.resume("join", letters(8), :piece_size(2), saved) succeeds

  if each(false, true) { saved.marks.clear() }
  expect Joining.resume("other", letters(8), :pieces(4), saved) fails :other_run
  expect Joining.resume("join", letters(9), :pieces(4), saved) fails :other_run
  expect Joining.resume("join", letters(8), :pieces(2), saved) fails :other_run
}

test "a checkpoint is damaged if a result that's needed is gone" {
  var saved = half_joined().checkpoint()
  saved.marks[0] = each(:held, :spent, :taken)
  saved.held = :reduction([:of("cd")])
  expect Joining.resume("join", letters(8), :pieces(4), saved) fails :damaged
}

test "a checkpoint is damaged if a job is done before its inputs" {
  var saved = half_joined().checkpoint()
  saved.marks[6] = :held
  saved.held = :reduction([:of("ab"), :of("cd"), :of("abcdefgh")])
  expect Joining.resume("join", letters(8), :pieces(4), saved) fails :damaged
}

// An Erratic source can't be written as JSON or bytes.
test "a reduction that's resumed after each result acts like one that never was" (
  source: Erratic,
  policy: Policy,
  order: List<u8>,
) {
  var steady = Reduction<Erratic, Text>.new("run", source, policy)
  var resumed = copy steady, pending = steady.jobs(), schedule = copy order
  while pick(edit pending, edit schedule) is some(job) {
    done = job.run(label_unless_third, joined)
    released = steady.accept(done)
    expect resumed.accept(done) == released
    pending.append(released)

    resumed =
      Reduction.resume("run", source, policy, through_bytes(through_json(resumed.checkpoint())))
    expect resumed.jobs() == steady.jobs() and resumed.progress() == steady.progress()
    expect resumed.accept(done) fails :duplicate
  }

  expect resumed.finish() == steady.finish()
}

test "a resumed collection gives the values again that were taken after it was saved" {
  var lost = Collection<Range, Int>.new("squares", range(0, 10), :pieces(5))
  results = lost.jobs().map(job => job.run(square))
  for piece in [2, 4, 1] { lost.accept(results[piece - 1]) }
  expect lost.take_ready() == [0, 1, 4, 9]
  saved = lost.checkpoint()
  expect saved.held == :collection([[36, 49]])
  lost.accept(results[2])
  expect lost.take_ready() == [16, 25, 36, 49]

  var run = Collection<Range, Int>.resume("squares", range(0, 10), :pieces(5), saved)
  expect run.values_taken == 4 and run.jobs().map(job => job.id) == [results[2].id, results[4].id]
  run.accept(results[2])
  expect run.take_ready() == [16, 25, 36, 49]
}

test "a collection that's resumed after each result acts like one that never was" (
  source: Erratic,
  policy: Policy,
  order: List<u8>,
  skips: List<Bool>,
) {
  var steady = Collection<Erratic, Text>.new("run", source, policy)
  var resumed = copy steady, pending = steady.jobs(), schedule = copy order
  while pick(edit pending, edit schedule) is some(job) {
    done = job.run(label_unless_third)
    steady.accept(done)
    resumed.accept(done)
    if skips.get(job.id.number) != true { expect resumed.take_ready() == steady.take_ready() }

    saved = through_bytes(through_json(resumed.checkpoint()))
    resumed = Collection.resume("run", source, policy, saved)
    expect resumed.jobs() == steady.jobs() and resumed.progress() == steady.progress()
    expect resumed.values_taken == steady.values_taken
    expect resumed.accept(done) fails :duplicate
  }

  expect resumed.finish_in_parts() == steady.finish_in_parts()
}

test "a scan's start is taken once, and its jobs carry on from it after a restart" {
  sizes = items([5, 3, 9, 2, 4, 1])
  var run = Scan<Items<Int>, Int>.new("offsets", sizes, :pieces(3), start: 100)
  expect run.take_ready() == [100]
  run = Scan.resume("offsets", sizes, :pieces(3), through_bytes(run.checkpoint()))
  expect run.take_ready().is_empty()

  // The job with the highest number is the second pass of piece 3.
  for _ in 1..run.progress().job_count { _ = run.accept(run.jobs()[0].run(n => n, add)) }
  expect run.take_ready() == [105, 108, 117, 119] and run.values_taken == 5
  _ = run.accept(run.jobs()[0].run(n => n, add))
  expect run.finish() == [123, 124]
}

test "a start that's been taken is saved until both of the first piece's passes are done" {
  var run = Scan<Range, Int>.new("sums", range(0, 4), :pieces(2), start: 100)
  var passes = run.jobs()
  if each(false, true) { passes.reverse() }
  _ = run.take_ready()
  for job in passes {
    expect run.checkpoint().held is :scan(:taken(100), _)
    _ = run.accept(job.run(n => n, add))
  }

  expect run.checkpoint().held is :scan(:spent, _)
}

test "a scan that's resumed after each result acts like one that never was" (
  source: Erratic,
  has_start: Bool,
  policy: Policy,
  order: List<u8>,
  skips: List<Bool>,
) {
  var steady = Scan<Erratic, Text>.new("run", source, policy, if has_start { ">" } else { none })
  var resumed = copy steady, pending = steady.jobs(), schedule = copy order
  while pick(edit pending, edit schedule) is some(job) {
    done = job.run(label_unless_third, joined)
    released = steady.accept(done)
    expect resumed.accept(done) == released
    pending.append(released)
    if skips.get(job.id.number) != true { expect resumed.take_ready() == steady.take_ready() }

    resumed = Scan.resume("run", source, policy, through_bytes(through_json(resumed.checkpoint())))
    expect resumed.jobs() == steady.jobs() and resumed.progress() == steady.progress()
    expect resumed.values_taken == steady.values_taken
    expect resumed.accept(done) fails :duplicate
  }

  expect resumed.finish_in_parts() == steady.finish_in_parts()
}

// In one piece, each kind of run has one job, so only the kind tells these checkpoints apart.
test "one kind of run's checkpoint doesn't resume as another kind" {
  source = range(0, 4)
  kind = each(0..3)
  saved = through_bytes(
    through_json(
      [
        Collection<Range, Int>.new("run", source, :pieces(1)).checkpoint(),
        Reduction<Range, Int>.new("run", source, :pieces(1)).checkpoint(),
        Scan<Range, Int>.new("run", source, :pieces(1)).checkpoint(),
      ][kind]
    )
  )

  if kind != 0 {
    expect Collection.resume("run", source, :pieces(1), saved) fails :damaged
  }

  if kind != 1 {
    expect Reduction.resume("run", source, :pieces(1), saved) fails :damaged
  }

  if kind != 2 {
    expect Scan.resume("run", source, :pieces(1), saved) fails :damaged
  }

  expect Collection.resume("other", source, :pieces(1), saved) fails :other_run
  expect Scan.resume("other", source, :pieces(1), saved) fails :other_run
}

// None is a value like any other here, which mustn't come back as a start or a result that's
// absent.
test "any checkpoint of optional values goes through JSON and bytes" (saved: Checkpoint<Int?>) {
  expect through_json(saved) == saved and through_bytes(saved) == saved
}

// Users keep checkpoints in files, so a later version has to go on reading this.
test "a checkpoint's JSON keeps its layout" {
  var run = Scan<Items<Int>, Int>.new("offsets", items([5, 3, 9, 2]), :pieces(2), start: 100)
  for job in run.jobs() { _ = run.accept(job.run(n => n, add)) }
  expect run.take_ready() == [100, 105, 108]
  expect json.encode(run.checkpoint())
    == `{"run":{"name":"offsets","source_size":4,"pieces_wanted":2},`
      + `"marks":["held","taken","open"],`
      + `"held":{"scan":["spent",[{"total":{"of":108}}]]},"values_taken":3}`
}

expect "{BadCheckpoint.other_run}" == "the checkpoint is another run's"
expect "{BadCheckpoint.damaged}" == "the checkpoint is damaged"
