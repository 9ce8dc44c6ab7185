// A run can be saved at any point, and resumed. Pieces are counted from 1 here.
import bytes { Anywhere, Bytes }
import json { Json }
import splitjobs { BadCheckpoint, Checkpoint, Items, Policy, Progress, Reduction, items }
import ./helpers { Erratic, joined, label_unless_third, pick }

fn through_json<A: Json + Owned>(saved: Checkpoint<A>) -> Checkpoint<A> {
  json.try_decode<Checkpoint<A>>(json.encode(saved)) else panic("a checkpoint reads back")
}

fn through_bytes<A: Bytes<Anywhere> + Owned>(saved: Checkpoint<A>) -> Checkpoint<A> {
  bytes.try_decode<Checkpoint<A>>(bytes.encode(saved)) else panic("a checkpoint reads back")
}

type Joining = Reduction<Items<Text>, Text>

fn letters(count: Size) -> Items<Text> { items(List.filled_by(count, at => "{Char(u8(97 + at))}")) }
fn itself(letter: Text) -> Text? { letter }

// Joins the letters a to h in four pieces, and has accepted the first two.
fn half_joined() -> Joining {
  var run = Joining.new("join", letters(8), :pieces(4))
  for job in run.jobs()[..2] { _ = run.accept(job.run(itself, joined)) }
  run
}

test "a resumed reduction accepts a result that was on its way, and not one that it had" {
  results = Joining.new("join", letters(8), :pieces(4)).jobs().map(job => job.run(itself, joined))
  var run = Joining.resume("join", letters(8), :pieces(4), through_json(half_joined().checkpoint()))
  expect run.progress() == Progress { jobs_done: 2, job_count: 7 }
  expect run.jobs().map(job => job.work) == [
    :total(items<Text>(["e", "f"])),
    :total(items<Text>(["g", "h"])),
    :combine(:of("ab"), :of("cd")),
  ]

  expect run.accept(results[0]) fails :duplicate
  expect run.accept(results[2]) succeeds
  var pending = run.jobs()
  while pending.pop() is some(job) { pending.append(run.accept(job.run(itself, joined))) }
  expect run.finish() == "abcdefgh"
}

test "another run's checkpoint is refused as that, even if it's damaged too" {
  var saved = half_joined().checkpoint()
  expect Joining.resume("join", letters(8), :piece_size(2), saved) succeeds

  if each(false, true) { saved.marks.clear() }
  expect Joining.resume("other", letters(8), :pieces(4), saved) fails :other_run
  expect Joining.resume("join", letters(9), :pieces(4), saved) fails :other_run
  expect Joining.resume("join", letters(8), :pieces(2), saved) fails :other_run
}

test "a checkpoint is damaged if a result that's needed is gone" {
  var saved = half_joined().checkpoint()
  saved.marks[0] = each(:held, :spent, :taken)
  saved.held = :reduction([:of("cd")])
  expect Joining.resume("join", letters(8), :pieces(4), saved) fails :damaged
}

test "a checkpoint is damaged if a job is done before its inputs" {
  var saved = half_joined().checkpoint()
  saved.marks[6] = :held
  saved.held = :reduction([:of("ab"), :of("cd"), :of("abcdefgh")])
  expect Joining.resume("join", letters(8), :pieces(4), saved) fails :damaged
}

// An Erratic source can't be written as JSON or bytes.
test "a reduction that's resumed after each result acts like one that never was" (
  source: Erratic,
  policy: Policy,
  order: List<u8>,
) {
  var steady = Reduction<Erratic, Text>.new("run", source, policy)
  var resumed = copy steady, pending = steady.jobs(), schedule = copy order
  while pick(edit pending, edit schedule) is some(job) {
    done = job.run(label_unless_third, joined)
    released = steady.accept(done)
    expect resumed.accept(done) == released
    pending.append(released)

    resumed =
      Reduction.resume("run", source, policy, through_bytes(through_json(resumed.checkpoint())))
    expect resumed.jobs() == steady.jobs() and resumed.progress() == steady.progress()
    expect resumed.accept(done) fails :duplicate
  }

  expect resumed.finish() == steady.finish()
}

expect "{BadCheckpoint.other_run}" == "the checkpoint is another run's"
expect "{BadCheckpoint.damaged}" == "the checkpoint is damaged"
