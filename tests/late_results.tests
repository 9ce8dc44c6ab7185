// A new coordinator that has an earlier one's name may still be sent the results of that one's
// jobs.
import splitjobs { Collection, Policy, Range, Reduction, Scan, range }
import ./helpers { Erratic, add, joined, listed, running_joins }

test "a late result is refused by a new run in more pieces" {
  late = Reduction<Range, Int>.new("sum", range(0, 100), :pieces(2)).jobs()[0].run(n => n, add)
  var sum = Reduction<Range, Int>.new("sum", range(0, 100), :pieces(4))
  expect sum.accept(late) fails :unknown

  var pending = sum.jobs()
  while pending.pop() is some(job) { pending.append(sum.accept(job.run(n => n, add))) }
  expect sum.finish() == 4950
}

test "a result is accepted from a run with other items, if its name, size and pieces are the same" {
  late = Reduction<Range, Int>.new("sum", range(0, 100), :pieces(2)).jobs()[0].run(n => n, add)
  var sum = Reduction<Range, Int>.new("sum", range(100, 200), :pieces(2))
  expect sum.accept(late) succeeds

  var pending = sum.jobs()
  while pending.pop() is some(job) { pending.append(sum.accept(job.run(n => n, add))) }
  expect sum.finish() == 9950
}

type Length = Int where 0 <= it <= 12

type SmallPolicy = Policy
  where match it {
    :pieces(n) | :piece_size(n) => n <= 13
  }

// The source of a run is the numbers below its length, so it grows or shrinks at its end.
data Setup { length: Length, policy: SmallPolicy }

fn Setup.numbers(self) -> List<Int> { listed(range(0, @length)) }

// With `joined`, this makes an item that's lost, repeated or moved show in an answer.
fn label(number: Int) -> Text? { "{number};" }

test "a collection's answer is right, whatever run came before it" (earlier: Setup, now: Setup) {
  before = Collection<Range, Text>.new("run", range(0, earlier.length), earlier.policy)
  var run = Collection<Range, Text>.new("run", range(0, now.length), now.policy)
  for job in before.jobs() {
    run.accept(job.run(label)) catch reason { expect reason == :unknown and earlier != now }
  }

  for job in run.jobs() { run.accept(job.run(label)) }
  expect run.finish() == now.numbers().filter_map(label)
}

test "a reduction's answer is right, whatever run came before it" (earlier: Setup, now: Setup) {
  var before = Reduction<Range, Text>.new("run", range(0, earlier.length), earlier.policy)
  var run = Reduction<Range, Text>.new("run", range(0, now.length), now.policy)
  var pending = before.jobs()
  while pending.pop() is some(job) {
    done = job.run(label, joined)
    pending.append(before.accept(done))
    { _ = run.accept(done) } catch reason { expect reason == :unknown and earlier != now }
  }

  pending = run.jobs()
  while pending.pop() is some(job) { pending.append(run.accept(job.run(label, joined))) }
  expect (run.finish() else "") == now.numbers().filter_map(label).join("")
}

test "a scan's answer is right, whatever run came before it" (earlier: Setup, now: Setup) {
  var before = Scan<Range, Text>.new("run", range(0, earlier.length), earlier.policy)
  var run = Scan<Range, Text>.new("run", range(0, now.length), now.policy)
  var pending = before.jobs()
  while pending.pop() is some(job) {
    done = job.run(label, joined)
    pending.append(before.accept(done))
    { _ = run.accept(done) } catch reason { expect reason == :unknown and earlier != now }
  }

  pending = run.jobs()
  while pending.pop() is some(job) { pending.append(run.accept(job.run(label, joined))) }
  expect run.finish() == running_joins(now.numbers().filter_map(label))
}

// Two policies can give this source the same number of pieces, and cut it in different places.
test "an erratic source's answer is right too" (
  source: Erratic,
  earlier: SmallPolicy,
  now: SmallPolicy,
) {
  var run = Collection<Erratic, u8>.new("run", source, now)
  for job in Collection<Erratic, u8>.new("run", source, earlier).jobs() {
    run.accept(job.run(n => some(n))) catch reason { expect reason == :unknown and earlier != now }
  }

  for job in run.jobs() { run.accept(job.run(n => some(n))) }
  expect run.finish() == source.numbers
}
