// A coordinator that's started again keeps its run's name, and may still be sent the results of the
// earlier one's jobs.
import splitjobs { Range, Reduction, range }

fn add(a: Int, b: Int) -> Int { a + b }

test "a late result is refused after a restart with more pieces" {
  late = Reduction<Range, Int>.new("sum", range(0, 100), :pieces(2)).jobs()[0].run(n => n, add)
  var sum = Reduction<Range, Int>.new("sum", range(0, 100), :pieces(4))
  expect sum.accept(late) fails :unknown

  var pending = sum.jobs()
  while pending.pop() is some(job) { pending.append(sum.accept(job.run(n => n, add))) }
  expect sum.finish() == 4950
}
