// Scans 100 million integers, whose totals come to 800 MB, and takes them as they're ready.
import splitjobs { Range, Scan, range }
import unix { Process }

const size = 100_000_000

type Problem = wrong_totals | peak_bytes(Int)

fn main() {
  var run = Scan<Range, Int>.new("sums", range(0, size), :pieces(1000))
  while run.jobs().first() is some(job) {
    _ = run.accept(job.run(n => n, (a, b) => a + b))
    last = run.take_ready().last() else continue
    if last != run.values_taken * (run.values_taken - 1) / 2 { fail Problem.wrong_totals }
  }

  if run.values_taken != size or not run.finish().is_empty() { fail Problem.wrong_totals }

  :ok(_, _, peak) = Process.resource_usage() else panic("a process can measure itself")
  Console.print("peak memory: {peak / 1_000_000} MB")
  if peak >= 100_000_000 { fail Problem.peak_bytes(peak) }
}
