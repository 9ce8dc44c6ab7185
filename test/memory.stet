// Scans 100 million integers, whose totals come to 800 MB, and takes them as they're ready.
import splitjobs { Range, Scan, ScanJob, range }
import unix { Process }

const size = 100_000_000

type Problem = wrong_totals | peak_bytes(Int)

fn scan_all(next_job: fn(Scan<Range, Int>) -> ScanJob<Range, Int>?) {
  var run = Scan<Range, Int>.new("sums", range(0, size), :pieces(1000))
  while next_job(run) is some(job) {
    _ = run.accept(job.run(n => n, (a, b) => a + b))
    last = run.take_ready().last() else continue
    if last != run.values_taken * (run.values_taken - 1) / 2 { fail Problem.wrong_totals }
  }

  if run.values_taken != size or not run.finish().is_empty() { fail Problem.wrong_totals }

  :ok(_, _, peak) = Process.resource_usage() else panic("a process can measure itself")
  Console.print("peak memory: {peak / 1_000_000} MB")
  if peak >= 100_000_000 { fail Problem.peak_bytes(peak) }
}

// The earliest piece's list always comes back last, so only the limit keeps the others from piling
// up behind it.
fn with_a_slow_worker(run: Scan<Range, Int>) -> ScanJob<Range, Int>? {
  jobs = run.jobs(limit: 8)
  jobs.first_where(job => job.work is not :scan(_, _)) else jobs.last()
}

fn main() {
  scan_all(run => run.jobs().first())
  scan_all(run => run.jobs(limit: 8).last())
  scan_all(with_a_slow_worker)
}
