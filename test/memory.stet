// Scans 100 million integers, whose totals come to 800 MB, and takes them as they're ready.
import splitjobs { Range, Scan, ScanJob, range }
import ./helpers { Problem, check_answer, usage }

const size = 100_000_000

fn scan_all(next_job: fn(Scan<Range, Int>) -> ScanJob<Range, Int>?) {
  var run = Scan<Range, Int>.new("sums", range(0, size), :pieces(1000))
  while next_job(run) is some(job) {
    _ = run.accept(job.run(n => n, (a, b) => a + b))
    last = run.take_ready().last() else continue
    check_answer("a total", last == run.values_taken * (run.values_taken - 1) / 2)
  }

  check_answer("the count of totals", run.values_taken == size and run.finish().is_empty())

  peak = usage().peak_bytes
  Console.print("peak memory: {peak / 1_000_000} MB")
  if peak >= 100_000_000 { fail Problem.too_large("a peak of {peak} bytes") }
}

// The earliest piece's list always comes back last, so only the limit keeps the others from piling
// up behind it.
fn with_a_slow_worker(run: Scan<Range, Int>) -> ScanJob<Range, Int>? {
  jobs = run.jobs(limit: 8)
  jobs.first_where(job => job.work is not :scan(_, _)) else jobs.last()
}

fn main() {
  scan_all(run => run.jobs().first())
  scan_all(run => run.jobs(limit: 8).last())
  scan_all(with_a_slow_worker)
}
