// Times scans with a limit, in many pieces and of large values. Each has 20 s of the processor's
// time, which doesn't depend on what else the machine is running.
import splitjobs { Range, Scan, range }
import ./helpers { Problem, add_counts, check_answer, usage }

const size = 100_000_000
const frame_count = 4000
const bins = 65_536

// Calls `request` until it says that the run is finished, and fails as soon as that's too late.
fn time<E>(name: Str, request: fn() -> Bool fails E) {
  began = usage().time
  var requests = 0
  while not request() {
    requests += 1
    if requests % 100 == 0 and usage().time - began > 20s { break }
  }

  took = usage().time - began
  Console.print("{name}: {took}")
  if took > 20s { fail Problem.too_slow(name) }
}

fn sum_in_a_million_pieces(name: Str, limit: Int, first: Int?) {
  var run = Scan<Range, Int>.new("sums", range(0, size), :pieces(1_000_000)), last = 0
  time(name, () => {
    for job in run.jobs(limit, first) {
      _ = run.accept(job.run(n => n, (a, b) => a + b))
      if run.take_ready().last() is some(total) { last = total }
    }

    run.is_finished()
  })

  check_answer(name, run.values_taken == size and last == 4_999_999_950_000_000)
}

fn frame(number: Int) -> List<Int>? { List.filled(bins, number % 2) }

// Runs one job of each request, which is its last, or else its first.
fn running_histograms(name: Str, runs_last: Bool) {
  var run = Scan<Range, List<Int>>.new("frames", range(0, frame_count), :pieces(1000))
  var last = List<Int>()
  time(name, () => {
    jobs = if runs_last { run.jobs(limit: 8) } else { run.jobs(limit: 8, first: 1) }
    _ = run.accept(jobs[jobs.size - 1].run(frame, add_counts))
    if run.take_ready().last() is some(counts) { last = counts }
    run.is_finished()
  })

  check_answer(name, run.values_taken == frame_count and last == List.filled(bins, 2000))
}

fn main() {
  sum_in_a_million_pieces("a limit of 8", limit: 8, first: none)
  sum_in_a_million_pieces("a limit of 1", limit: 1, first: none)
  sum_in_a_million_pieces("the first 16 jobs", limit: 8, first: 16)
  running_histograms("histograms by the first job", runs_last: false)
  running_histograms("histograms by the last job", runs_last: true)
}
