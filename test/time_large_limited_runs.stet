// Times runs with a limit, in a million pieces and of large values. Each has to end within 20 s of
// the processor's time.
import splitjobs { Collection, Range, Scan, range }
import ./helpers { Problem, add_counts, check_answer, usage }

const size = 100_000_000
const piece_count = 1_000_000
const frame_count = 4000
const bins = 65_536

// Calls `request` until it says that the run is finished, and fails as soon as that's too late.
fn time<E>(name: Str, request: fn() -> Bool fails E) {
  began = usage().time
  var requests = 0
  while not request() {
    requests += 1
    if requests % 100 == 0 and usage().time - began > 20s { break }
  }

  took = usage().time - began
  Console.print("{name}: {took}")
  if took > 20s { fail Problem.too_slow(name) }
}

fn sum_in_a_million_pieces(name: Str, limit: Int, first: Int?) {
  var run = Scan<Range, Int>.new("sums", range(0, size), :pieces(piece_count)), last = 0
  time(name, () => {
    for job in run.jobs(limit, first) {
      _ = run.accept(job.run(n => n, (a, b) => a + b))
      if run.take_ready().last() is some(total) { last = total }
    }

    run.is_finished()
  })

  check_answer(name, run.values_taken == size and last == 4_999_999_950_000_000)
}

// Runs the last job of each request, so that the earliest piece comes back late.
fn collect_in_a_million_pieces(name: Str) {
  var run = Collection<Range, Int>.new("numbers", range(0, piece_count), :piece_size(1))
  var taken = List<Int>()
  time(name, () => {
    job = run.jobs(limit: 8).last() else return true
    run.accept(job.run(n => some(n)))
    taken.append(run.take_ready())
    false
  })

  check_answer(name, taken == List.filled_by(piece_count, n => n) and run.finish().is_empty())
}

fn frame(number: Int) -> List<Int>? { List.filled(bins, number % 2) }

// Runs one job of each request, which is its last, or else its first.
fn running_histograms(name: Str, runs_last: Bool) {
  var run = Scan<Range, List<Int>>.new("frames", range(0, frame_count), :pieces(1000))
  var last = List<Int>()
  time(name, () => {
    jobs = if runs_last { run.jobs(limit: 8) } else { run.jobs(limit: 8, first: 1) }
    _ = run.accept(jobs[jobs.size - 1].run(frame, add_counts))
    if run.take_ready().last() is some(counts) { last = counts }
    run.is_finished()
  })

  check_answer(name, run.values_taken == frame_count and last == List.filled(bins, 2000))
}

fn main() {
  sum_in_a_million_pieces("a limit of 8", limit: 8, first: none)
  sum_in_a_million_pieces("a limit of 1", limit: 1, first: none)
  sum_in_a_million_pieces("the first 16 jobs", limit: 8, first: 16)
  collect_in_a_million_pieces("a collection")
  running_histograms("histograms by the first job", runs_last: false)
  running_histograms("histograms by the last job", runs_last: true)
}
