// Takes values and saves checkpoints in large runs. If a take or a call of `progress` looked at
// each piece, the runs in a million pieces would last for hours.
import bytes
import json
import splitjobs { Checkpoint, Collection, Range, Reduction, Scan, range }
import ./helpers { Problem, add_counts, check_answer }

const size = 1_000_000
const bins = 65_536

// In order, each take has more taken pieces behind it. In reverse, it has more that are waiting.
fn collect(is_reversed: Bool) {
  var run = Collection<Range, Int>.new("numbers", range(0, size), :piece_size(1))
  var jobs = run.jobs(), taken = List<Int>()
  if is_reversed { jobs.reverse() }
  for turn, job in jobs {
    run.accept(job.run(n => some(n)))
    taken.append(run.take_ready())
    check_answer(
      "progress",
      run.progress().jobs_done == turn + 1 and run.values_taken == taken.size,
    )
  }

  check_answer("collection", taken == List.filled_by(size, n => n) and run.finish().is_empty())
}

fn scan_and_resume() {
  var run = Scan<Range, Int>.new("sums", range(0, size), :piece_size(1), start: 0)
  var pending = run.jobs().reversed(), taken = List<Int>()
  while pending.pop() is some(job) {
    pending.append(run.accept(job.run(n => n, (a, b) => a + b)))
    taken.append(run.take_ready())
    if run.progress().jobs_done != size { continue }

    from_json = json.decode<Checkpoint<Int>>(json.encode(run.checkpoint()))
    saved = bytes.try_decode<Checkpoint<Int>>(bytes.encode(from_json)) else panic("it reads back")
    run = Scan.resume("sums", range(0, size), :piece_size(1), saved)
  }

  check_answer(
    "scan",
    taken == List.filled_by(size + 1, n => n * (n - 1) / 2) and run.finish().is_empty(),
  )
}

// Each count takes one byte, so this is as small as the last result can be.
fn save_a_histogram() {
  empty = List.filled(bins, 0)
  var run = Reduction<Range, List<Int>>.new("histogram", range(0, bins), :pieces(1000))
  var pending = run.jobs(), last_size = 0
  while pending.pop() is some(job) {
    done = job.fold(empty, (edit counts, n) => counts[n] += 1, add_counts)
    if pending.is_empty() { last_size = bytes.encode(done).size }
    pending.append(run.accept(done))
  }

  saved_size = bytes.encode(run.checkpoint()).size
  Console.print("histogram: last result {last_size} bytes, checkpoint {saved_size} bytes")
  check_answer("histogram", run.is_finished())
  if saved_size >= 2 * last_size { fail Problem.too_large("the histogram's checkpoint") }
}

fn main() {
  collect(is_reversed: false)
  collect(is_reversed: true)
  scan_and_resume()
  save_a_histogram()
}
