// Three ways to run jobs: on threads, one at a time, and as JSON that another process could run.
import json
import parallel
import splitjobs { CollectJob, Collection, Items, JobResult, Range, Reduction, Scan, items, range }
import ./lines { Lines }

const shades = 8

type Histogram = [Int; shades]

fn add_histograms(take left: Histogram, right: Histogram) -> Histogram {
  for shade in 0..shades { left[shade] += right[shade] }
  left
}

// Runs all of the jobs that are due on threads, and repeats that until there's an answer.
fn histogram(take pixels: List<u8>) -> Histogram {
  empty: Histogram = [0; shades]
  var run = Reduction<Items<u8>, Histogram>.new("histogram", items(pixels), :pieces(16))
  while not run.is_finished() {
    results = parallel.map(run.jobs(), job => {
      job.fold(empty, (edit counts, pixel) => counts[pixel / 32] += 1, add_histograms)
    })

    for done in take results { _ = run.accept(done) }
  }

  run.finish() else panic("a fold has an answer")
}

// Returns where each record would start in a file that leaves out the comments, and then the file's
// size. This runs the newest job first, and any other order would do as well.
fn record_offsets(take records: Text) -> List<Int> {
  var run = Scan<Lines, Int>.new("offsets", Lines(records), :piece_size(16), start: 0)
  var pending = run.jobs()
  while pending.pop() is some(job) {
    pending.append(run.accept(job.run(stored_size, (a, b) => a + b)))
  }

  run.finish()
}

fn stored_size(record: Str) -> Int? {
  if record.starts_with("#") { none } else { record.size + 1 }
}

// Sends each job to a worker as text. The network here delivers each reply twice.
fn primes_below(limit: Int) -> List<Int> {
  var run = Collection<Range, Int>.new("primes", range(2, limit), :pieces(2))
  for job in run.jobs() {
    reply = prime_worker(json.encode(job))
    for _ in 0..2 {
      run.accept(json.decode<JobResult<List<Int>>>(reply)) catch splitjobs.Refusal(reason) {
        Console.print("refused {reply}: {reason}")
      }
    }
  }

  run.finish()
}

// A worker needs only the job and its own functions, and never sees the coordinator.
fn prime_worker(request: Str) -> Text {
  job = json.decode<CollectJob<Range>>(request)
  json.encode(job.run(n => if is_prime(n) { some(n) } else { none }))
}

fn is_prime(n: Int) -> Bool {
  n >= 2 and every divisor in 2..=n.isqrt() { n % divisor != 0 }
}

// A picture of a light that fades from the middle.
fn glow(width: Int) -> List<u8> {
  List.filled_by(width * width, at => {
    (x, y) = (at % width - width / 2, at / width - width / 2)
    u8(255 - 255 * (x * x + y * y).isqrt() / (width * 3 / 4))
  })
}

fn main() {
  for shade, count in histogram(glow(200)) {
    Console.print("shade {shade} {"{count}".pad_start(5)} {"#".repeat(count.ceil_div(250))}")
  }

  Console.print("offsets {record_offsets("ann,31\n# moved\nbartholomew,7\ncy,58\ndee,40\n")}")
  Console.print("primes {primes_below(20)}")
}
