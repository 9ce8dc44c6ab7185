// Runs a million items in a hundred thousand pieces, and finishes the jobs in a random order.
import random
import splitjobs { Range, Reduction, Scan, range }
import ./helpers { check_answer }

const size = 1_000_000

// The function x => scale * x + shift, modulo 2^64. Composing these is associative, and isn't
// commutative.
data Affine { scale: u64, shift: u64 }

fn affine(n: Int) -> Affine { Affine { scale: u64(2 * n + 3), shift: u64(n * n) } }

fn compose(earlier: Affine, later: Affine) -> Affine {
  Affine { scale: later.scale *% earlier.scale, shift: later.scale *% earlier.shift +% later.shift }
}

fn main() {
  var expected = [affine(0)].list()
  for n in 1..size { expected.push(compose(expected[n - 1], affine(n))) }
  var rng = random.new(7)

  var reduction = Reduction<Range, Affine>.new("reduction", range(0, size), :piece_size(10))
  var reduce_jobs = reduction.jobs()
  while not reduce_jobs.is_empty() {
    job = reduce_jobs.swap_remove(rng.below(reduce_jobs.size))
    reduce_jobs.append(reduction.accept(job.run(n => affine(n), compose)))
  }

  check_answer("reduction", reduction.finish() == expected[size - 1])

  var scan = Scan<Range, Affine>.new("scan", range(0, size), :piece_size(10))
  var scan_jobs = scan.jobs()
  while not scan_jobs.is_empty() {
    job = scan_jobs.swap_remove(rng.below(scan_jobs.size))
    scan_jobs.append(scan.accept(job.run(n => affine(n), compose)))
  }

  check_answer("scan", scan.finish() == expected)
}
