// Times each kind of run against a plain loop, and fails if their answers differ.
import parallel
import splitjobs { Collection, Items, Policy, Range, Reduction, Scan, items, range }

const size = 50_000_000
const threaded: Policy = :pieces(64)

data Mismatch { name: Text }

fn add(a: Int, b: Int) -> Int { a + b }
fn scrambled(n: Int) -> Int { Int((u64(n) *% 0x9e37_79b9_7f4a_7c15) >> 56) }

fn scrambled_if_odd(n: Int) -> Int? {
  if n % 2 == 1 { scrambled(n) } else { none }
}

fn plain_sum(count: Int) -> Int {
  var total = 0
  for n in 0..count { total += scrambled_if_odd(n) else continue }
  total
}

fn sum(count: Int, policy: Policy) -> Int {
  var run = Reduction<Range, Int>.new("sum", range(0, count), policy)
  while not run.is_finished() {
    results = parallel.map(run.jobs(), job => job.run(scrambled_if_odd, add))
    for done in take results { _ = run.accept(done) }
  }

  run.finish() else 0
}

fn plain_histogram(pixels: Items<u8>) -> [Int; 256] {
  var counts = [0; 256]
  pixels.each(pixel => counts[pixel] += 1)
  counts
}

fn histogram(pixels: Items<u8>, policy: Policy) -> [Int; 256] {
  var run = Reduction<Items<u8>, [Int; 256]>.new("histogram", pixels, policy)
  while not run.is_finished() {
    results = parallel.map(run.jobs(), job => {
      job.fold([0; 256], (edit counts, pixel) => counts[pixel] += 1, add_counts)
    })

    for done in take results { _ = run.accept(done) }
  }

  run.finish() else panic("a fold has an answer")
}

fn add_counts(take left: [Int; 256], right: [Int; 256]) -> [Int; 256] {
  for shade in 0..256 { left[shade] += right[shade] }
  left
}

fn plain_filter(count: Int) -> List<Int> {
  var values = List<Int>()
  for n in 0..count { values.push(scrambled_if_odd(n) else continue) }
  values
}

fn filter(count: Int, policy: Policy) -> List<Int> {
  var run = Collection<Range, Int>.new("filter", range(0, count), policy)
  results = parallel.map(run.jobs(), job => job.run(scrambled_if_odd))
  for done in take results { run.accept(done) }
  run.finish()
}

fn plain_offsets(count: Int) -> List<Int> {
  var totals: List<Int> = [0], total = 0
  for n in 0..count {
    total += scrambled(n)
    totals.push(total)
  }

  totals
}

fn offsets(count: Int, policy: Policy) -> List<Int> {
  var run = Scan<Range, Int>.new("offsets", range(0, count), policy, start: 0)
  while not run.is_finished() {
    results = parallel.map(run.jobs(), job => job.run(n => scrambled(n), add))
    for done in take results { _ = run.accept(done) }
  }

  run.finish()
}

// Times the plain loop, the run in one piece, and the run in many.
fn compare<R: Owned + Equal, E>(
  name: Str,
  many: Policy,
  plain: fn() -> R,
  run: fn(Policy) -> R fails E,
) {
  plain_began = Clock.monotonic()
  expected = plain()
  var line = "{name}: plain {(Clock.monotonic() - plain_began).ms()} ms"
  for policy in [Policy.pieces(1), many] {
    began = Clock.monotonic()
    answer = run(policy)
    line.add(", {policy} {(Clock.monotonic() - began).ms()} ms")
    if answer != expected { fail Mismatch { name } }
  }

  Console.print(line)
}

fn main() {
  pixels = items(List.filled_by(size, n => u8(scrambled(n))))
  compare("sum", threaded, () => plain_sum(size), policy => sum(size, policy))
  compare("histogram", threaded, () => plain_histogram(pixels), policy => histogram(pixels, policy))
  compare("filter", threaded, () => plain_filter(size), policy => filter(size, policy))
  compare("offsets", threaded, () => plain_offsets(size), policy => offsets(size, policy))

  // With one item in each piece, this times the coordinator.
  few = size / 50
  compare("tiny sum", :piece_size(1), () => plain_sum(few), policy => sum(few, policy))
  compare("tiny offsets", :piece_size(1), () => plain_offsets(few), policy => offsets(few, policy))
}
