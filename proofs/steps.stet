// Why the laws hold. Each step of a plan stands for some neighboring pieces, and every result
// that's held, or that a released job would give, is what a sequential pass over those pieces
// gives.

part of proved

spec fn joined(left: Total<Int>, right: Total<Int>) -> Total<Int> {
  :of(earlier) = left else return right
  :of(later) = right else return left
  :of(Functions.combine(earlier, later))
}

// This is where associativity is needed.
proof fn passes_join(before: Total<Int>, front: [Int], back: [Int]) {
  require is_associative()
  claim joined(sequential_total(before, front), sequential_total(:empty, back))
    == sequential_total(before, front + back)

  if back.size > 0 { passes_join(before, front, back[..back.size - 1]) }
}

// The sequential total of some neighboring pieces. A scan's start belongs to the first piece.
spec fn span_total<S: Splittable of Int>(
  start: Total<Int>,
  pieces: [S],
  from: Int,
  to: Int,
) -> Total<Int> {
  require 0 <= from <= to <= pieces.size

  sequential_total(if from == 0 { start } else { :empty }, contents_of(pieces[from..to]))
}

proof fn neighbors_join<S: Splittable of Int>(
  start: Total<Int>,
  pieces: [S],
  left: Step,
  right: Step,
) {
  require is_associative(), left.end == right.start
  require left.start < left.end < right.end <= pieces.size
  claim joined(
    span_total(start, pieces, left.start, left.end),
    span_total(start, pieces, right.start, right.end),
  ) == span_total(start, pieces, left.start, right.end)

  front = contents_of(pieces[left.start..left.end])
  back = contents_of(pieces[right.start..right.end])
  passes_join(if left.start == 0 { start } else { :empty }, front, back)
}

spec fn is_total_of<S: Splittable of Int>(
  total: Total<Int>,
  start: Total<Int>,
  pieces: [S],
  step: Step,
) -> Bool {
  step.start <= step.end <= pieces.size and total == span_total(start, pieces, step.start, step.end)
}

// Reductions

spec fn is_right_total<W: Worker>(
  worker: W,
  total: Total<W.Value>,
  pieces: [W.Source],
  step: Step,
) -> Bool {
  step.start <= step.end <= pieces.size
    and worker.is_right(total, contents_of(pieces[step.start..step.end]))
}

spec fn has_right_totals<W: Worker>(worker: W, run: Reduction<W.Source, W.Value>) -> Bool {
  every number, step in run.board.plan.steps {
    if run.board.held(number) is some(total) { is_right_total(worker, total, run.pieces, step) }
  }
}

// The job holds its step's piece, or the right totals for its step's inputs.
spec fn is_right_reduce_job<W: Worker>(
  worker: W,
  run: Reduction<W.Source, W.Value>,
  job: ReduceJob<W.Source, W.Value>,
) -> Bool {
  steps = run.board.plan.steps
  step = steps.get(job.id.number) else return false
  match job.work {
    :total(given) => step.work is :total(piece) and identical(given, run.pieces[piece])
    :combine(earlier, later) => step.work is :combine(left, right)
      and is_right_total(worker, earlier, run.pieces, steps[left])
      and is_right_total(worker, later, run.pieces, steps[right])
  }
}

// Only the proof reads `run`. The job is run without it, as on a worker.
fn run_reduce_job<W: Worker>(
  worker: W,
  run: Reduction<W.Source, W.Value>,
  job: ReduceJob<W.Source, W.Value>,
) -> JobResult<Total<W.Value>> {
  spec steps = run.board.plan.steps

  claim result.id == job.id
  claim if is_right_reduce_job(worker, run, job) {
    is_right_total(worker, result.value, run.pieces, steps[job.id.number])
  }

  spec sides = sides_of(run.pieces, steps, job.id.number)
  proof if is_right_reduce_job(worker, run, job) {
    step = steps[job.id.number]
    prove contents_of(run.pieces[step.start..step.end])
      == if job.work is :total(piece) {
        piece.contents()
      } else {
        contents_of(sides.front) + contents_of(sides.back)
      }
  }

  work_on(worker, job, proof_only(sides))
}

// The pieces on each side of a step that combines two totals. Any other step has none.
spec fn sides_of<S: Splittable of Int>(pieces: [S], steps: [Step], number: Int) -> Sides<S> {
  if steps.get(number) is some(step)
      and step.work is :combine(left, _)
      and steps.get(left) is some(left_step)
      and step.start <= left_step.end <= step.end <= pieces.size {
    Sides { front: pieces[step.start..left_step.end], back: pieces[left_step.end..step.end] }
  } else {
    Sides { front: [], back: [] }
  }
}

// Scans

fn run_scan_job<S: Splittable of Int>(job: ScanJob<S, Int>) -> JobResult<ScanValue<Int>> {
  claim result.id == job.id
  claim if job.work is :total(before, piece) {
    result.value is :total(total) and total == sequential_total(before, piece.contents())
  }

  claim if job.work is :combine(left, right) {
    result.value is :total(total) and total == joined(left, right)
  }

  claim if job.work is :scan(before, piece) {
    result.value is :running(totals) and totals == sequential_scan(before, piece.contents())
  }

  job.run(Functions.select, Functions.combine)
}

// The part of the sequential scan that belongs to one piece.
spec fn piece_scan<S: Splittable of Int>(start: Total<Int>, pieces: [S], piece: Int) -> [Int] {
  require 0 <= piece < pieces.size

  sequential_scan(span_total(start, pieces, 0, piece), pieces[piece].contents())
}

spec fn is_right_value<S: Splittable of Int>(
  start: Total<Int>,
  run: Scan<S, Int>,
  step: Step,
  value: ScanValue<Int>,
) -> Bool {
  match value {
    :total(total) => is_total_of(total, start, run.pieces, step)
    :running(totals) =>
      step.start < run.pieces.size and totals == piece_scan(start, run.pieces, step.start)
  }
}

// `start` is the one that the scan was made with, which it may have dropped since.
spec fn has_right_values<S: Splittable of Int>(start: Total<Int>, run: Scan<S, Int>) -> Bool {
  (if run.start is :spent { start is :of(_) } else { run.start.gives(start) })
    and every number, step in run.board.plan.steps {
      if run.board.held(number) is some(value) { is_right_value(start, run, step, value) }
    }
}

spec fn is_right_scan_job<S: Splittable of Int>(
  start: Total<Int>,
  run: Scan<S, Int>,
  job: ScanJob<S, Int>,
) -> Bool {
  step = run.board.plan.steps.get(job.id.number) else return false
  match job.work {
    :total(before, piece) =>
      is_total_of(sequential_total(before, piece.contents()), start, run.pieces, step)
    :combine(left, right) => is_total_of(joined(left, right), start, run.pieces, step)
    :scan(before, piece) => step.start < run.pieces.size
      and sequential_scan(before, piece.contents()) == piece_scan(start, run.pieces, step.start)
  }
}

proof fn due_scan_job_is_right<S: Splittable of Int>(
  start: Total<Int>,
  run: Scan<S, Int>,
  job: ScanJob<S, Int>,
) {
  require is_associative(), has_right_values(start, run), run.is_due_job(job)
  claim is_right_scan_job(start, run, job)

  steps = run.board.plan.steps
  if steps[job.id.number].work is :combine(left, right) {
    neighbors_join(start, run.pieces, steps[left], steps[right])
  }
}

proof fn scans_continue(before: Total<Int>, front: [Int], back: [Int]) {
  claim sequential_total(before, front + back)
    == sequential_total(sequential_total(before, front), back)
  claim sequential_scan(before, front + back)
    == sequential_scan(before, front) + sequential_scan(sequential_total(before, front), back)

  if back.size > 0 { scans_continue(before, front, back[..back.size - 1]) }
}

proof fn piece_scans_join<S: Splittable of Int>(
  start: Total<Int>,
  pieces: [S],
  from: Int,
  parts: [List<Int>],
) {
  require 0 <= from and from + parts.size <= pieces.size
  require every at, part in parts { part == piece_scan(start, pieces, from + at) }
  claim sequential_scan(start, contents_of(pieces[..from])) + parts.flat_map(part => part)
    == sequential_scan(start, contents_of(pieces[..from + parts.size]))

  if parts.size > 0 {
    last = from + parts.size - 1
    piece_scans_join(start, pieces, from, parts[..parts.size - 1])
    scans_continue(start, contents_of(pieces[..last]), pieces[last].contents())
  }
}

// The part of the sequential answer that belongs to the start and the pieces that have been taken.
spec fn taken_totals<S: Splittable of Int>(start: Total<Int>, run: Scan<S, Int>) -> [Int] {
  if run.start is :ready(_) { return [] }
  listed(start) + sequential_scan(start, contents_of(run.pieces[..run.board.parts_taken]))
}

fn take_totals<S: Splittable of Int>(start: Total<Int>, edit run: Scan<S, Int>) -> List<Int> {
  spec before = old run

  proved require run.values_taken <= max_values_taken
  claim identical(run.pieces, before.pieces) and identical(run.board.plan, before.board.plan)
  claim run.board.run == before.board.run and run.values_taken == before.values_taken + result.size
  claim if has_right_values(start, before) {
    has_right_values(start, run)
      and taken_totals(start, before) + result == taken_totals(start, run)
  }

  totals = run.take_ready()
  proof if has_right_values(start, before) {
    parts = before.lists_until(run.board.parts_taken)
    piece_scans_join(start, run.pieces, before.board.parts_taken, parts)
  }

  totals
}

fn finish_scan<S: Splittable of Int>(start: Total<Int>, run: Scan<S, Int>) -> List<Int> {
  claim succeeds == run.board.is_complete()
  claim if succeeds and has_right_values(start, run) {
    taken_totals(start, run) + result
      == listed(start) + sequential_scan(start, contents_of(run.pieces))
  }

  proof if run.finish_in_parts() returns parts and has_right_values(start, run) {
    lead = run.start.ready_values().size
    piece_scans_join(start, run.pieces, run.board.parts_taken, parts[lead..])
  }

  run.finish()
}

// Collections

fn run_collect_job<S: Splittable of Int>(job: CollectJob<S>) -> JobResult<List<Int>> {
  claim result.id == job.id and result.value == sequential_values(job.piece.contents())

  job.run(Functions.select)
}

spec fn has_right_lists<S: Splittable of Int>(run: Collection<S, Int>) -> Bool {
  every number, piece in run.pieces {
    if run.board.held(number) is some(values) { values == sequential_values(piece.contents()) }
  }
}

proof fn values_continue(front: [Int], back: [Int]) {
  claim sequential_values(front + back) == sequential_values(front) + sequential_values(back)

  if back.size > 0 { values_continue(front, back[..back.size - 1]) }
}

proof fn piece_values_join<S: Splittable of Int>(pieces: [S], from: Int, parts: [List<Int>]) {
  require 0 <= from and from + parts.size <= pieces.size
  require every at, part in parts { part == sequential_values(pieces[from + at].contents()) }
  claim sequential_values(contents_of(pieces[..from])) + parts.flat_map(part => part)
    == sequential_values(contents_of(pieces[..from + parts.size]))

  if parts.size > 0 {
    last = from + parts.size - 1
    piece_values_join(pieces, from, parts[..parts.size - 1])
    values_continue(contents_of(pieces[..last]), pieces[last].contents())
  }
}

// The part of the sequential answer that belongs to the pieces that have been taken.
spec fn taken_values<S: Splittable of Int>(run: Collection<S, Int>) -> [Int] {
  sequential_values(contents_of(run.pieces[..run.board.parts_taken]))
}

fn take_values<S: Splittable of Int>(edit run: Collection<S, Int>) -> List<Int> {
  spec before = old run

  proved require run.values_taken <= max_values_taken
  claim identical(run.pieces, before.pieces) and run.board.run == before.board.run
  claim run.values_taken == before.values_taken + result.size
  claim if has_right_lists(before) {
    has_right_lists(run) and taken_values(before) + result == taken_values(run)
  }

  values = run.take_ready()
  proof if has_right_lists(before) {
    piece_values_join(
      run.pieces,
      before.board.parts_taken,
      before.lists_until(run.board.parts_taken),
    )
  }

  values
}

fn finish_collection<S: Splittable of Int>(run: Collection<S, Int>) -> List<Int> {
  claim succeeds == run.board.is_complete()
  claim if succeeds and has_right_lists(run) {
    taken_values(run) + result == sequential_values(contents_of(run.pieces))
  }

  proof if run.finish_in_parts() returns parts and has_right_lists(run) {
    piece_values_join(run.pieces, run.board.parts_taken, parts)
  }

  run.finish()
}
