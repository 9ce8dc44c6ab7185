// Why a scan's answer is right. Each step of its plan stands for some neighboring pieces, and every
// result that's held, or that a released job would give, is what a sequential pass gives for them.

part of proved

// The sequential total of some neighboring pieces. A scan's start belongs to the first piece.
spec fn span_total<S: Splittable of Int>(
  start: Total<Int>,
  pieces: [S],
  from: Int,
  to: Int,
) -> Total<Int> {
  require 0 <= from <= to <= pieces.size

  sequential_total(if from == 0 { start } else { :empty }, contents_of(pieces[from..to]))
}

proof fn neighbors_join<S: Splittable of Int>(
  start: Total<Int>,
  pieces: [S],
  left: Step,
  right: Step,
) {
  require is_associative(), left.end == right.start
  require left.start < left.end < right.end <= pieces.size
  claim joined(
    span_total(start, pieces, left.start, left.end),
    span_total(start, pieces, right.start, right.end),
  ) == span_total(start, pieces, left.start, right.end)

  front = contents_of(pieces[left.start..left.end])
  back = contents_of(pieces[right.start..right.end])
  passes_join(if left.start == 0 { start } else { :empty }, front, back)
}

spec fn is_total_of<S: Splittable of Int>(
  total: Total<Int>,
  start: Total<Int>,
  pieces: [S],
  step: Step,
) -> Bool {
  step.start <= step.end <= pieces.size and total == span_total(start, pieces, step.start, step.end)
}

fn run_scan_job<S: Splittable of Int>(job: ScanJob<S, Int>) -> JobResult<ScanValue<Int>> {
  claim result.id == job.id
  claim if job.work is :total(before, piece) {
    result.value is :total(total) and total == sequential_total(before, piece.contents())
  }

  claim if job.work is :combine(left, right) {
    result.value is :total(total) and total == joined(left, right)
  }

  claim if job.work is :scan(before, piece) {
    result.value is :running(totals) and totals == sequential_scan(before, piece.contents())
  }

  job.run(Functions.select, Functions.combine)
}

// The part of the sequential scan that belongs to one piece.
spec fn piece_scan<S: Splittable of Int>(start: Total<Int>, pieces: [S], piece: Int) -> [Int] {
  require 0 <= piece < pieces.size

  sequential_scan(span_total(start, pieces, 0, piece), pieces[piece].contents())
}

spec fn is_right_value<S: Splittable of Int>(
  start: Total<Int>,
  run: Scan<S, Int>,
  step: Step,
  value: ScanValue<Int>,
) -> Bool {
  match value {
    :total(total) => is_total_of(total, start, run.pieces, step)
    :running(totals) =>
      step.start < run.pieces.size and totals == piece_scan(start, run.pieces, step.start)
  }
}

// `start` is the one that the scan was made with, which it may have dropped since.
spec fn has_right_values<S: Splittable of Int>(start: Total<Int>, run: Scan<S, Int>) -> Bool {
  (if run.start is :spent { start is :of(_) } else { run.start.gives(start) })
    and every number, step in run.board.plan.steps {
      if run.board.held(number) is some(value) { is_right_value(start, run, step, value) }
    }
}

spec fn is_right_scan_job<S: Splittable of Int>(
  start: Total<Int>,
  run: Scan<S, Int>,
  job: ScanJob<S, Int>,
) -> Bool {
  step = run.board.plan.steps.get(job.id.number) else return false
  match job.work {
    :total(before, piece) =>
      is_total_of(sequential_total(before, piece.contents()), start, run.pieces, step)
    :combine(left, right) => is_total_of(joined(left, right), start, run.pieces, step)
    :scan(before, piece) => step.start < run.pieces.size
      and sequential_scan(before, piece.contents()) == piece_scan(start, run.pieces, step.start)
  }
}

proof fn due_scan_job_is_right<S: Splittable of Int>(
  start: Total<Int>,
  run: Scan<S, Int>,
  job: ScanJob<S, Int>,
) {
  require is_associative(), has_right_values(start, run), run.is_due_job(job)
  claim is_right_scan_job(start, run, job)

  steps = run.board.plan.steps
  if steps[job.id.number].work is :combine(left, right) {
    neighbors_join(start, run.pieces, steps[left], steps[right])
  }
}

proof fn scans_continue(before: Total<Int>, front: [Int], back: [Int]) {
  claim sequential_total(before, front + back)
    == sequential_total(sequential_total(before, front), back)
  claim sequential_scan(before, front + back)
    == sequential_scan(before, front) + sequential_scan(sequential_total(before, front), back)

  if back.size > 0 { scans_continue(before, front, back[..back.size - 1]) }
}

proof fn piece_scans_join<S: Splittable of Int>(
  start: Total<Int>,
  pieces: [S],
  from: Int,
  parts: [List<Int>],
) {
  require 0 <= from and from + parts.size <= pieces.size
  require every at, part in parts { part == piece_scan(start, pieces, from + at) }
  claim sequential_scan(start, contents_of(pieces[..from])) + parts.flat_map(part => part)
    == sequential_scan(start, contents_of(pieces[..from + parts.size]))

  if parts.size > 0 {
    last = from + parts.size - 1
    piece_scans_join(start, pieces, from, parts[..parts.size - 1])
    scans_continue(start, contents_of(pieces[..last]), pieces[last].contents())
  }
}

// The part of the sequential answer that belongs to the start and the pieces that have been taken.
spec fn taken_totals<S: Splittable of Int>(start: Total<Int>, run: Scan<S, Int>) -> [Int] {
  if run.start is :ready(_) { return [] }
  listed(start) + sequential_scan(start, contents_of(run.pieces[..run.board.parts_taken]))
}

fn take_totals<S: Splittable of Int>(start: Total<Int>, edit run: Scan<S, Int>) -> List<Int> {
  spec before = old run

  proved require run.values_taken <= max_values_taken
  claim identical(run.pieces, before.pieces) and identical(run.board.plan, before.board.plan)
  claim run.board.run == before.board.run and run.values_taken == before.values_taken + result.size
  claim if has_right_values(start, before) {
    has_right_values(start, run)
      and taken_totals(start, before) + result == taken_totals(start, run)
  }

  totals = run.take_ready()
  proof if has_right_values(start, before) {
    parts = before.lists_until(run.board.parts_taken)
    piece_scans_join(start, run.pieces, before.board.parts_taken, parts)
  }

  totals
}

fn finish_scan<S: Splittable of Int>(start: Total<Int>, run: Scan<S, Int>) -> List<Int> {
  claim succeeds == run.board.is_complete()
  claim if succeeds and has_right_values(start, run) {
    taken_totals(start, run) + result
      == listed(start) + sequential_scan(start, contents_of(run.pieces))
  }

  proof if run.finish_in_parts() returns parts and has_right_values(start, run) {
    lead = run.start.ready_values().size
    piece_scans_join(start, run.pieces, run.board.parts_taken, parts[lead..])
  }

  run.finish()
}
