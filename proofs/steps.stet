// Why the laws hold. Each step of a plan stands for some neighboring pieces, and every result
// that's held, or that a released job would give, is what a sequential pass over those pieces
// gives.

part of proved

spec fn joined(left: Total<Int>, right: Total<Int>) -> Total<Int> {
  :of(earlier) = left else return right
  :of(later) = right else return left
  :of(Functions.combine(earlier, later))
}

// This is where associativity is needed.
proof fn passes_join(before: Total<Int>, front: [Int], back: [Int]) {
  require is_associative()
  claim joined(sequential_total(before, front), sequential_total(:empty, back))
    == sequential_total(before, front + back)

  if back.size > 0 { passes_join(before, front, back[..back.size - 1]) }
}

// The sequential total of some neighboring pieces. A scan's start belongs to the first piece.
spec fn span_total<S: Splittable of Int>(
  start: Total<Int>,
  pieces: [S],
  from: Int,
  to: Int,
) -> Total<Int> {
  require 0 <= from <= to <= pieces.size

  sequential_total(if from == 0 { start } else { :empty }, contents_of(pieces[from..to]))
}

proof fn neighbors_join<S: Splittable of Int>(
  start: Total<Int>,
  pieces: [S],
  left: Step,
  right: Step,
) {
  require is_associative(), left.end == right.start
  require left.start < left.end < right.end <= pieces.size
  claim joined(
    span_total(start, pieces, left.start, left.end),
    span_total(start, pieces, right.start, right.end),
  ) == span_total(start, pieces, left.start, right.end)

  front = contents_of(pieces[left.start..left.end])
  back = contents_of(pieces[right.start..right.end])
  prove contents_of(pieces[left.start..right.end]) == front + back
  passes_join(if left.start == 0 { start } else { :empty }, front, back)
}

spec fn is_total_of<S: Splittable of Int>(
  total: Total<Int>,
  start: Total<Int>,
  pieces: [S],
  step: Step,
) -> Bool {
  step.start <= step.end <= pieces.size and total == span_total(start, pieces, step.start, step.end)
}

// Reductions

spec fn reduce_value<S: Splittable of Int>(work: ReduceWork<S, Int>) -> Total<Int> {
  match work {
    :total(piece) => sequential_total(:empty, piece.contents())
    :combine(left, right) => joined(left, right)
  }
}

fn run_reduce_job<S: Splittable of Int>(job: ReduceJob<S, Int>) -> JobResult<Total<Int>> {
  claim result.id == job.id and result.value == reduce_value(job.work)

  job.run(Functions.select, Functions.combine)
}

spec fn has_right_totals<S: Splittable of Int>(run: Reduction<S, Int>) -> Bool {
  every number, step in run.board.plan.steps {
    if run.board.held(number) is some(total) { is_total_of(total, :empty, run.pieces, step) }
  }
}

spec fn is_right_reduce_job<S: Splittable of Int>(
  run: Reduction<S, Int>,
  job: ReduceJob<S, Int>,
) -> Bool {
  run.board.plan.steps.get(job.id.number) is some(step)
    and is_total_of(reduce_value(job.work), :empty, run.pieces, step)
}

proof fn due_reduce_job_is_right<S: Splittable of Int>(
  run: Reduction<S, Int>,
  job: ReduceJob<S, Int>,
) {
  require is_associative(), has_right_totals(run), run.is_due(job)
  claim is_right_reduce_job(run, job)

  steps = run.board.plan.steps
  if steps[job.id.number].work is :combine(left, right) {
    neighbors_join(:empty, run.pieces, steps[left], steps[right])
  }
}
