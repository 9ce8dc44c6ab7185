// Why a reduction's answer is right. Each step of its plan stands for some neighboring pieces, and
// every total that's held, or that a released job would give, is the right one for those pieces.

part of proved

spec fn is_right_total<R: Reducer>(
  reducer: R,
  total: Total<R.Value>,
  pieces: [R.Source],
  step: Step,
) -> Bool {
  step.start <= step.end <= pieces.size
    and reducer.is_right(total, contents_of(pieces[step.start..step.end]))
}

spec fn has_right_totals<R: Reducer>(reducer: R, run: Reduction<R.Source, R.Value>) -> Bool {
  every number, step in run.board.plan.steps {
    if run.board.held(number) is some(total) { is_right_total(reducer, total, run.pieces, step) }
  }
}

// The job holds its step's piece, or the right totals for its step's inputs.
spec fn is_right_reduce_job<R: Reducer>(
  reducer: R,
  run: Reduction<R.Source, R.Value>,
  job: ReduceJob<R.Source, R.Value>,
) -> Bool {
  steps = run.board.plan.steps
  step = steps.get(job.id.number) else return false
  match job.work {
    :total(given) => step.work is :total(piece) and identical(given, run.pieces[piece])
    :combine(earlier, later) => step.work is :combine(left, right)
      and is_right_total(reducer, earlier, run.pieces, steps[left])
      and is_right_total(reducer, later, run.pieces, steps[right])
  }
}

// Only the proof reads `run`. The job is run without it, as on a worker.
fn run_reduce_job<R: Reducer>(
  reducer: R,
  run: Reduction<R.Source, R.Value>,
  job: ReduceJob<R.Source, R.Value>,
) -> JobResult<Total<R.Value>> {
  spec steps = run.board.plan.steps

  claim result.id == job.id
  claim if is_right_reduce_job(reducer, run, job) {
    is_right_total(reducer, result.value, run.pieces, steps[job.id.number])
  }

  spec sides = sides_of(run.pieces, steps, job.id.number)
  proof if is_right_reduce_job(reducer, run, job) {
    step = steps[job.id.number]
    prove contents_of(run.pieces[step.start..step.end])
      == if job.work is :total(piece) {
        piece.contents()
      } else {
        contents_of(sides.front) + contents_of(sides.back)
      }
  }

  run_by(reducer, job, proof_only(sides))
}

// The pieces on each side of a step that combines two totals. Any other step has none.
spec fn sides_of<S: Splittable of Int>(pieces: [S], steps: [Step], number: Int) -> Sides<S> {
  if steps.get(number) is some(step)
      and step.work is :combine(left, _)
      and steps.get(left) is some(left_step)
      and step.start <= left_step.end <= step.end <= pieces.size {
    Sides { front: pieces[step.start..left_step.end], back: pieces[left_step.end..step.end] }
  } else {
    Sides { front: [], back: [] }
  }
}
