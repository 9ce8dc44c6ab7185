// Combines a source's values into one.

part of splitjobs

// Coordinates a reduction of the source S to a value of type A.
pub type Reduction<S: Splittable, A: Owned + Copy> {
  internal readonly pieces: List<S>,
  internal readonly board: Board<Total<A>>,
}
  claim @board.plan.is_reduction(@pieces.size) and @board.parts_taken == 0

pub data ReduceJob<S, A> { id: JobId, work: ReduceWork<S, A> }

pub ReduceJob<S: Json, A: Json> is Json
pub ReduceJob<S: Bytes<For>, A: Bytes<For>> is Bytes

pub type ReduceWork<S, A> = total(piece: S) | combine(left: Total<A>, right: Total<A>)

// The run's name is how a result from another run is recognized, so don't use one name for two runs
// whose results could get mixed up.
pub fn Reduction.new(name: Str, take source: S, policy: Policy) -> Reduction<S, A> {
  claim identical(result.pieces, split(old source, policy))
  claim identical(result.board.plan, Plan.reduction(result.pieces.size))
  claim result.board.run == run_id(name, old source, policy)
  claim every step in 0..result.board.plan.steps.size { not result.board.has_result(step) }

  run = run_id(name, source, policy)
  pieces = split(source, policy)
  Reduction { board: Board.new(run, Plan.reduction(pieces.size)), pieces }
}

// Returns the coordinator as it was when it gave this checkpoint.
pub fn Reduction.resume(
  name: Str,
  take source: S,
  policy: Policy,
  take saved: Checkpoint<A>,
) -> Reduction<S, A> fails BadCheckpoint {
  Checkpoint { run, marks, held, values_taken } = take saved
  if run != run_id(name, source, policy) { fail :other_run }
  :reduction(results) = take held else fail :damaged

  pieces = split(source, policy)
  board = Board.restore(run, Plan.reduction(pieces.size), marks, results) else fail :damaged
  if board.parts_taken != 0 or values_taken != 0 { fail :damaged }
  Reduction { pieces, board }
}

pub fn Reduction.checkpoint(self) -> Checkpoint<A> {
  held = Held.reduction(@board.held_results())
  Checkpoint { run: @board.run, marks: @board.marks(), held, values_taken: 0 }
}

// Returns each job that has been released and has no result yet. It changes nothing, so it also
// makes the jobs again if a worker lost them.
pub fn Reduction.jobs(self) -> List<ReduceJob<S, A>> {
  claim are_requested_jobs(result.map(job => job.id), @board, limit: none, first: none)
  claim result.all(job => @is_due_job(job))
  claim never panics

  @board.due_steps().map(step => @job(step))
}

// Accepts a job's result, and returns the jobs that it unblocks. A refusal changes nothing.
pub fn Reduction.accept(edit self, take done: JobResult<Total<A>>) -> List<ReduceJob<S, A>>
    fails Refusal {
  spec id = old done.id
  spec before = (old self).board

  claim succeeds == (id.run == before.run and before.is_due(id.number))
  claim (fails :duplicate) == (id.run == before.run and before.has_result(id.number))
  claim if fails {
    identical(self, old self)
  } else {
    @board.follows(before, id.number, old done.value)
  }

  claim identical(@pieces, old @pieces)
  claim if succeeds { are_released_jobs(result.map(job => job.id), before, @board) }
  claim if succeeds { result.all(job => @is_due_job(job)) }
  claim never panics

  step = @board.due_step_for(done.id)
  released = @board.record(step, take done.value)
  released.map(next => @job(next))
}

pub fn Reduction.progress(self) -> Progress { @board.progress() }

pub fn Reduction.is_finished(self) -> Bool {
  claim result == @board.is_complete()

  @board.open_count == 0
}

// Returns the answer, which is none if there were no values to combine.
pub fn Reduction.finish(take self) -> A? fails Unfinished {
  spec before = (old self).board

  claim never panics
  claim succeeds == before.is_complete()
  claim if succeeds {
    before.holds(
      before.plan.steps.size - 1,
      if result is some(answer) { :of(answer) } else { :empty },
    )
  }

  var totals = (take @board).finish()
  :of(answer) = totals.remove(0) else return none
  some(answer)
}

fn Reduction.job(self, step: Size) -> ReduceJob<S, A> {
  proved require @board.is_due(step)
  claim result.id.number == step and @is_due_job(result)

  work: ReduceWork<S, A> = match @board.plan.steps[step].work {
    :total(piece) => :total(@pieces[piece])
    :combine(left, right) => :combine(@board.input(left), @board.input(right))
    :list(_, _) => panic("a reduction's plan lists nothing")
  }

  ReduceJob { id: @board.id(step), work }
}

// Runs the job. `select` maps an item to its value, or filters it out by returning none. `combine`
// has to be associative, and its first argument is always the one that's earlier in the source.
pub fn ReduceJob.run<S: Splittable, A: Owned + Copy, E>(
  self,
  select: pure fn(S.Item) -> A? fails E,
  combine: pure fn(take A, A) -> A fails E,
) -> JobResult<Total<A>> fails E {
  value = match @work {
    :total(piece) => total_of(:empty, piece, select, combine)
    :combine(left, right) => combined(left, right, combine)
  }

  JobResult { id: @id, value }
}

// Runs the job by adding each item to a copy of `empty`, in place. That suits a total that's large
// beside one item, such as a histogram. Combining with `empty` has to change nothing, and adding an
// item has to give the same before a combination as after it. The answer is never none.
pub fn ReduceJob.fold<S: Splittable, A: Owned + Copy, E>(
  self,
  empty: A,
  add: pure fn(edit A, S.Item) fails E,
  combine: pure fn(take A, A) -> A fails E,
) -> JobResult<Total<A>> fails E {
  value: Total<A> = match @work {
    :total(piece) => {
      var total = copy empty
      piece.each(item => add(edit total, item))
      :of(total)
    }
    :combine(left, right) => combined(left, right, combine)
  }

  JobResult { id: @id, value }
}

// The job is one of this run's that's due, and it holds the piece or the results that its step
// names.
internal spec fn Reduction.is_due_job(self, job: ReduceJob<S, A>) -> Bool {
  job.id.run == @board.run
    and @board.is_due(job.id.number)
    and match @board.plan.steps[job.id.number].work {
      :total(piece) => job.work is :total(given) and identical(given, @pieces[piece])
      :combine(left, right) => job.work is :combine(earlier, later)
        and @board.holds(left, earlier)
        and @board.holds(right, later)
      :list(_, _) => false
    }
}
