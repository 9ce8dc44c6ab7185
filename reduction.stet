// Combines a source's values into one.

part of splitjobs

// Coordinates a reduction of the source S to a value of type A.
pub type Reduction<S: Splittable, A: Owned + Copy> { pieces: List<S>, board: Board<Total<A>> }

pub data ReduceJob<S, A> { id: JobId, work: ReduceWork<S, A> }

pub ReduceJob<S: Json, A: Json> is Json
pub ReduceJob<S: Bytes<For>, A: Bytes<For>> is Bytes

pub type ReduceWork<S, A> = total(piece: S) | combine(left: Total<A>, right: Total<A>)

// The run's name is how a result from another run is recognized, so don't use one name for two runs
// whose results could get mixed up.
pub fn Reduction.new(run: Str, take source: S, policy: Policy) -> Reduction<S, A> {
  pieces = split(source, policy)
  Reduction { board: Board.new(run, Plan.reduction(pieces.size)), pieces }
}

// Returns each job that has been released and has no result yet. It changes nothing, so it also
// makes the jobs again if a worker lost them.
pub fn Reduction.jobs(self) -> List<ReduceJob<S, A>> {
  @board.ready_steps().map(step => @job(step))
}

// Accepts a job's result, and returns the jobs that it unblocks. A refusal changes nothing.
pub fn Reduction.accept(edit self, take done: JobResult<Total<A>>) -> List<ReduceJob<S, A>>
    fails Refusal {
  step = @board.awaited_step(done.id)
  released = @board.record(step, take done.value)
  released.map(next => @job(next))
}

pub fn Reduction.is_finished(self) -> Bool { @board.open_count == 0 }

// Returns the answer, which is none if there were no values to combine.
pub fn Reduction.finish(take self) -> A? fails Unfinished {
  var totals = (take @board).finish()
  :of(answer) = totals.remove(0) else return none
  some(answer)
}

fn Reduction.job(self, step: Size) -> ReduceJob<S, A> {
  work: ReduceWork<S, A> = match @board.plan.steps[step].work {
    :total(piece) => :total(@pieces[piece])
    :combine(left, right) => :combine(@board.input(left), @board.input(right))
    :list(_, _) => panic("a reduction's plan lists nothing")
  }

  ReduceJob { id: @board.id(step), work }
}

// Runs the job. `select` maps an item to its value, or filters it out by returning none. `combine`
// has to be associative, and its first argument is always the one that's earlier in the source.
pub fn ReduceJob.run<S: Splittable, A: Owned + Copy, E>(
  self,
  select: pure fn(S.Item) -> A? fails E,
  combine: pure fn(take A, A) -> A fails E,
) -> JobResult<Total<A>> fails E {
  value = match @work {
    :total(piece) => total_of(:empty, piece, select, combine)
    :combine(left, right) => combined(left, right, combine)
  }

  JobResult { id: @id, value }
}

// Runs the job by adding each item to a copy of `empty`, in place. That suits a total that's large
// beside one item, such as a histogram. Combining with `empty` has to change nothing, and adding an
// item has to give the same before a combination as after it. The answer is never none.
pub fn ReduceJob.fold<S: Splittable, A: Owned + Copy, E>(
  self,
  empty: A,
  add: pure fn(edit A, S.Item) fails E,
  combine: pure fn(take A, A) -> A fails E,
) -> JobResult<Total<A>> fails E {
  value: Total<A> = match @work {
    :total(piece) => {
      var total = copy empty
      piece.each(item => add(edit total, item))
      :of(total)
    }
    :combine(left, right) => combined(left, right, combine)
  }

  JobResult { id: @id, value }
}
