// Lists a source's values: a map, a filter, or both at once.

part of splitjobs

// Coordinates the listing of the source S as values of type A.
pub type Collection<S: Splittable, A: Owned> {
  internal readonly pieces: List<S>,
  internal readonly board: Board<List<A>>,
  pub readonly values_taken: Count,
}
  claim @board.plan.is_collection(@pieces.size)
  claim could_have_taken(@values_taken, false, @board.parts_taken)

pub data CollectJob<S> { id: JobId, piece: S }

pub CollectJob<S: Json> is Json
pub CollectJob<S: Bytes<For>> is Bytes

// Don't use one name for two runs whose results could get mixed up.
pub fn Collection.new(name: Str, take source: S, policy: Policy) -> Collection<S, A> {
  claim identical(result.pieces, split(old source, policy))
  claim identical(result.board.plan, Plan.collection(result.pieces.size))
  claim result.board.run == run_id(name, old source, policy)
  claim every step in 0..result.board.plan.steps.size { not result.board.has_result(step) }

  run = run_id(name, source, policy)
  pieces = split(source, policy)
  Collection { board: Board.new(run, Plan.collection(pieces.size)), pieces, values_taken: 0 }
}

// Returns the coordinator as it was when it gave this checkpoint.
pub fn Collection.resume(
  name: Str,
  take source: S,
  policy: Policy,
  take saved: Checkpoint<A>,
) -> Collection<S, A> fails BadCheckpoint {
  Checkpoint { run, marks, held, values_taken } = take saved
  if run != run_id(name, source, policy) { fail :other_run }
  :collection(results) = take held else fail :damaged
  if not 0 <= values_taken <= max_values_taken { fail :damaged }

  pieces = split(source, policy)
  board = Board.restore(run, Plan.collection(pieces.size), marks, results) else fail :damaged
  if not could_have_taken(values_taken, false, board.parts_taken) { fail :damaged }
  Collection { pieces, board, values_taken }
}

pub fn Collection.checkpoint<S: Splittable, A: Owned + Copy>(self) -> Checkpoint<A> {
  held = Held.collection(@board.held_results())
  Checkpoint { run: @board.run, marks: @board.marks(), held, values_taken: @values_taken }
}

// Returns each job that has no result yet. All of them are released from the start. With a limit,
// it only returns the jobs of the first `limit` pieces that haven't been taken. With `first`, it
// returns only that many, from the front, and doesn't spend time on making the rest.
pub fn Collection.jobs(
  self,
  limit: Positive? = none,
  first: Positive? = none,
) -> List<CollectJob<S>> {
  claim are_requested_jobs(result.map(job => job.id), @board, limit, first)
  claim result.all(job => @is_due_job(job))
  claim never panics

  @board.due_steps(limit, first).map(step => @job(step))
}

// Accepts a job's result, which never unblocks another job. A refusal changes nothing.
pub fn Collection.accept(edit self, take done: JobResult<List<A>>) fails Refusal {
  spec id = old done.id
  spec before = (old self).board

  claim succeeds == (id.run == before.run and before.is_due(id.number))
  claim (fails :duplicate) == (id.run == before.run and before.has_result(id.number))
  claim if fails {
    identical(self, old self)
  } else {
    @board.follows(before, id.number, old done.value)
  }

  claim identical(@pieces, old @pieces)
  claim never panics

  step = @board.due_step_for(done.id)
  _ = @board.record(step, take done.value)
}

pub fn Collection.progress(self) -> Progress { @board.progress() }

pub fn Collection.is_finished(self) -> Bool {
  claim result == @board.is_complete()

  @board.open_count == 0
}

// Removes and returns the values that haven't been taken, in source order, up to the first piece
// that has no result yet.
pub fn Collection.take_ready(edit self) -> List<A> {
  claim @board.follows_taking((old self).board) and identical(@pieces, old @pieces)
  claim identical(result, (old self).lists_until(@board.parts_taken).flat_map(part => part))
  claim @values_taken == old @values_taken + result.size

  parts = @board.take_ready()
  prove identical(parts, (old self).lists_until(@board.parts_taken))
  values = concatenated(parts)
  @values_taken += values.size
  values
}

// Returns the values that haven't been taken, in source order.
pub fn Collection.finish(take self) -> List<A> fails Unfinished {
  claim succeeds == (old self).board.is_complete()
  claim never panics except [prelude.Slice.sum]  // It counts the values, to make room for them.

  concatenated(@finish_in_parts())
}

// Returns the same values as a list for each piece that hasn't been taken, which saves moving them
// all into one.
pub fn Collection.finish_in_parts(take self) -> List<List<A>> fails Unfinished {
  spec before = (old self).board

  claim never panics
  claim succeeds == before.is_complete()
  claim if succeeds {
    result.size == old @pieces.size - before.parts_taken
      and every at, values in result { before.holds(before.parts_taken + at, values) }
  }

  (take @board).finish()
}

fn Collection.job(self, step: Size) -> CollectJob<S> {
  proved require @board.is_due(step)
  claim result.id.number == step and @is_due_job(result)

  CollectJob { id: @board.id(step), piece: @pieces[@board.plan.steps[step].start] }
}

// Runs the job. `select` maps an item to its value, or filters it out by returning none.
pub fn CollectJob.run<S: Splittable, A: Owned, E>(
  self,
  select: pure fn(S.Item) -> A? fails E,
) -> JobResult<List<A>> fails E {
  var values = List<A>()
  @piece.each(item => if select(item) is some(value) { values.push(value) })
  JobResult { id: @id, value: values }
}

// The job is one of this run's that's due, and it holds its own piece.
internal spec fn Collection.is_due_job(self, job: CollectJob<S>) -> Bool {
  job.id.run == @board.run
    and @board.is_due(job.id.number)
    and identical(job.piece, @pieces[job.id.number])
}

// The lists that are held for the pieces from the first that hasn't been taken up to `end`.
internal spec fn Collection.lists_until(self, end: Int) -> [List<A>] {
  range_list(@board.parts_taken, end).map(piece => @board.held(piece) else [])
}
