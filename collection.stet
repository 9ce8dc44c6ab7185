// Lists a source's values: a map, a filter, or both at once.

part of splitjobs

// Coordinates the listing of the source S as values of type A.
pub type Collection<S: Splittable, A: Owned> { pieces: List<S>, board: Board<List<A>> }

pub data CollectJob<S> { id: JobId, piece: S }

pub CollectJob<S: Json> is Json
pub CollectJob<S: Bytes<For>> is Bytes

// Don't use one name for two runs whose results could get mixed up.
pub fn Collection.new(run: Str, take source: S, policy: Policy) -> Collection<S, A> {
  pieces = split(source, policy)
  Collection { board: Board.new(run, Plan.collection(pieces.size)), pieces }
}

// Returns each job that has no result yet. All of them are released from the start.
pub fn Collection.jobs(self) -> List<CollectJob<S>> { @board.ready_steps().map(step => @job(step)) }

// Accepts a job's result, which never unblocks another job. A refusal changes nothing.
pub fn Collection.accept(edit self, take done: JobResult<List<A>>) fails Refusal {
  step = @board.awaited_step(done.id)
  _ = @board.record(step, take done.value)
}

pub fn Collection.is_finished(self) -> Bool { @board.open_count == 0 }

// Returns the values in source order.
pub fn Collection.finish(take self) -> List<A> fails Unfinished { concatenated(@finish_in_parts()) }

// Returns the same values as a list for each piece, which saves moving them all into one.
pub fn Collection.finish_in_parts(take self) -> List<List<A>> fails Unfinished {
  (take @board).finish()
}

fn Collection.job(self, step: Size) -> CollectJob<S> {
  CollectJob { id: @board.id(step), piece: @pieces[@board.plan.steps[step].start] }
}

// Runs the job. `select` maps an item to its value, or filters it out by returning none.
pub fn CollectJob.run<S: Splittable, A: Owned, E>(
  self,
  select: pure fn(S.Item) -> A? fails E,
) -> JobResult<List<A>> fails E {
  var values = List<A>()
  @piece.each(item => if select(item) is some(value) { values.push(value) })
  JobResult { id: @id, value: values }
}

fn concatenated<A: Owned>(take parts: List<List<A>>) -> List<A> {
  var whole = List<A>()
  whole.reserve(parts.sum(part => part.size))
  for part in take parts { whole.append(part) }
  whole
}
