// Lists the running totals of a source's values. A first pass totals each piece, those totals are
// combined into the total before each piece, and a second pass runs through each piece from there.

part of splitjobs

// Coordinates a prefix scan of the source S, with values of type A.
pub type Scan<S: Splittable, A: Owned + Copy> {
  internal readonly start: ScanStart<A>,
  internal readonly pieces: List<S>,
  internal readonly board: Board<ScanValue<A>>,
  pub readonly values_taken: Count,
}
  claim @board.plan.is_scan(@pieces.size)
  claim every number, step in @board.plan.steps {
    if @board.held(number) is some(value) { (value is :running(_)) == (step.work is :list(_, _)) }
  }
  claim @start.agrees_with(@board)
  claim could_have_taken(@values_taken, @start.is_taken(), @board.parts_taken)

pub type ScanStart<A> =
  | absent  // The scan has no start.
  | ready(A)
  | taken(A)  // One of the first piece's jobs still needs it.
  | spent     // It's been taken, and no job needs it.

internal fn ScanStart.is_taken(self) -> Bool { self is :taken(_) | :spent }

// What the first piece's jobs carry on from.
fn ScanStart.total<A: Owned + Copy>(self) -> Total<A> {
  proved require self is not :spent

  match self {
    :absent => :empty
    :ready(value) | :taken(value) => :of(value)
    :spent => panic("a start is kept until the first piece's jobs are done")
  }
}

// A start is taken before any piece is, and is then kept for just as long as a job needs it.
fn ScanStart.agrees_with<A: Owned>(self, board: Board<ScanValue<A>>) -> Bool {
  // The count is always at least 1, but `needs_start` has to know that, and this can't say so in a
  // `proved require`. Scan's claim calls it, and otherwise only `resume` does. So in a program that
  // never resumes, the requirement wouldn't be confirmed, and the release would fail.
  board.plan.answer_count >= 1 and match self {
    :absent => true
    :ready(_) => board.parts_taken == 0
    :taken(_) => needs_start(board)
    :spent => not needs_start(board)
  }
}

// Whether the first piece has a pass to go. A scan in one piece has only one, which is step 0.
fn needs_start<V: Owned>(board: Board<V>) -> Bool {
  proved require board.plan.answer_count >= 1

  not board.is_done(0) or not board.is_done(board.plan.first_answer())
}

pub data ScanJob<S, A> { id: JobId, work: ScanWork<S, A> }

pub ScanJob<S: Json, A: Json> is Json
pub ScanJob<S: Bytes<For>, A: Bytes<For>> is Bytes

// A pass over a piece carries on from `before`.
pub type ScanWork<S, A> =
  | total(before: Total<A>, piece: S)
  | combine(left: Total<A>, right: Total<A>)
  | scan(before: Total<A>, piece: S)

// A job whose work is `scan` gives running totals, and the others give one total.
pub type ScanValue<A> = total(Total<A>) | running(List<A>)

fn ScanValue.is_right_kind_for(self, step: Step) -> Bool {
  (self is :running(_)) == (step.work is :list(_, _))
}

fn has_right_kinds<A: Owned>(board: Board<ScanValue<A>>) -> Bool {
  claim result == every number, step in board.plan.steps {
    if board.held(number) is some(value) { value.is_right_kind_for(step) }
  }

  every number, step in board.plan.steps {
    board.mark(number) is not :held or board.input(number).is_right_kind_for(step)
  }
}

// A start counts as one more value, in front of the source's. So a start of 0 turns the sizes 5, 3
// into the offsets 0, 5, 8. Don't use one name for two runs whose results could get mixed up.
pub fn Scan.new(name: Str, take source: S, policy: Policy, take start: A? = none) -> Scan<S, A> {
  claim identical(result.pieces, split(old source, policy))
  claim identical(result.board.plan, Plan.scan(result.pieces.size))
  claim result.board.run == run_id(name, old source, policy)
  claim every step in 0..result.board.plan.steps.size { not result.board.has_result(step) }
  claim identical(result.start, if old start is some(value) { :ready(value) } else { :absent })

  run = run_id(name, source, policy)
  pieces = split(source, policy)
  scan_start: ScanStart<A> = if take start is some(value) { :ready(value) } else { :absent }
  Scan { start: scan_start, board: Board.new(run, Plan.scan(pieces.size)), pieces, values_taken: 0 }
}

// Returns the coordinator as it was when it gave this checkpoint, which holds its start.
pub fn Scan.resume(
  name: Str,
  take source: S,
  policy: Policy,
  take saved: Checkpoint<A>,
) -> Scan<S, A> fails BadCheckpoint {
  Checkpoint { run, marks, held, values_taken } = take saved
  if run != run_id(name, source, policy) { fail :other_run }
  :scan(start, results) = take held else fail :damaged
  if not 0 <= values_taken <= max_values_taken { fail :damaged }

  pieces = split(source, policy)
  board = Board.restore(run, Plan.scan(pieces.size), marks, results) else fail :damaged
  if not has_right_kinds(board) or not start.agrees_with(board) { fail :damaged }
  if not could_have_taken(values_taken, start.is_taken(), board.parts_taken) { fail :damaged }
  Scan { start, pieces, board, values_taken }
}

pub fn Scan.checkpoint(self) -> Checkpoint<A> {
  held = Held.scan(@start, @board.held_results())
  Checkpoint { run: @board.run, marks: @board.marks(), held, values_taken: @values_taken }
}

// Returns each job that has been released and has no result yet. It changes nothing, so it also
// makes the jobs again if a worker lost them. With a limit, it only returns the second passes of
// the first `limit` pieces that haven't been taken, and still returns all other jobs. With `first`,
// it returns only that many, from the front, and doesn't spend time on making the rest.
pub fn Scan.jobs(self, limit: Positive? = none, first: Positive? = none) -> List<ScanJob<S, A>> {
  claim are_requested_jobs(result.map(job => job.id), @board, limit, first)
  claim result.all(job => @is_due_job(job))
  claim never panics

  @board.due_steps(limit, first).map(step => @job(step))
}

// Accepts a job's result, and returns the jobs that it unblocks. A refusal changes nothing.
pub fn Scan.accept(edit self, take done: JobResult<ScanValue<A>>) -> List<ScanJob<S, A>>
    fails Refusal {
  spec id = old done.id
  spec before = (old self).board

  claim succeeds
    == (id.run == before.run
      and before.is_due(id.number)
      and (old done.value is :running(_)) == (before.plan.steps[id.number].work is :list(_, _)))
  claim (fails :duplicate) == (id.run == before.run and before.has_result(id.number))
  claim if fails {
    identical(self, old self)
  } else {
    @board.follows(before, id.number, old done.value)
  }

  claim identical(@pieces, old @pieces) and @values_taken == old @values_taken
  claim identical(@start, old @start) or (old @start is :taken(_) and @start is :spent)
  claim if succeeds { are_released_jobs(result.map(job => job.id), before, @board) }
  claim if succeeds { result.all(job => @is_due_job(job)) }
  claim never panics

  step = @board.due_step_for(done.id)

  // No job that this run released can have given a result of the other kind.
  if not done.value.is_right_kind_for(@board.plan.steps[step]) { fail :unknown }

  released = @board.record(step, take done.value)
  if @start is :taken(_) and not needs_start(@board) { @start = :spent }
  released.map(next => @job(next))
}

pub fn Scan.progress(self) -> Progress { @board.progress() }

pub fn Scan.is_finished(self) -> Bool {
  claim result == @board.is_complete()

  @board.open_count == 0
}

// Removes and returns the totals that haven't been taken, in source order, up to the first piece
// whose second pass has no result yet. A start is ready from the beginning, and comes first.
pub fn Scan.take_ready(edit self) -> List<A> {
  spec lead = (old @start).ready_values()

  claim @board.follows_taking((old self).board) and identical(@pieces, old @pieces)
  claim identical(result, lead + (old self).lists_until(@board.parts_taken).flat_map(part => part))
  claim if old @start is :ready(start) {
    @start is :spent or identical(@start, ScanStart.taken(start))
  } else {
    identical(@start, old @start)
  }

  claim @values_taken == old @values_taken + result.size

  parts = ready_parts(@start, @board.take_ready())
  spec lists = (old self).lists_until(@board.parts_taken)
  prove parts.size == lead.size + lists.size
  prove every at in 0..lists.size { identical(parts[lead.size + at], lists[at]) }
  prove identical(parts[lead.size..], lists)
  totals = concatenated(parts)
  if @start is :ready(start) {
    @start = if needs_start(@board) { :taken(start) } else { :spent }
  }

  @values_taken += totals.size
  totals
}

// Returns the start, if there is one, and then the total up to and including each value. It leaves
// out those that have been taken.
pub fn Scan.finish(take self) -> List<A> fails Unfinished {
  claim succeeds == (old self).board.is_complete()
  claim never panics except [prelude.Slice.sum]  // It counts the values, to make room for them.

  concatenated(@finish_in_parts())
}

// Returns the same totals as a list for each piece that hasn't been taken, which saves moving them
// all into one. A start that hasn't been taken comes first, in a list of its own.
pub fn Scan.finish_in_parts(take self) -> List<List<A>> fails Unfinished {
  spec before = (old self).board
  spec left = old @pieces.size - before.parts_taken
  spec lead = if old @start is :ready(_) { 1 } else { 0 }

  claim never panics
  claim succeeds == before.is_complete()
  claim if succeeds {
    result.size == lead + left
      and (if old @start is :ready(start) { identical(result[0], [start]) })
      and every at in 0..left {
        before.held(before.next_part() + at) is some(:running(totals))
          and identical(result[lead + at], totals)
      }
  }

  ready_parts(@start, (take @board).finish())
}

// Returns the start if it's ready, and then the lists of these second passes.
fn ready_parts<A: Owned + Copy>(
  start: ScanStart<A>,
  take answers: List<ScanValue<A>>,
) -> List<List<A>> {
  spec lead = if start is :ready(_) { 1 } else { 0 }

  proved require answers.all(answer => answer is :running(_))
  claim result.size == lead + old answers.size
  claim if start is :ready(value) { identical(result[0], [value]) }
  claim every at, answer in old answers {
    answer is :running(totals) and identical(result[lead + at], totals)
  }

  var parts = List<List<A>>()
  if start is :ready(value) { parts.push([value]) }
  for answer in take answers {
    :running(totals) = take answer else panic("a piece's second pass gives running totals")
    parts.push(totals)
  }

  parts
}

fn Scan.job(self, step: Size) -> ScanJob<S, A> {
  proved require @board.is_due(step)
  claim result.id.number == step and @is_due_job(result)

  work: ScanWork<S, A> = match @board.plan.steps[step].work {
    :total(piece) => :total(if piece == 0 { @start.total() } else { :empty }, @pieces[piece])
    :combine(left, right) => :combine(@total(left), @total(right))
    :list(piece, none) => :scan(@start.total(), @pieces[piece])
    :list(piece, some(before)) => :scan(@total(before), @pieces[piece])
  }

  ScanJob { id: @board.id(step), work }
}

fn Scan.total(self, step: Size) -> Total<A> {
  proved require @board.held(step) is some(:total(_))

  :total(total) = @board.input(step) else panic("a step only needs totals")
  total
}

// Runs the job. `select` maps an item to its value, or filters it out by returning none. `combine`
// has to be associative, and its first argument is always the one that's earlier in the source.
pub fn ScanJob.run<S: Splittable, A: Owned + Copy, E>(
  self,
  select: pure fn(S.Item) -> A? fails E,
  combine: pure fn(take A, A) -> A fails E,
) -> JobResult<ScanValue<A>> fails E {
  claim if succeeds { result.id == @id }

  value: ScanValue<A> = match @work {
    :total(before, piece) => :total(total_of(before, piece, select, combine))
    :combine(left, right) => :total(combined(left, right, combine))
    :scan(before, piece) => :running(running_totals(before, piece, select, combine))
  }

  JobResult { id: @id, value }
}

fn running_totals<S: Splittable, A: Owned + Copy, E>(
  take before: Total<A>,
  piece: S,
  select: pure fn(S.Item) -> A? fails E,
  combine: pure fn(take A, A) -> A fails E,
) -> List<A> fails E {
  var totals = List<A>(), total = before
  spec initial = total
  piece.each(item => {
    // `total` repeats the last of `totals`, since reading that back would slow the loop by half.
    invariant identical(total, if totals.last() is some(latest) { :of(latest) } else { initial })

    value = select(item) else return
    next = replace(edit total, :empty).followed_by(value, combine)
    totals.push(next)
    total = :of(next)
  })

  totals
}

// The job is one of this run's that's due, and it holds the piece and the results that its step
// names. Only the first piece's jobs carry on from the start.
internal spec fn Scan.is_due_job(self, job: ScanJob<S, A>) -> Bool {
  job.id.run == @board.run
    and @board.is_due(job.id.number)
    and match @board.plan.steps[job.id.number].work {
      :total(piece) => job.work is :total(before, given)
        and identical(given, @pieces[piece])
        and if piece == 0 { @start.gives(before) } else { before is :empty }
      :combine(left, right) => job.work is :combine(earlier, later)
        and @board.holds(left, :total(earlier))
        and @board.holds(right, :total(later))
      :list(piece, input) => job.work is :scan(before, given)
        and identical(given, @pieces[piece])
        and if input is some(step) {
          @board.holds(step, :total(before))
        } else {
          @start.gives(before)
        }
    }
}

// The lists that are held for the pieces from the first that hasn't been taken up to `end`.
internal spec fn Scan.lists_until(self, end: Int) -> [List<A>] {
  range_list(@board.parts_taken, end).map(piece => {
    match @board.held(@board.plan.first_answer() + piece) {
      some(:running(totals)) => totals
      else => []
    }
  })
}

internal spec fn ScanStart.ready_values(self) -> [A] {
  if self is :ready(value) { [value] } else { [] }
}

// The start hasn't been dropped, and this is its total.
internal spec fn ScanStart.gives(self, total: Total<A>) -> Bool {
  match self {
    :absent => total is :empty
    :ready(value) | :taken(value) => identical(total, Total.of(value))
    :spent => false
  }
}
