// A coordinator never holds more pieces' lists than the limit, if each job that's run came from a
// request with that limit. Each law makes any list of moves, and returns the coordinator as it then
// is, so it covers every point of a run. The values needn't even be taken before each request.

part of proved

pub type LimitedMove =
  | run(Size)  // Runs a job that was handed out at any time, even one that's done.
  | ask(first: Positive?)
  | take_ready
  | resume

fn collect_within<S: Splittable of Int>(
  setup: Setup<S>,
  limit: Positive,
  moves: [LimitedMove],
) -> Collection<S, Int> {
  claim succeeds and lists_held(result.board, result.board.plan.steps.size) <= limit

  var run = Collection<S, Int>.new(setup.name, setup.source, setup.policy)
  var given = List<CollectJob<S>>(), taken = List<Int>()
  for move in moves {
    invariant run.values_taken == taken.size

    // Taking only moves the limit on, so a job that was within it stays so.
    invariant every job in given { job.id.number < run.board.next_part() + limit }

    // Each result came from one of those jobs, so it's within the limit too.
    invariant has_no_result_beyond(run.board, limit)

    match move {
      :run(pick) => run.accept(run_collect_job(given.get(pick) else continue)) catch _ {}
      :ask(first) => given.append(run.jobs(limit, first))
      :take_ready => taken.append(run.take_ready())
      :resume => run = resumed_collection(run, setup.name, setup.source, setup.policy)
    }
  }

  proof few_lists_held(run.board, limit, run.board.plan.steps.size)
  run
}

fn scan_within<S: Splittable of Int>(
  setup: Setup<S>,
  start: Int?,
  limit: Positive,
  moves: [LimitedMove],
) -> Scan<S, Int> {
  claim succeeds and lists_held(result.board, result.board.plan.steps.size) <= limit

  var run = Scan<S, Int>.new(setup.name, setup.source, setup.policy, start)
  var given = List<ScanJob<S, Int>>(), taken = List<Int>()
  for move in moves {
    invariant run.values_taken == taken.size
    invariant every job in given { job.id.number < run.board.next_part() + limit }
    invariant has_no_result_beyond(run.board, limit)

    match move {
      // The jobs that a result unblocks weren't got with the limit, so they're ignored.
      :run(pick) => _ = run.accept(run_scan_job(given.get(pick) else continue)) catch _ { continue }
      :ask(first) => given.append(run.jobs(limit, first))
      :take_ready => taken.append(run.take_ready())
      :resume => run = resumed_scan(run, setup.name, setup.source, setup.policy)
    }
  }

  proof few_lists_held(run.board, limit, run.board.plan.steps.size)
  run
}

// Counts the steps below `end` that list a piece, and whose results are held.
spec fn lists_held<V: Owned>(board: Board<V>, end: Int) -> Int {
  require end <= board.plan.steps.size

  if end <= 0 { return 0 }
  is_held = board.plan.steps[end - 1].work is :list(_, _) and board.held(end - 1) is not none
  lists_held(board, end - 1) + if is_held { 1 } else { 0 }
}

spec fn has_no_result_beyond<V: Owned>(board: Board<V>, limit: Int) -> Bool {
  every step in 0..board.plan.steps.size {
    if board.has_result(step) { step < board.next_part() + limit }
  }
}

// The lists before the next part have been taken, so those that are held lie within the limit.
proof fn few_lists_held<V: Owned>(board: Board<V>, limit: Positive, end: Int) {
  require 0 <= end <= board.plan.steps.size, has_no_result_beyond(board, limit)
  require every step in 0..board.plan.first_answer() {
    board.plan.steps[step].work is not :list(_, _)
  }

  claim lists_held(board, end) <= min(max(end - board.next_part(), 0), limit)

  if end > 0 { few_lists_held(board, limit, end - 1) }
}
