// Saving a coordinator and resuming it gives one that's identical, so no later call can tell them
// apart.

part of proved

fn resumed_collection<S: Splittable of Int>(
  run: Collection<S, Int>,
  name: Str,
  source: S,
  policy: Policy,
) -> Collection<S, Int> {
  proved require run.board.run == run_id(name, source, policy)
  proved require identical(run.pieces, split(source, policy))
  proved require identical(run.board.plan, Plan.collection(run.pieces.size))
  proved require run.values_taken <= max_values_taken
  claim succeeds and identical(result, run)

  resumed = Collection.resume(name, source, policy, run.checkpoint())
  proof saved_alike(run.board, resumed.board, run.board.marks(), run.board.held_results())
  resumed
}

fn resumed_reduction<S: Splittable of Int, A: Owned + Copy>(
  run: Reduction<S, A>,
  name: Str,
  source: S,
  policy: Policy,
) -> Reduction<S, A> {
  proved require run.board.run == run_id(name, source, policy)
  proved require identical(run.pieces, split(source, policy))
  proved require identical(run.board.plan, Plan.reduction(run.pieces.size))
  claim succeeds and identical(result, run)

  resumed = Reduction.resume(name, source, policy, run.checkpoint())
  proof saved_alike(run.board, resumed.board, run.board.marks(), run.board.held_results())
  resumed
}

fn resumed_scan<S: Splittable of Int>(
  run: Scan<S, Int>,
  name: Str,
  source: S,
  policy: Policy,
) -> Scan<S, Int> {
  proved require run.board.run == run_id(name, source, policy)
  proved require identical(run.pieces, split(source, policy))
  proved require identical(run.board.plan, Plan.scan(run.pieces.size))
  proved require run.values_taken <= max_values_taken
  claim succeeds and identical(result, run)

  spec marks = run.board.marks()
  spec results = run.board.held_results()
  proof if Board.restore(run.board.run, run.board.plan, marks, results) returns some(restored) {
    saved_alike(run.board, restored, marks, results)
  }

  Scan.resume(name, source, policy, run.checkpoint())
}
