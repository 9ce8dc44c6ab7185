// Why a collection's answer is right. Every list that's held is what a sequential pass over its
// piece gives, and the lists are joined in order.

part of proved

fn run_collect_job<S: Splittable of Int>(job: CollectJob<S>) -> JobResult<List<Int>> {
  claim result.id == job.id and result.value == sequential_values(job.piece.contents())

  job.run(Functions.select)
}

spec fn has_right_lists<S: Splittable of Int>(run: Collection<S, Int>) -> Bool {
  every number, piece in run.pieces {
    if run.board.held(number) is some(values) { values == sequential_values(piece.contents()) }
  }
}

proof fn values_continue(front: [Int], back: [Int]) {
  claim sequential_values(front + back) == sequential_values(front) + sequential_values(back)

  if back.size > 0 { values_continue(front, back[..back.size - 1]) }
}

proof fn piece_values_join<S: Splittable of Int>(pieces: [S], from: Int, parts: [List<Int>]) {
  require 0 <= from and from + parts.size <= pieces.size
  require every at, part in parts { part == sequential_values(pieces[from + at].contents()) }
  claim sequential_values(contents_of(pieces[..from])) + parts.flat_map(part => part)
    == sequential_values(contents_of(pieces[..from + parts.size]))

  if parts.size > 0 {
    last = from + parts.size - 1
    piece_values_join(pieces, from, parts[..parts.size - 1])
    values_continue(contents_of(pieces[..last]), pieces[last].contents())
  }
}

// The part of the sequential answer that belongs to the pieces that have been taken.
spec fn taken_values<S: Splittable of Int>(run: Collection<S, Int>) -> [Int] {
  sequential_values(contents_of(run.pieces[..run.board.parts_taken]))
}

fn take_values<S: Splittable of Int>(edit run: Collection<S, Int>) -> List<Int> {
  spec before = old run

  proved require run.values_taken <= max_values_taken
  claim identical(run.pieces, before.pieces) and run.board.run == before.board.run
  claim run.values_taken == before.values_taken + result.size
  claim if has_right_lists(before) {
    has_right_lists(run) and taken_values(before) + result == taken_values(run)
  }

  values = run.take_ready()
  proof if has_right_lists(before) {
    piece_values_join(
      run.pieces,
      before.board.parts_taken,
      before.lists_until(run.board.parts_taken),
    )
  }

  values
}

fn finish_collection<S: Splittable of Int>(run: Collection<S, Int>) -> List<Int> {
  claim succeeds == run.board.is_complete()
  claim if succeeds and has_right_lists(run) {
    taken_values(run) + result == sequential_values(contents_of(run.pieces))
  }

  proof if run.finish_in_parts() returns parts and has_right_lists(run) {
    piece_values_join(run.pieces, run.board.parts_taken, parts)
  }

  run.finish()
}
