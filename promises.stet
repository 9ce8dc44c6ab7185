// What every kind of coordinator claims of the jobs that it returns. Each kind adds its own
// `is_due_job`, which says what a job holds.

part of splitjobs

// What `jobs` returns: the due jobs that the limit allows, in order, or the `first` of them.
spec fn are_requested_jobs<V: Owned>(
  ids: [JobId],
  board: Board<V>,
  limit: Int?,
  first: Int?,
) -> Bool {
  are_in_order(ids)
    and ids.size <= (first else ids.size)
    and ids.all(id => board.is_due(id.number) and is_allowed(board, limit, id.number))
    // An allowed job is only left out if as many as were wanted come before it.
    and (every step: Size {
      if board.is_due(step) and is_allowed(board, limit, step) {
        ids.any(id => id.number == step) or (first == ids.size and ids.all(id => id.number < step))
      }
    })
    // A limit can only leave an unfinished run without a job while there's a piece to take.
    and if limit is none or not board.has_result(board.next_part()) {
      ids.is_empty() == board.is_complete()
    }
}

// What `accept` returns: each job that has just become due, once, and no other.
spec fn are_released_jobs<V: Owned>(ids: [JobId], before: Board<V>, after: Board<V>) -> Bool {
  are_in_order(ids)
    and ids.all(id => after.is_due(id.number) and not before.is_due(id.number))
    and every step: Size {
      if after.is_due(step) and not before.is_due(step) { ids.any(id => id.number == step) }
    }
}

// No job is listed twice.
spec fn are_in_order(ids: [JobId]) -> Bool {
  every later in 0..ids.size {
    every earlier in 0..later { ids[earlier].number < ids[later].number }
  }
}

// A limit only leaves out a job that lists a piece, and only if that piece isn't among the first
// `limit` that haven't been taken.
spec fn is_allowed<V: Owned>(board: Board<V>, limit: Int?, number: Int) -> Bool {
  if limit is some(pieces) and board.plan.steps.get(number)?.work is some(:list(piece, _)) {
    board.parts_taken <= piece < board.parts_taken + pieces
  }
}
