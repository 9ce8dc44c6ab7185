const this_run = RunId { name: "run", source_size: 9, pieces_wanted: 3 }

// Steps 0, 1 and 2 total the pieces. Step 3 combines 0 and 1, and step 4 combines 3 and 2.
fn three_pieces() -> Board<Text> { Board.new(this_run, Plan.reduction(3)) }

test "a step is released by the last result that it needs" {
  var board = three_pieces()
  expect board.due_steps() == [0, 1, 2]
  expect board.record(2, "c").is_empty() and board.record(1, "b").is_empty()
  expect board.record(0, "a") == [3] and board.due_steps() == [3]
  expect board.record(3, "ab") == [4]
  expect board.finish() fails Unfinished { jobs_left: 1 }
  expect board.record(4, "abc").is_empty() and board.due_steps().is_empty()
  expect board.finish() == ["abc"]
}

test "a result is kept until the steps that need it are done, and no longer" {
  var board = three_pieces()
  for step, value in ["a", "b", "c"] { _ = board.record(step, value) }
  expect board.input(0) == "a" and board.input(1) == "b"
  _ = board.record(3, "ab")
  expect board.slots == [:spent, :spent, :held("c"), :held("ab"), :open]
}

test "a part of the answer isn't kept once it's been taken" {
  var board = Board<Text>.new(this_run, Plan.collection(3))
  expect board.record(0, "a").is_empty() and board.record(2, "c").is_empty()
  expect board.take_ready() == ["a"]
  expect board.slots == [:taken, :open, :held("c")]
}

type PieceCount = Int where 1 <= it <= 12

test "in any order, a board holds just the results that are needed, and counts the rest" (
  pieces: PieceCount,
  is_scan: Bool,
  picks: List<u8>,
) {
  plan = if is_scan { Plan.scan(pieces) } else { Plan.reduction(pieces) }
  var board = Board<Int>.new(this_run, plan)
  var left = List.filled_by(plan.steps.size, step => step)
  for turn in 0..plan.steps.size {
    expect board.finish() fails Unfinished { jobs_left } and jobs_left == left.size

    due = board.due_steps()
    step = due[Int(picks.get(turn) else 0) % due.size]
    _ = board.record(step, step)
    left.retain(other => other != step)
    for done, slot in board.slots {
      is_needed = done >= plan.steps.size - plan.answer_count
        or left.any(user => plan.steps[user].inputs().has(done))
      expect slot == if left.has(done) { :open } else if is_needed { :held(done) } else { :spent }
    }
  }
}

test "a result is only accepted for a due step of this run" {
  var board = three_pieces()
  _ = board.record(0, "a")
  expect board.due_step_for(board.id(1)) == 1
  expect board.due_step_for(board.id(0)) fails :duplicate

  other = each(
    RunId { ..this_run, name: "other" },
    RunId { ..this_run, source_size: 10 },
    RunId { ..this_run, pieces_wanted: 4 },
  )

  expect board.due_step_for(JobId { run: other, number: each(0, 1) }) fails :unknown
  expect board.due_step_for(JobId { run: this_run, number: each(-1, 3, 4, 5) }) fails :unknown
}

expect "{Refusal.duplicate}" == "the job's result was already accepted"
expect "{Refusal.unknown}" == "the result isn't for a job that this run has released"
expect "{Unfinished { jobs_left: 2 }}" == "the run still needs 2 results"
