// Divides maps, filters, reductions and prefix scans into jobs that the caller runs wherever it
// likes, in any order. The answer is that of one sequential pass.

pub module

part sources, splitting, totals, checkpoints, reduction, collection, scan

import bytes { Bytes }
import json { Json }
import ./board { Board }
import ./engine/plan { Plan, Step }

pub type RunId = board.RunId
pub type JobId = board.JobId
pub type Mark = board.Mark
pub type Progress = board.Progress
pub type Refusal = board.Refusal
pub type Unfinished = board.Unfinished

// What running a job gives, for its coordinator to accept.
pub data JobResult<V> { id: JobId, value: V }

pub JobResult<V: Json> is Json
pub JobResult<V: Bytes<For>> is Bytes

// No job is listed twice.
spec fn are_in_order(ids: [JobId]) -> Bool {
  every later in 0..ids.size {
    every earlier in 0..later { ids[earlier].number < ids[later].number }
  }
}

// A limit only leaves out a job that lists a piece, and only if that piece isn't among the first
// `limit` that haven't been taken.
spec fn is_allowed<V: Owned>(board: Board<V>, limit: Int?, number: Int) -> Bool {
  if limit is some(pieces) and board.plan.steps.get(number)?.work is some(:list(piece, _)) {
    board.parts_taken <= piece < board.parts_taken + pieces
  }
}
