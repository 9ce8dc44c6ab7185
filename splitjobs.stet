// Divides maps, filters, reductions and prefix scans into jobs that the caller runs wherever it
// likes, in any order. The answer is that of one sequential pass.

pub module

part sources, splitting, totals, checkpoints, promises, reduction, collection, scan

import bytes { Bytes }
import json { Json }
import ./board { Board }
import ./engine/plan { Plan, Step }

pub type RunId = board.RunId
pub type JobId = board.JobId
pub type Mark = board.Mark
pub type Progress = board.Progress
pub type Refusal = board.Refusal
pub type Unfinished = board.Unfinished

// What running a job gives, for its coordinator to accept.
pub data JobResult<V> { id: JobId, value: V }

pub JobResult<V: Json> is Json
pub JobResult<V: Bytes<For>> is Bytes

// Joins the lists of a collection's or a scan's pieces.
fn concatenated<A: Owned>(take parts: List<List<A>>) -> List<A> {
  claim identical(result, (old parts).flat_map(part => part))

  var whole = List<A>()
  whole.reserve(parts.sum(part => part.size))
  for part in take parts { whole.append(part) }
  whole
}
