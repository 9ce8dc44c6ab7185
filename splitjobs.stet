// Divides maps, filters, reductions and prefix scans into jobs that the caller runs wherever it
// likes, in any order. The answer is that of one sequential pass.

pub module

part sources, splitting, reduction, collection, scan

import ./engine/board { Board }
import ./engine/plan { Plan }

pub type JobId = board.JobId
pub type Refusal = board.Refusal
pub type Unfinished = board.Unfinished

// What running a job gives, for its coordinator to accept.
pub data JobResult<V> { id: JobId, value: V }
