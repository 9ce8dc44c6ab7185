// The types that users see, by the aliases in splitjobs.stet.
//
// They have to stay in the module `board`. A user's saved/ records which module a checkpoint's
// RunId and Mark come from, and if that changed, their next release would stop for `stet accept`.

part of board

// Tells runs apart. A job's number only says which items it covers once it's known how the source
// was cut, and that depends on its size and on how many pieces the policy asked for.
pub data RunId { name: Text, source_size: Int, pieces_wanted: Int }

// Names one job of one run.
pub data JobId { run: RunId, number: Int }

pub type Refusal =
  | unknown    // This run hasn't released such a job.
  | duplicate  // The job's result was already accepted.

Refusal is Shown {
  fn text(self) -> Text {
    match self {
      :unknown => "the result isn't for a job that this run has released"
      :duplicate => "the job's result was already accepted"
    }
  }
}

// The answer was asked for too early. `jobs_left` includes jobs that haven't been released yet.
pub data Unfinished { jobs_left: Size }

Unfinished is Shown {
  fn text(self) -> Text {
    "the run still needs {@jobs_left.with_noun("result", "results")}"
  }
}

// `job_count` includes jobs that haven't been released yet, so it never changes during a run.
pub data Progress { jobs_done: Size, job_count: Size }

// What has become of a job's result, as a checkpoint records it.
pub type Mark =
  | open   // The job has no result yet.
  | held   // A job or the rest of the answer needs the result.
  | spent  // Each job that needed the result is done.
  | taken  // The result was a part of the answer, and has been taken.
