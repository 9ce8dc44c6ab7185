// Laws about whole runs. This file is only here for its proofs, and users can't import it.
//
// Each law is a function that drives the real coordinator and runs the real jobs. It makes any list
// of moves, and then finishes the run in rounds, as README.md's threaded example does. That always
// comes to an end, with the answer, and without a refusal in the rounds.
//
// No run panics, with two exceptions that are for want of room. Splitting and planning recurse, and
// halve their work at each level, and taking or finishing adds up the sizes of the answer's parts.
// A histogram's law leaves panics out, since its own functions add with a guard.

// What the laws are stated in, and which types they're proved for.
part proofs/models
part proofs/instances

// The laws about checkpoints and limits.
part proofs/resuming
part proofs/any_checkpoint
part proofs/limits

// Why the laws below hold.
part proofs/associativity
part proofs/collections
part proofs/reductions
part proofs/reducers
part proofs/scans
part proofs/rounds

import ./board { Board, saved_alike }
import ./engine/plan { Plan, Step }
import ./splitjobs { Items, JobResult, Policy, Range, Splittable, Total, contents_of, split }
import ./splitjobs { BadCheckpoint, Checkpoint, Positive, max_values_taken, run_id }
import ./splitjobs { CollectJob, Collection, ReduceJob, ReduceWork, Reduction }
import ./splitjobs { Scan, ScanJob, ScanValue, ScanWork }

// What can happen next in a run whose results hold values of type V.
pub type Move<V> =
  | run(Size)  // Runs a job that was handed out at any time, even one that's done.
  | ask_again(limit: Positive?, first: Positive?)  // Calls `jobs`. A reduction takes neither.
  | stray(JobResult<V>)  // Offers any result at all, unless it has the id of a job that's due.
  | take_ready  // Takes the values that are ready, unless the run is a reduction.
  | resume  // Replaces the coordinator with one that's resumed from its checkpoint.

pub type ReduceMove = Move<Total<Int>>
pub type FoldMove = Move<Total<Tally>>
pub type HistogramMove = Move<Total<Histogram>>
pub type ScanMove = Move<ScanValue<Int>>
pub type CollectMove = Move<List<Int>>

// What a coordinator is made from.
pub data Setup<S> { name: Text, source: S, policy: Policy }

// A kind of coordinator, and the value of a result that it's offered.
pub type Kind = collection(List<Int>) | reduction(Total<Int>) | scan(ScanValue<Int>)

// A reduction's answer is that of one sequential pass.
fn reduce<S: Splittable of Int>(source: S, policy: Policy, moves: [ReduceMove]) -> Int? {
  claim succeeds
  claim if succeeds and is_associative() {
    as_total(result) == sequential_total(:empty, source.contents())
  }

  claim terminates
  claim never panics except ["deep recursion"]

  reduce_by(Combiner<S> {}, source, policy, moves)
}

// A fold's answer is that of adding each item in turn to `empty`. It's never none.
fn fold<S: Splittable of Int>(source: S, policy: Policy, moves: [FoldMove]) -> Tally? {
  claim succeeds
    and result is some(tally)
    and if meets_fold_conditions() { tally == sequential_fold(source.contents()) }
  claim terminates
  claim never panics except ["deep recursion"]

  reduce_by(Folder<S> {}, source, policy, moves)
}

// A histogram counts each item once, in its own bin. That holds however bins are chosen.
fn histogram<S: Splittable of Int>(
  source: S,
  policy: Policy,
  moves: [HistogramMove],
) -> Histogram? {
  claim succeeds and result is some(counts) and is_histogram_of(counts, source.contents())
  claim terminates

  reduce_by(Counter<S> {}, source, policy, moves)
}

// The run behind the three laws above. The reducer says how each job is run (proofs/reducers.stet).
fn reduce_by<R: Reducer>(
  reducer: R,
  source: R.Source,
  policy: Policy,
  moves: [Move<Total<R.Value>>],
) -> R.Value? {
  claim succeeds
    and reducer.is_right(
      if result is some(answer) { :of(answer) } else { :empty },
      source.contents(),
    )

  var run = Reduction<R.Source, R.Value>.new("run", source, policy)
  var released = run.jobs()
  spec initial = run
  for move in moves {
    invariant identical(run.pieces, initial.pieces)
      and identical(run.board.plan, initial.board.plan)
    invariant has_right_totals(reducer, run)
    invariant every job in released { is_right_reduce_job(reducer, initial, job) }

    due = match move {
      :run(pick) => {
        done = run_reduce_job(reducer, run, released.get(pick) else continue)
        run.accept(done) catch _ { continue }
      }
      :ask_again(_, _) => run.jobs()
      :stray(done) if run.jobs().any(job => job.id == done.id) => continue
      :stray(done) => run.accept(done) catch _ { continue }
      :take_ready => continue
      :resume => {
        run = resumed_reduction(run, "run", source, policy)
        continue
      }
    }

    prove has_right_totals(reducer, run)
    prove every job in due { is_right_reduce_job(reducer, initial, job) }
    released.append(due)
  }

  reduce_in_rounds(reducer, edit run)
  run.finish()
}

// What's taken from a scan, followed by what finishing gives, is its start and then the running
// totals of one sequential pass.
fn scan<S: Splittable of Int>(
  source: S,
  policy: Policy,
  start: Int?,
  moves: [ScanMove],
) -> List<Int> {
  claim succeeds
  claim if succeeds and is_associative() {
    result == listed(as_total(start)) + sequential_scan(as_total(start), source.contents())
  }

  claim terminates
  claim never panics except ["deep recursion", prelude.Slice.sum]

  before = as_total(start)
  var run = Scan<S, Int>.new("run", source, policy, start)
  var released = run.jobs(), taken = List<Int>()
  spec initial = run
  for move in moves {
    invariant run.values_taken == taken.size
    invariant if is_associative() { taken == taken_totals(before, run) }
    invariant if is_associative() {
      has_right_values(before, run)
        and every job in released { is_right_scan_job(before, initial, job) }
    }

    due = match move {
      :run(pick) => run.accept(run_scan_job(released.get(pick) else continue)) catch _ { continue }
      :ask_again(limit, first) => run.jobs(limit, first)
      :stray(done) if run.jobs().any(job => job.id == done.id) => continue
      :stray(done) => run.accept(done) catch _ { continue }
      :take_ready => {
        taken.append(take_totals(before, edit run))
        continue
      }
      :resume => {
        run = resumed_scan(run, "run", source, policy)
        continue
      }
    }

    prove if is_associative() { has_right_values(before, run) }

    // A job that's made from right results is right, and stays so after they've been dropped.
    prove every job in due {
      if is_associative() { is_right_scan_job(before, initial, job) }
    } by {
      due_scan_job_is_right(before, run, job)
    }

    released.append(due)
  }

  scan_in_rounds(before, edit run)
  taken + finish_scan(before, run)
}

// What's taken from a collection, followed by what finishing gives, is the values of one sequential
// pass.
fn collect<S: Splittable of Int>(source: S, policy: Policy, moves: [CollectMove]) -> List<Int> {
  claim succeeds and result == sequential_values(source.contents())
  claim terminates
  claim never panics except ["deep recursion", prelude.Slice.sum]

  var run = Collection<S, Int>.new("run", source, policy)
  var released = run.jobs(), taken = List<Int>()
  spec pieces = run.pieces
  for move in moves {
    invariant taken == taken_values(run) and run.values_taken == taken.size
    invariant identical(run.pieces, pieces) and has_right_lists(run)
    invariant every job in released {
      pieces.get(job.id.number) is some(piece) and identical(job.piece, piece)
    }

    match move {
      :run(pick) => run.accept(run_collect_job(released.get(pick) else continue)) catch _ {}
      :ask_again(limit, first) => released.append(run.jobs(limit, first))
      :stray(done) if run.jobs().any(job => job.id == done.id) => continue
      :stray(done) => run.accept(done) catch _ {}
      :take_ready => taken.append(take_values(edit run))
      :resume => run = resumed_collection(run, "run", source, policy)
    }
  }

  collect_the_rest(edit run)
  taken + finish_collection(run)
}

// Returns whether a new coordinator accepts a result for one of an earlier one's jobs. If it does,
// the run has the name that it had, and the source has as many items. And if it's the same source,
// it's been cut into the same pieces, whatever the two policies were.
fn accepts_late_result<S: Splittable of Int>(
  kind: Kind,
  before: Setup<S>,
  now: Setup<S>,
  step: Size,
) -> Bool {
  claim if result { before.name == now.name }
  claim if result { before.source.contents().size == now.source.contents().size }
  claim if result and identical(before.source, now.source) {
    identical(split(before.source, before.policy), split(now.source, now.policy))
  }

  {
    match kind {
      :collection(value) => {
        id = Collection<S, Int>.new(before.name, before.source, before.policy).board.id(step)
        var run = Collection<S, Int>.new(now.name, now.source, now.policy)
        run.accept(JobResult { id, value })
      }
      :reduction(value) => {
        id = Reduction<S, Int>.new(before.name, before.source, before.policy).board.id(step)
        var run = Reduction<S, Int>.new(now.name, now.source, now.policy)
        _ = run.accept(JobResult { id, value })
      }
      :scan(value) => {
        id = Scan<S, Int>.new(before.name, before.source, before.policy).board.id(step)
        var run = Scan<S, Int>.new(now.name, now.source, now.policy)
        _ = run.accept(JobResult { id, value })
      }
    }
  } catch _ {
    return false
  }

  true
}
