// Laws about whole runs. This file is only here for its proofs, and users can't import it.
//
// Each law is a function that drives the real coordinator and runs the real jobs. It makes any list
// of moves, and then finishes the run in rounds, as README.md's threaded example does. That always
// comes to an end, with the answer, and without a refusal in the rounds.
//
// No run panics, with two exceptions that are for want of room. Splitting and planning recurse, and
// halve their work at each level, and `finish` adds up the sizes of the answer's parts.

part proofs/steps, proofs/rounds

import ./engine/plan { Step }
import ./splitjobs { Items, JobResult, Policy, Range, Splittable, Total, contents_of }
import ./splitjobs { CollectJob, Collection, ReduceJob, ReduceWork, Reduction }
import ./splitjobs { Scan, ScanJob, ScanValue, ScanWork }

// The user's functions. A proof knows nothing of a pure operation, except that it gives the same
// result for the same arguments, so the laws hold whatever these do.
pub port Functions {
  select(item: Int) pure -> Int?
  combine(left: Int, right: Int) pure -> Int
}

// What can happen next in a run whose results hold values of type V.
pub type Move<V> =
  | run(Size)            // Runs a job that was handed out at any time, even one that's done.
  | ask_again            // Calls `jobs()`, as a caller does in each round, or when jobs were lost.
  | stray(JobResult<V>)  // Offers any result at all, unless it has the id of a job that's due.

pub type ReduceMove = Move<Total<Int>>
pub type ScanMove = Move<ScanValue<Int>>
pub type CollectMove = Move<List<Int>>

spec fn is_associative() -> Bool {
  every a: Int {
    every b: Int {
      every c: Int {
        Functions.combine(Functions.combine(a, b), c)
          == Functions.combine(a, Functions.combine(b, c))
      }
    }
  }
}

// The total after one sequential pass over the items, which carries on from `before`.
spec fn sequential_total(before: Total<Int>, items: [Int]) -> Total<Int> {
  item = items.last() else return before
  so_far = sequential_total(before, items[..items.size - 1])
  value = Functions.select(item) else return so_far
  :of(if so_far is :of(earlier) { Functions.combine(earlier, value) } else { value })
}

// The totals that the same pass has after each item that isn't filtered out.
spec fn sequential_scan(before: Total<Int>, items: [Int]) -> [Int] {
  claim sequential_total(before, items)
    == if result.last() is some(latest) { :of(latest) } else { before }

  item = items.last() else return []
  so_far = sequential_scan(before, items[..items.size - 1])
  if Functions.select(item) is not none and sequential_total(before, items) is :of(total) {
    so_far + [total]
  } else {
    so_far
  }
}

spec fn sequential_values(items: [Int]) -> [Int] {
  item = items.last() else return []
  so_far = sequential_values(items[..items.size - 1])
  if Functions.select(item) is some(value) { so_far + [value] } else { so_far }
}

spec fn as_total(value: Int?) -> Total<Int> {
  if value is some(number) { :of(number) } else { :empty }
}

spec fn listed(total: Total<Int>) -> [Int] {
  if total is :of(value) { [value] } else { [] }
}

// A reduction's answer is that of one sequential pass.
fn reduce<S: Splittable of Int>(source: S, policy: Policy, moves: [ReduceMove]) -> Int? {
  claim succeeds
  claim if succeeds and is_associative() {
    as_total(result) == sequential_total(:empty, source.contents())
  }

  claim terminates
  claim never panics except ["deep recursion"]

  var run = Reduction<S, Int>.new("run", source, policy)
  var released = run.jobs()
  spec first = run
  for move in moves {
    invariant if is_associative() {
      has_right_totals(run) and every job in released { is_right_reduce_job(first, job) }
    }

    due = match move {
      :run(pick) => run.accept(run_reduce_job(released.get(pick) else continue)) catch _ {
        continue
      }
      :ask_again => run.jobs()
      :stray(done) if run.jobs().any(job => job.id == done.id) => continue
      :stray(done) => run.accept(done) catch _ { continue }
    }

    prove every job in due {
      if is_associative() { is_right_reduce_job(first, job) }
    } by {
      due_reduce_job_is_right(run, job)
    }

    released.append(due)
  }

  reduce_in_rounds(edit run)
  run.finish()
}

// A scan's answer is its start, and then the running totals of one sequential pass.
fn scan<S: Splittable of Int>(
  source: S,
  policy: Policy,
  start: Int?,
  moves: [ScanMove],
) -> List<Int> {
  claim succeeds
  claim if succeeds and is_associative() {
    result == listed(as_total(start)) + sequential_scan(as_total(start), source.contents())
  }

  claim terminates
  claim never panics except ["deep recursion", prelude.Slice.sum]

  var run = Scan<S, Int>.new("run", source, policy, start)
  var released = run.jobs()
  spec first = run
  prove every job in released {
    if is_associative() { is_right_scan_job(first, job) }
  } by {
    due_scan_job_is_right(run, job)
  }

  for move in moves {
    invariant if is_associative() {
      has_right_values(run) and every job in released { is_right_scan_job(first, job) }
    }

    due = match move {
      :run(pick) => run.accept(run_scan_job(released.get(pick) else continue)) catch _ { continue }
      :ask_again => run.jobs()
      :stray(done) if run.jobs().any(job => job.id == done.id) => continue
      :stray(done) => run.accept(done) catch _ { continue }
    }

    prove if is_associative() { has_right_values(run) }
    prove every job in due {
      if is_associative() { is_right_scan_job(first, job) }
    } by {
      due_scan_job_is_right(run, job)
    }

    released.append(due)
  }

  scan_in_rounds(edit run)
  finish_scan(run)
}

// A collection's answer is the values of one sequential pass.
fn collect<S: Splittable of Int>(source: S, policy: Policy, moves: [CollectMove]) -> List<Int> {
  claim succeeds and result == sequential_values(source.contents())
  claim terminates
  claim never panics except ["deep recursion", prelude.Slice.sum]

  var run = Collection<S, Int>.new("run", source, policy)
  var released = run.jobs()
  spec pieces = run.pieces
  for move in moves {
    invariant identical(run.pieces, pieces) and has_right_lists(run)
    invariant every job in released {
      pieces.get(job.id.number) is some(piece) and identical(job.piece, piece)
    }

    match move {
      :run(pick) => run.accept(run_collect_job(released.get(pick) else continue)) catch _ {}
      :ask_again => released.append(run.jobs())
      :stray(done) if run.jobs().any(job => job.id == done.id) => continue
      :stray(done) => run.accept(done) catch _ {}
    }
  }

  collect_the_rest(edit run)
  finish_collection(run)
}

// A generic law is only proved for the types that it's called with.

pub fn reduce_range(source: Range, policy: Policy, moves: [ReduceMove]) -> Int? {
  reduce(source, policy, moves)
}

pub fn reduce_list(source: Items<Int>, policy: Policy, moves: [ReduceMove]) -> Int? {
  reduce(source, policy, moves)
}

pub fn scan_range(source: Range, policy: Policy, start: Int?, moves: [ScanMove]) -> List<Int> {
  scan(source, policy, start, moves)
}

pub fn scan_list(source: Items<Int>, policy: Policy, start: Int?, moves: [ScanMove]) -> List<Int> {
  scan(source, policy, start, moves)
}

pub fn collect_range(source: Range, policy: Policy, moves: [CollectMove]) -> List<Int> {
  collect(source, policy, moves)
}

pub fn collect_list(source: Items<Int>, policy: Policy, moves: [CollectMove]) -> List<Int> {
  collect(source, policy, moves)
}
