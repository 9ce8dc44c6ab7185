// Laws about whole runs. This file is only here for its proofs, and users can't import it.
//
// Each law is a function that drives the real coordinator and runs the real jobs. `picks` chooses
// each next job from all that have ever been released, so it covers every order, and repeats too.
//
// No run panics, with two exceptions that are for want of room. Splitting and planning recurse, and
// halve their work at each level, and `finish` adds up the sizes of the answer's parts.

part proofs/steps

import ./engine/plan { Step }
import ./splitjobs { Items, JobResult, Policy, Range, Splittable, Total, contents_of }
import ./splitjobs { CollectJob, Collection, ReduceJob, ReduceWork, Reduction }
import ./splitjobs { Scan, ScanJob, ScanValue, ScanWork }

// The user's functions. A proof knows nothing of a pure operation, except that it gives the same
// result for the same arguments, so the laws hold whatever these do.
pub port Functions {
  select(item: Int) pure -> Int?
  combine(left: Int, right: Int) pure -> Int
}

spec fn is_associative() -> Bool {
  every a: Int {
    every b: Int {
      every c: Int {
        Functions.combine(Functions.combine(a, b), c)
          == Functions.combine(a, Functions.combine(b, c))
      }
    }
  }
}

// The total after one sequential pass over the items, which carries on from `before`.
spec fn sequential_total(before: Total<Int>, items: [Int]) -> Total<Int> {
  item = items.last() else return before
  so_far = sequential_total(before, items[..items.size - 1])
  value = Functions.select(item) else return so_far
  :of(if so_far is :of(earlier) { Functions.combine(earlier, value) } else { value })
}

// The totals that the same pass has after each item that isn't filtered out.
spec fn sequential_scan(before: Total<Int>, items: [Int]) -> [Int] {
  claim sequential_total(before, items)
    == if result.last() is some(latest) { :of(latest) } else { before }

  item = items.last() else return []
  so_far = sequential_scan(before, items[..items.size - 1])
  if Functions.select(item) is not none and sequential_total(before, items) is :of(total) {
    so_far + [total]
  } else {
    so_far
  }
}

spec fn sequential_values(items: [Int]) -> [Int] {
  item = items.last() else return []
  so_far = sequential_values(items[..items.size - 1])
  if Functions.select(item) is some(value) { so_far + [value] } else { so_far }
}

spec fn as_total(value: Int?) -> Total<Int> {
  if value is some(number) { :of(number) } else { :empty }
}

spec fn listed(total: Total<Int>) -> [Int] {
  if total is :of(value) { [value] } else { [] }
}

// A reduction's answer is that of one sequential pass.
fn reduce<S: Splittable of Int>(source: S, policy: Policy, picks: [Size]) -> Int? {
  claim if succeeds and is_associative() {
    as_total(result) == sequential_total(:empty, source.contents())
  }

  claim never panics except ["deep recursion"]

  var run = Reduction<S, Int>.new("run", source, policy)
  var released = run.jobs()
  spec first = run
  for pick in picks {
    invariant if is_associative() {
      has_right_totals(run) and every job in released { is_right_reduce_job(first, job) }
    }

    done = run_reduce_job(released.get(pick) else continue)
    unblocked = run.accept(done) catch _ { continue }
    prove every job in unblocked {
      if is_associative() { is_right_reduce_job(first, job) }
    } by {
      due_reduce_job_is_right(run, job)
    }

    released.append(unblocked)
  }

  run.finish()
}

// A scan's answer is its start, and then the running totals of one sequential pass.
fn scan<S: Splittable of Int>(source: S, policy: Policy, start: Int?, picks: [Size]) -> List<Int> {
  claim if succeeds and is_associative() {
    result == listed(as_total(start)) + sequential_scan(as_total(start), source.contents())
  }

  claim never panics except ["deep recursion", prelude.Slice.sum]

  var run = Scan<S, Int>.new("run", source, policy, start)
  var released = run.jobs()
  spec first = run
  prove every job in released {
    if is_associative() { is_right_scan_job(first, job) }
  } by {
    due_scan_job_is_right(run, job)
  }

  for pick in picks {
    invariant if is_associative() {
      has_right_values(run) and every job in released { is_right_scan_job(first, job) }
    }

    done = run_scan_job(released.get(pick) else continue)
    unblocked = run.accept(done) catch _ { continue }
    prove if is_associative() { has_right_values(run) }

    released.append(unblocked)
  }

  finish_scan(run)
}

// A collection's answer is the values of one sequential pass.
fn collect<S: Splittable of Int>(source: S, policy: Policy, picks: [Size]) -> List<Int> {
  claim if succeeds { result == sequential_values(source.contents()) }
  claim never panics except ["deep recursion", prelude.Slice.sum]

  var run = Collection<S, Int>.new("run", source, policy)
  released = run.jobs()
  spec pieces = run.pieces
  for pick in picks {
    invariant identical(run.pieces, pieces) and has_right_lists(run)

    run.accept(run_collect_job(released.get(pick) else continue)) catch _ { continue }
  }

  finish_collection(run)
}

// A generic law is only proved for the types that it's called with.

pub fn reduce_range(source: Range, policy: Policy, picks: [Size]) -> Int? {
  reduce(source, policy, picks)
}

pub fn reduce_list(source: Items<Int>, policy: Policy, picks: [Size]) -> Int? {
  reduce(source, policy, picks)
}

pub fn scan_range(source: Range, policy: Policy, start: Int?, picks: [Size]) -> List<Int> {
  scan(source, policy, start, picks)
}

pub fn scan_list(source: Items<Int>, policy: Policy, start: Int?, picks: [Size]) -> List<Int> {
  scan(source, policy, start, picks)
}

pub fn collect_range(source: Range, policy: Policy, picks: [Size]) -> List<Int> {
  collect(source, policy, picks)
}

pub fn collect_list(source: Items<Int>, policy: Policy, picks: [Size]) -> List<Int> {
  collect(source, policy, picks)
}
