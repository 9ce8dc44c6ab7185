// Laws about whole runs. This file is only here for its proofs, and users can't import it.
//
// Each law is a function that drives the real coordinator and runs the real jobs. `picks` chooses
// each next job from all that have ever been released, so it covers every order, and repeats too.

part proofs/steps

import ./engine/plan { Step }
import ./splitjobs { Items, JobResult, Policy, Range, Splittable, Total, contents_of }
import ./splitjobs { ReduceJob, ReduceWork, Reduction }

// The user's functions. A proof knows nothing of a pure operation, except that it gives the same
// result for the same arguments, so the laws hold whatever these do.
pub port Functions {
  select(item: Int) pure -> Int?
  combine(left: Int, right: Int) pure -> Int
}

spec fn is_associative() -> Bool {
  every a: Int {
    every b: Int {
      every c: Int {
        Functions.combine(Functions.combine(a, b), c)
          == Functions.combine(a, Functions.combine(b, c))
      }
    }
  }
}

// The total after one sequential pass over the items, which carries on from `before`.
spec fn sequential_total(before: Total<Int>, items: [Int]) -> Total<Int> {
  item = items.last() else return before
  so_far = sequential_total(before, items[..items.size - 1])
  value = Functions.select(item) else return so_far
  :of(if so_far is :of(earlier) { Functions.combine(earlier, value) } else { value })
}

spec fn as_total(value: Int?) -> Total<Int> {
  if value is some(number) { :of(number) } else { :empty }
}

// A reduction's answer is that of one sequential pass.
fn reduce<S: Splittable of Int>(source: S, policy: Policy, picks: [Size]) -> Int? {
  claim if succeeds and is_associative() {
    as_total(result) == sequential_total(:empty, source.contents())
  }

  var run = Reduction<S, Int>.new("run", source, policy)
  var released = run.jobs()
  spec first = run
  for pick in picks {
    invariant identical(run.pieces, first.pieces) and identical(run.board.plan, first.board.plan)
    invariant if is_associative() {
      has_right_totals(run) and every job in released { is_right_reduce_job(first, job) }
    }

    done = run_reduce_job(released.get(pick) else continue)
    unblocked = run.accept(done) catch _ { continue }
    prove if is_associative() { has_right_totals(run) }
    prove every job in unblocked {
      if is_associative() { is_right_reduce_job(first, job) }
    } by {
      due_reduce_job_is_right(run, job)
    }

    released.append(unblocked)
  }

  run.finish()
}

// A generic law is only proved for the types that it's called with.

pub fn reduce_range(source: Range, policy: Policy, picks: [Size]) -> Int? {
  reduce(source, policy, picks)
}

pub fn reduce_list(source: Items<Int>, policy: Policy, picks: [Size]) -> Int? {
  reduce(source, policy, picks)
}
