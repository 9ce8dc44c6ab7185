// Any checkpoint at all is either refused, or gives a coordinator that never panics and can be run
// to its end. Each law offers that coordinator any results, and takes what's ready after each one.
// Then it finishes the run in rounds. It returns the refusal, if there was one.

part of proved

fn collect_from<S: Splittable of Int>(
  setup: Setup<S>,
  saved: Checkpoint<Int>,
  offers: [JobResult<Kind>],
) -> BadCheckpoint? {
  claim succeeds
    and (result == :other_run) == (saved.run != run_id(setup.name, setup.source, setup.policy))
  claim terminates
  claim never panics except ["deep recursion", prelude.Slice.sum]

  var run = Collection.resume(setup.name, setup.source, setup.policy, saved) catch e { return e }
  var taken = run.take_ready()
  for offer in offers {
    // The count began within its limit, so it can't overflow.
    invariant run.values_taken <= max_values_taken + taken.size

    :collection(value) = offer.value else continue
    run.accept(JobResult { id: offer.id, value }) catch _ { continue }
    taken.append(run.take_ready())
  }

  collect_the_rest(edit run)
  _ = run.finish()
  none
}

fn reduce_from<S: Splittable of Int>(
  setup: Setup<S>,
  saved: Checkpoint<Int>,
  offers: [JobResult<Kind>],
) -> BadCheckpoint? {
  claim succeeds
    and (result == :other_run) == (saved.run != run_id(setup.name, setup.source, setup.policy))
  claim terminates
  claim never panics except ["deep recursion"]

  var run = Reduction.resume(setup.name, setup.source, setup.policy, saved) catch e { return e }
  for offer in offers {
    :reduction(value) = offer.value else continue
    _ = run.accept(JobResult { id: offer.id, value }) catch _ { continue }
  }

  reduce_in_rounds(Combiner<S> {}, edit run)
  _ = run.finish()
  none
}

fn scan_from<S: Splittable of Int>(
  setup: Setup<S>,
  saved: Checkpoint<Int>,
  offers: [JobResult<Kind>],
) -> BadCheckpoint? {
  claim succeeds
    and (result == :other_run) == (saved.run != run_id(setup.name, setup.source, setup.policy))
  claim terminates
  claim never panics except ["deep recursion", prelude.Slice.sum]

  var run = Scan.resume(setup.name, setup.source, setup.policy, saved) catch e { return e }
  var taken = run.take_ready()
  for offer in offers {
    // The count began within its limit, so it can't overflow.
    invariant run.values_taken <= max_values_taken + taken.size

    :scan(value) = offer.value else continue
    _ = run.accept(JobResult { id: offer.id, value }) catch _ { continue }
    taken.append(run.take_ready())
  }

  scan_in_rounds(:empty, edit run)  // The start only matters to a claim about the answer.
  _ = run.finish()
  none
}
