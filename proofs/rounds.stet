// Finishes a run from any point, by running all of the jobs that are due until there are none.
// Nothing here catches a refusal, so each `claim succeeds` says that a due job's result is
// accepted, even after the others of its round.

part of proved

fn reduce_in_rounds<R: Reducer>(reducer: R, edit run: Reduction<R.Source, R.Value>) {
  spec is_right = has_right_totals(reducer, old run)

  claim succeeds and run.board.is_complete() and identical(run.pieces, old run.pieces)
  claim if is_right { has_right_totals(reducer, run) }
  claim terminates

  while not run.is_finished() {
    decreases run.board.open_count

    jobs = run.jobs()
    spec before = run
    prove every job in jobs {
      if is_right { is_right_reduce_job(reducer, before, job) }
    }

    for at, job in jobs {
      invariant run.board.open_count == before.board.open_count - at
      invariant every later in at..jobs.size { run.board.is_due(jobs[later].id.number) }
      invariant if is_right { has_right_totals(reducer, run) }

      done = run_reduce_job(reducer, run, job)
      _ = run.accept(done)
    }
  }
}

fn scan_in_rounds<S: Splittable of Int>(start: Total<Int>, edit run: Scan<S, Int>) {
  spec is_right = is_associative() and has_right_values(start, old run)

  claim succeeds and run.board.is_complete()
  claim identical(run.pieces, old run.pieces)
    and taken_totals(start, run) == taken_totals(start, old run)
  claim if is_right { has_right_values(start, run) }
  claim terminates

  while not run.is_finished() {
    decreases run.board.open_count

    jobs = run.jobs()
    spec before = run
    prove every job in jobs {
      if is_right { is_right_scan_job(start, before, job) }
    } by {
      due_scan_job_is_right(start, run, job)
    }

    for at, job in jobs {
      invariant run.board.open_count == before.board.open_count - at
      invariant every later in at..jobs.size { run.board.is_due(jobs[later].id.number) }
      invariant if is_right { has_right_values(start, run) }

      _ = run.accept(run_scan_job(job))
    }
  }
}

// A collection's jobs are all due at once, so it takes one round.
fn collect_the_rest<S: Splittable of Int>(edit run: Collection<S, Int>) {
  claim succeeds and run.board.is_complete() and identical(run.pieces, old run.pieces)
  claim run.board.parts_taken == old run.board.parts_taken
  claim if has_right_lists(old run) { has_right_lists(run) }

  jobs = run.jobs()
  for at, job in jobs {
    invariant every later in at..jobs.size { run.board.is_due(jobs[later].id.number) }
    invariant every step in 0..run.pieces.size {
      run.board.has_result(step) or jobs[at..].any(left => left.id.number == step)
    }

    run.accept(run_collect_job(job))
  }
}
