// A checkpoint resumes just if a run could have given it. These tests find every state of a small
// run by running it in every way, and then offer it every combination of marks, start and count.
// All values are 0, and each piece has one, so that a job's result is known from its number.
import splitjobs {
  BadCheckpoint, Checkpoint, Collection, Mark, Range, Reduction, Scan, ScanStart, ScanValue, range,
}
import ./helpers { add }

fn zero(_item: Int) -> Int? { 0 }

// Returns the checkpoint of each state that some moves lead to.
fn reachable<Run: Owned>(
  take initial: Run,
  save: fn(Run) -> Checkpoint<Int>,
  moves: fn(Run) -> List<Run>,
) -> List<Checkpoint<Int>> {
  var found = List<Checkpoint<Int>>(), pending: List<Run> = [initial]
  while pending.pop() is some(run) {
    if found.has(save(run)) { continue }
    found.push(save(run))
    pending.append(moves(run))
  }

  found
}

fn after<Run: Owned>(take run: Run, move: fn(edit Run) fails splitjobs.Refusal) -> Run {
  expect move(edit run) succeeds
  run
}

fn all_marks(job_count: Size) -> List<List<Mark>> {
  if job_count == 0 { return [[]] }
  all_marks(job_count - 1).flat_map(marks => Mark.all.map(last => marks + [last]))
}

// Offers a checkpoint with each count of taken values. A worker can give a piece any number of
// values, so once one has been taken, the count only has to cover the start.
fn expect_verdicts(
  states: [Checkpoint<Int>],
  take offered: Checkpoint<Int>,
  resume: fn(Checkpoint<Int>) -> Checkpoint<Int> fails BadCheckpoint,
) {
  pieces_taken = offered.marks.count(mark => mark == :taken)
  real = states.first_where(state => state.marks == offered.marks and state.held == offered.held)
  for count in [-1, 0, 1, 2, Int.max_value()] {
    offered.values_taken = count
    is_possible = real is some(state)
      and if pieces_taken == 0 {
        count == state.values_taken
      } else {
        state.values_taken - pieces_taken <= count < Int.max_value()
      }

    if is_possible {
      expect resume(offered) == offered
    } else {
      expect resume(offered) fails :damaged
    }
  }
}

test "a collection resumes from just the states that it can reach" {
  source = range(0, each(1..=4))
  initial = Collection<Range, Int>.new("run", source, :piece_size(1))
  states = reachable(
    initial,
    run => run.checkpoint(),
    run => {
      run.jobs().map(job => after(run, (edit next) => next.accept(job.run(zero))))
        + [after(run, (edit next) => { _ = next.take_ready() })]
    },
  )

  for marks in all_marks(initial.progress().job_count) {
    for held_count in 0..=marks.size + 1 {
      offered = Checkpoint { ..states[0], marks, held: :collection(List.filled(held_count, [0])) }
      expect_verdicts(states, offered, saved => {
        Collection.resume("run", source, :piece_size(1), saved).checkpoint()
      })
    }
  }
}

test "a reduction resumes from just the states that it can reach" {
  source = range(0, each(1..=4))
  initial = Reduction<Range, Int>.new("run", source, :piece_size(1))
  states = reachable(
    initial,
    run => run.checkpoint(),
    run => {
      run.jobs().map(job => after(run, (edit next) => { _ = next.accept(job.run(zero, add)) }))
    },
  )

  for marks in all_marks(initial.progress().job_count) {
    held_count = marks.count(mark => mark == :held)
    offered = Checkpoint { ..states[0], marks, held: :reduction(List.filled(held_count, :of(0))) }
    expect_verdicts(states, offered, saved => {
      Reduction.resume("run", source, :piece_size(1), saved).checkpoint()
    })
  }
}

fn scan_states(source: Range, start: Int?) -> List<Checkpoint<Int>> {
  initial = Scan<Range, Int>.new("run", source, :piece_size(1), start)
  reachable(
    initial,
    run => run.checkpoint(),
    run => {
      run.jobs().map(job => after(run, (edit next) => { _ = next.accept(job.run(zero, add)) }))
        + [after(run, (edit next) => { _ = next.take_ready() })]
    },
  )
}

test "a scan resumes from just the states that it can reach" {
  source = range(0, each(1..=3))
  start: ScanStart<Int> = each(:absent, :ready(0), :taken(0), :spent)
  states = scan_states(source, none) + scan_states(source, 0)
  for marks in all_marks(states[0].marks.size) {
    var results = List<ScanValue<Int>>()
    for job, mark in marks {
      if mark != :held { continue }
      results.push(if job < marks.size - source.size() { :total(:of(0)) } else { :running([0]) })
    }

    offered = Checkpoint { ..states[0], marks, held: :scan(start, results) }
    expect_verdicts(states, offered, saved => {
      Scan.resume("run", source, :piece_size(1), saved).checkpoint()
    })
  }
}

test "a scan's checkpoint is damaged if any of its results is of the wrong kind" {
  for state in scan_states(range(0, 4), 0) {
    :scan(start, results) = state.held else panic("it's a scan's checkpoint")
    for at, right in results {
      var altered = copy results
      altered[at] = if right is :total(_) { :running([0]) } else { :total(:of(0)) }
      saved = Checkpoint { ..state, held: :scan(start, altered) }
      expect Scan.resume("run", range(0, 4), :piece_size(1), saved) fails :damaged
    }
  }
}

test "the largest count of taken values that resumes has room to grow" {
  source = range(0, 2)
  empty = Collection<Range, Int>.new("run", source, :pieces(2)).checkpoint()
  var saved = Checkpoint { ..empty, marks: [:taken, :held], held: :collection([[0]]) }
  saved.values_taken = 1 << 62
  var run = Collection.resume("run", source, :pieces(2), saved)
  expect run.take_ready() == [0] and run.values_taken == (1 << 62) + 1

  saved.values_taken += 1
  expect Collection.resume("run", source, :pieces(2), saved) fails :damaged
}
