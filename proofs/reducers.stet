// The ways to run a reduction's jobs. One proof of a whole run serves them all.

part of proved

// The pieces that a combination's two totals stand for.
spec data Sides<S> { front: List<S>, back: List<S> }

trait Reducer: Owned + Copy {
  type Source: Splittable of Int
  type Value: Owned + Copy

  // Whether this is the right total for these items.
  spec is_right(self, total: Total<Self.Value>, items: [Int]) -> Bool

  run(
    self,
    job: ReduceJob<Self.Source, Self.Value>,
    sides: ProofOnly<Sides<Self.Source>>,
  ) -> JobResult<Total<Self.Value>>
    claim if job.work is :combine(left, right)
        and @is_right(left, contents_of(sides.front))
        and @is_right(right, contents_of(sides.back)) {
          @is_right(result.value, contents_of(sides.front) + contents_of(sides.back))
        }
}

// These claims aren't on the trait, where they'd have to hold for any source at all.
fn run_by<R: Reducer>(
  reducer: R,
  job: ReduceJob<R.Source, R.Value>,
  sides: ProofOnly<Sides<R.Source>>,
) -> JobResult<Total<R.Value>> {
  claim result.id == job.id
  claim if job.work is :total(piece) { reducer.is_right(result.value, piece.contents()) }
  claim if job.work is :combine(left, right)
      and reducer.is_right(left, contents_of(sides.front))
      and reducer.is_right(right, contents_of(sides.back)) {
    reducer.is_right(result.value, contents_of(sides.front) + contents_of(sides.back))
  }

  reducer.run(job, sides)
}

// Runs jobs by `run`.
type Combiner<S> {}

Combiner<S: Splittable of Int> is Reducer {
  Source = S
  Value = Int

  spec fn is_right(self, total: Total<Int>, items: [Int]) -> Bool {
    if is_associative() { total == sequential_total(:empty, items) }
  }

  fn run(self, job: ReduceJob<S, Int>, sides: ProofOnly<Sides<S>>) -> JobResult<Total<Int>> {
    proof if is_associative() {
      passes_join(:empty, contents_of(sides.front), contents_of(sides.back))
    }

    job.run(Functions.select, Functions.combine)
  }
}

// Runs jobs by `fold`.
type Folder<S> {}

Folder<S: Splittable of Int> is Reducer {
  Source = S
  Value = Tally

  spec fn is_right(self, total: Total<Tally>, items: [Int]) -> Bool {
    total is :of(tally) and if meets_fold_conditions() { tally == sequential_fold(items) }
  }

  fn run(self, job: ReduceJob<S, Tally>, sides: ProofOnly<Sides<S>>) -> JobResult<Total<Tally>> {
    proof if meets_fold_conditions() {
      folds_join(contents_of(sides.front), contents_of(sides.back))
    }

    job.fold(
      Folding.empty(),
      (edit tally, item) => tally = Folding.added(tally, item),
      (left, right) => Folding.combine(left, right),
    )
  }
}

proof fn folds_join(front: [Int], back: [Int]) {
  require meets_fold_conditions()
  claim Folding.combine(sequential_fold(front), sequential_fold(back))
    == sequential_fold(front + back)

  if back.size > 0 { folds_join(front, back[..back.size - 1]) }
}

// Builds a histogram by `fold`, with real functions that count in place, as the demo's do.
type Counter<S> {}

Counter<S: Splittable of Int> is Reducer {
  Source = S
  Value = Histogram

  spec fn is_right(self, total: Total<Histogram>, items: [Int]) -> Bool {
    total is :of(counts) and is_histogram_of(counts, items)
  }

  fn run(
    self,
    job: ReduceJob<S, Histogram>,
    _sides: ProofOnly<Sides<S>>,
  ) -> JobResult<Total<Histogram>> {
    job.fold([0; 256], (edit counts, item) => counts[Functions.bin(item)] += 1, add_histograms)
  }
}

fn add_histograms(take left: Histogram, right: Histogram) -> Histogram {
  claim every bin in 0..256 { result[bin] == (old left)[bin] + right[bin] }

  for bin in 0..256 { left[bin] += right[bin] }
  left
}
