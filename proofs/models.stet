// What the laws compare a run with: the user's functions, and one sequential pass with them.
// Nothing here may call the package's code, or a slip there would change both sides of a law.

part of proved

// The user's functions. A proof knows nothing of a pure operation, except that it gives the same
// result for the same arguments, so the laws hold whatever these do.
pub port Functions {
  select(item: Int) pure -> Int?
  combine(left: Int, right: Int) pure -> Int
  bin(item: Int) pure -> u8
}

pub type Histogram = [Int; 256]

// A fold's total is a list here, since `fold` is for totals that are large beside one item.
pub type Tally = List<Int>

// The user's functions for a fold. `added` is what `add` leaves in a total.
pub port Folding {
  empty() pure -> Tally
  added(tally: Tally, item: Int) pure -> Tally
  combine(left: Tally, right: Tally) pure -> Tally
}

spec fn is_associative() -> Bool {
  every a: Int {
    every b: Int {
      every c: Int {
        Functions.combine(Functions.combine(a, b), c)
          == Functions.combine(a, Functions.combine(b, c))
      }
    }
  }
}

// What `fold` asks of its functions. Combining with `empty` changes nothing, and adding an item
// gives the same before a combination as after it.
spec fn meets_fold_conditions() -> Bool {
  every left: Tally {
    Folding.combine(left, Folding.empty()) == left and every right: Tally {
      every item: Int {
        Folding.combine(left, Folding.added(right, item))
          == Folding.added(Folding.combine(left, right), item)
      }
    }
  }
}

// The total after one sequential pass over the items, which carries on from `before`.
spec fn sequential_total(before: Total<Int>, items: [Int]) -> Total<Int> {
  item = items.last() else return before
  so_far = sequential_total(before, items[..items.size - 1])
  value = Functions.select(item) else return so_far
  :of(if so_far is :of(earlier) { Functions.combine(earlier, value) } else { value })
}

// The totals that the same pass has after each item that isn't filtered out.
spec fn sequential_scan(before: Total<Int>, items: [Int]) -> [Int] {
  claim sequential_total(before, items)
    == if result.last() is some(latest) { :of(latest) } else { before }

  item = items.last() else return []
  so_far = sequential_scan(before, items[..items.size - 1])
  if Functions.select(item) is not none and sequential_total(before, items) is :of(total) {
    so_far + [total]
  } else {
    so_far
  }
}

spec fn sequential_values(items: [Int]) -> [Int] {
  item = items.last() else return []
  so_far = sequential_values(items[..items.size - 1])
  if Functions.select(item) is some(value) { so_far + [value] } else { so_far }
}

spec fn sequential_fold(items: [Int]) -> Tally {
  item = items.last() else return Folding.empty()
  Folding.added(sequential_fold(items[..items.size - 1]), item)
}

spec fn is_histogram_of(counts: Histogram, items: [Int]) -> Bool {
  every bin in 0..256 {
    counts[bin] == items.count(item => Functions.bin(item) == bin)
  }
}

fn as_total(value: Int?) -> Total<Int> {
  if value is some(number) { :of(number) } else { :empty }
}

spec fn listed(total: Total<Int>) -> [Int] {
  if total is :of(value) { [value] } else { [] }
}
