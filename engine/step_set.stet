// A set of a plan's steps, in which the next one can be found without looking at those in between.
// Adding, removing or finding a step takes time in the logarithm of the plan's size.

// The first level has a flag for each step. Each of the others has one for each pair in the level
// below, which is set if either of the two is. The last has at most one flag.
pub type StepSet { levels: List<List<Bool>> }
  claim @levels.size >= 1 and @levels[@levels.size - 1].size <= 1
  claim every height in 1..@levels.size { sums_up(@levels[height], @levels[height - 1]) }

// Makes the set of the steps whose flags are set.
pub fn StepSet.of(take flags: List<Bool>) -> StepSet {
  claim result.flags() == old flags
  claim never panics

  var levels: List<List<Bool>> = [flags]
  while levels[levels.size - 1].size > 1 {
    decreases levels[levels.size - 1].size

    below = levels[levels.size - 1]
    above = List.filled_by((below.size + 1) / 2, pair => has_either(below, pair))
    levels.push(above)
  }

  StepSet { levels }
}

// Removes one step, and adds some others.
pub fn StepSet.replace(edit self, removed: Size, added: [Size]) {
  require removed < @levels[0].size and added.all(step => step < @levels[0].size)
  claim @flags().size == (old self).flags().size and every step: Size {
    @has(step) == (added.has(step) or (step != removed and (old self).has(step)))
  }

  claim never panics

  @set(removed, false)
  for next in added { @set(next, true) }
}

fn StepSet.set(edit self, step: Size, flag: Bool) {
  claim @flags().size == (old self).flags().size and every other, now in @flags() {
    now == if other == step { flag } else { (old self).flags()[other] }
  }

  @levels[0][step] = flag
  var at = step
  for height in 1..@levels.size {
    at /= 2
    summary = has_either(@levels[height - 1], at)
    if @levels[height][at] == summary { break }
    @levels[height][at] = summary
  }
}

// Returns the lowest step in the set that's at least `start`.
pub fn StepSet.first_from(self, start: Size) -> Size? {
  claim if result is some(step) { step >= start and @has(step) }
  claim @has_none(start, result else @flags().size)
  claim never panics

  var at = start
  for height, level in @levels {
    // The search has passed over the steps from `start` up to this flag's, and none is in the set.
    invariant start <= span_start(height, at) and @has_none(start, span_start(height, at))

    if is_set(level, at) { return @first_under(height, at) }
    proof none_under(self, height, at)
    proof spans_rise(height, at)
    if is_set(level, at + 1) { return @first_under(height, at + 1) }
    proof none_under(self, height, at + 1)
    at = at / 2 + 1
  }

  proof past_the_end(self, @levels.size - 1, 2 * at)
  none
}

// Returns the lowest of the steps that a flag stands for.
fn StepSet.first_under(self, top: Size, flag: Size) -> Size {
  // This spells out `is_set`. If the requirement called ordinary code, a user's release with
  // `must not panic` couldn't use the board's claims, and would fail.
  proved require top < @levels.size and flag < @levels[top].size and @levels[top][flag]
  claim result >= span_start(top, flag) and @has(result)
  claim @has_none(span_start(top, flag), result)
  claim never panics

  var at = flag
  for height in reverse 0..top {
    invariant at < @levels[height].size and @levels[height][at]
    invariant span_start(height, at) >= span_start(top, flag)
    invariant @has_none(span_start(top, flag), span_start(height, at))

    proof none_under(self, height, 2 * at)
    proof spans_rise(height, 2 * at)
    at = if is_set(@levels[height], 2 * at) { 2 * at } else { 2 * at + 1 }
  }

  at
}

fn is_set(level: [Bool], at: Int) -> Bool { 0 <= at < level.size and level[at] }

fn has_either(level: [Bool], pair: Size) -> Bool {
  is_set(level, 2 * pair) or is_set(level, 2 * pair + 1)
}

// The claims above are written in these terms.

// Whether each step is in the set.
pub spec fn StepSet.flags(self) -> [Bool] { @levels[0] }

pub spec fn StepSet.has(self, step: Int) -> Bool { 0 <= step < @flags().size and @flags()[step] }

pub spec fn StepSet.has_none(self, start: Int, end: Int) -> Bool {
  every step in start..end { not @has(step) }
}

spec fn sums_up(level: [Bool], below: [Bool]) -> Bool {
  below.size > 1
    and level.size == (below.size + 1) / 2
    and every pair, flag in level { flag == (below[2 * pair] or below.get(2 * pair + 1) == true) }
}

// The first of the steps that a flag stands for. They end where the next flag's begin.
spec fn span_start(height: Int, at: Int) -> Int {
  if height <= 0 { at } else { span_start(height - 1, 2 * at) }
}

proof fn spans_rise(height: Int, at: Int) {
  claim span_start(height, at) < span_start(height, at + 1)

  if height > 0 {
    spans_rise(height - 1, 2 * at)
    spans_rise(height - 1, 2 * at + 1)
  }
}

proof fn none_under(set: StepSet, height: Int, at: Int) {
  require 0 <= height < set.levels.size and at >= 0
  claim if at >= set.levels[height].size or not set.levels[height][at] {
    set.has_none(span_start(height, at), span_start(height, at + 1))
  }

  if height > 0 {
    none_under(set, height - 1, 2 * at)
    none_under(set, height - 1, 2 * at + 1)
  }
}

proof fn past_the_end(set: StepSet, height: Int, at: Int) {
  require 0 <= height < set.levels.size and at >= set.levels[height].size
  claim span_start(height, at) >= set.flags().size

  if height > 0 { past_the_end(set, height - 1, 2 * at) }
}

// The levels depend on nothing but the flags.
pub proof fn same_steps_alike(a: StepSet, b: StepSet) {
  require a.flags() == b.flags()
  claim identical(a, b)
}
