// Which jobs a run has, and which results each of them needs. A plan only deals in the numbers of
// pieces and steps. It's fixed before any job runs, so the order in which jobs finish can't change
// how values are grouped, even for floats.

pub type Work =
  | total(piece: Size)                // Combines the values of one piece.
  | combine(left: Size, right: Size)  // Combines the totals of two earlier steps.
  | list(piece: Size, before: Size?)  // Lists a piece's values, or scans on from an earlier total.

// A step's result stands for the pieces from `start` up to `end`.
pub data Step { work: Work, start: Size, end: Size }

// The results of the last `answer_count` steps make up the answer.
pub type Plan { pub readonly steps: List<Step>, pub readonly answer_count: Size }
  claim are_sound(@steps)
  claim @answer_count <= @steps.size
  // No step needs a part of the answer.
  claim every step in @steps {
    every input in @steps.size - @answer_count..@steps.size { not step.needs(input) }
  }

// The steps whose results this one needs.
pub fn Step.inputs(self) -> List<Size> {
  claim every input: Size { result.has(input) == @needs(input) }

  match @work {
    :total(_) | :list(_, none) => []
    :list(_, some(before)) => [before]
    :combine(left, right) => [left, right]
  }
}

// The step that gives the first part of the answer.
pub fn Plan.first_answer(self) -> Size { @steps.size - @answer_count }

// Totals each piece, and then combines neighbors in rounds until one total is left.
pub fn Plan.reduction(piece_count: Size) -> Plan {
  require piece_count >= 1
  claim result.is_reduction(piece_count)
  claim never panics

  var steps = List<Step>()
  var row = add_totals(edit steps, piece_count)
  while row.size > 1 {
    // Each round's row still covers every piece.
    invariant is_row(steps, row)
    invariant row.size >= 1 and steps[row[row.size - 1]].end == piece_count
    invariant if row.size == 1 { row[0] == steps.size - 1 }
    decreases row.size

    var pairs = add_pairs(edit steps, row)
    if row.size % 2 == 1 { pairs.push(row[row.size - 1]) }
    row = pairs
  }

  Plan { steps, answer_count: 1 }
}

// Lists each piece, independently of the others.
pub fn Plan.collection(piece_count: Size) -> Plan {
  claim result.is_collection(piece_count)
  claim never panics

  steps = List.filled_by(piece_count, piece => Step {
    work: :list(piece, none),
    start: piece,
    end: piece + 1,
  })

  Plan { steps, answer_count: piece_count }
}

// Totals each piece, combines those totals into the total before each piece, and lists each piece
// from there. Nothing comes after the last piece, so it needs no total.
pub fn Plan.scan(piece_count: Size) -> Plan {
  require piece_count >= 1
  claim result.is_scan(piece_count)
  claim never panics except ["deep recursion"]  // Each level halves the row.

  var steps = List<Step>()
  totals = add_totals(edit steps, piece_count - 1)
  prefixes = add_prefixes(edit steps, totals)
  for piece in 0..piece_count {
    before: Size? = if piece == 0 { none } else { prefixes[piece - 1] }
    steps.push(Step { work: :list(piece, before), start: piece, end: piece + 1 })
  }

  Plan { steps, answer_count: piece_count }
}

// Each function below adds steps, and returns their numbers. A *row* is a list of steps that cover
// some pieces from the first one on, in order and with no gap.

fn add_totals(edit steps: List<Step>, piece_count: Size) -> List<Size> {
  proved require steps.is_empty()
  claim are_totals(steps) and is_row(steps, result) and stay_within(steps, piece_count)
  claim result.size == piece_count and steps.size == piece_count
  claim every piece in 0..piece_count { result[piece] == piece and steps[piece].end == piece + 1 }

  var row = List<Size>()
  for piece in 0..piece_count {
    row.push(steps.size)
    steps.push(Step { work: :total(piece), start: piece, end: piece + 1 })
  }

  row
}

// Combines a row's steps two by two, and leaves out an odd one at the end.
fn add_pairs(edit steps: List<Step>, row: [Size]) -> List<Size> {
  proved require are_totals(steps) and is_row(steps, row)
  claim adds_combinations(old steps, steps) and is_row(steps, result)
  claim result.size == row.size / 2 and steps.size == old steps.size + result.size
  claim every at, pair in result {
    pair == old steps.size + at and steps[pair].end == steps[row[2 * at + 1]].end
  }

  var pairs = List<Size>()
  for at in 0..row.size / 2 {
    invariant pairs.size == at and steps.size == old steps.size + at
    invariant every done, pair in pairs {
      pair == old steps.size + done
        and steps[pair].start == steps[row[2 * done]].start
        and steps[pair].end == steps[row[2 * done + 1]].end
    }

    pairs.push(add_combine(edit steps, row[2 * at], row[2 * at + 1]))
  }

  pairs
}

// For each of a row's steps, returns one that covers it and all that's before it. The prefixes of
// the row's pairs are every second answer, and each of the others is one combination away. That's
// Brent and Kung's scan, with at most two combinations for each step and chains of logarithmic
// length.
fn add_prefixes(edit steps: List<Step>, row: [Size]) -> List<Size> {
  proved require are_totals(steps) and is_row(steps, row)
  claim adds_combinations(old steps, steps)
  claim result.size == row.size and steps.size <= old steps.size + 2 * row.size
  claim every at, prefix in result { is_total(steps, prefix, 0, steps[row[at]].end) }
  decreases row.size

  if row.is_empty() { return [] }
  pairs = add_pairs(edit steps, row)
  pair_prefixes = add_prefixes(edit steps, pairs)

  spec paired = steps
  var prefixes: List<Size> = [row[0]]
  for at in 1..row.size {
    invariant prefixes.size == at and steps.size == paired.size + (at - 1) / 2

    // Each prefix so far runs from the first piece to the end of its own step.
    invariant every done, prefix in prefixes { is_total(steps, prefix, 0, steps[row[done]].end) }

    prefix = if at % 2 == 1 {
      pair_prefixes[at / 2]
    } else {
      add_combine(edit steps, prefixes[at - 1], row[at])
    }

    prefixes.push(prefix)
  }

  prefixes
}

fn add_combine(edit steps: List<Step>, left: Size, right: Size) -> Size {
  proved require are_totals(steps) and left < steps.size and right < steps.size
  proved require steps[left].end == steps[right].start
  claim adds_combinations(old steps, steps)
  claim result == old steps.size and steps.size == result + 1
  claim is_total(steps, result, steps[left].start, steps[right].end)

  steps.push(Step { work: :combine(left, right), start: steps[left].start, end: steps[right].end })
  steps.size - 1
}

// The claims above are written in these terms.

pub spec fn Step.needs(self, input: Int) -> Bool {
  match @work {
    :total(_) => false
    :combine(left, right) => input == left or input == right
    :list(_, before) => before is some(total) and input == total
  }
}

// Step `number` totals exactly the pieces from `start` up to `end`.
pub spec fn is_total(steps: [Step], number: Int, start: Int, end: Int) -> Bool {
  0 <= number < steps.size
    and steps[number].work is not :list(_, _)
    and steps[number].start == start
    and steps[number].end == end
}

// Each step needs only earlier ones, and only combines a total with what comes straight after it.
pub spec fn are_sound(steps: [Step]) -> Bool {
  every number, step in steps {
    step.start < step.end and match step.work {
      :total(piece) => step.start == piece and step.end == piece + 1
      :combine(left, right) => left < number
        and right < number
        and is_total(steps, left, step.start, steps[right].start)
        and is_total(steps, right, steps[left].end, step.end)
      :list(piece, before) => step.start == piece
        and step.end == piece + 1
        and if before is some(total) { total < number and is_total(steps, total, 0, piece) }
    }
  }
}

// The answer is the total of all the pieces.
pub spec fn Plan.is_reduction(self, piece_count: Int) -> Bool {
  @answer_count == 1
    and are_totals(@steps)
    and stay_within(@steps, piece_count)
    and is_total(@steps, @steps.size - 1, 0, piece_count)
}

// The answer lists each piece, in order.
pub spec fn Plan.is_collection(self, piece_count: Int) -> Bool {
  @answer_count == piece_count
    and @steps.size == piece_count
    and every piece, step in @steps { step.work is :list(listed, none) and listed == piece }
}

// The answer lists each piece, in order, and each one after the first carries on from a total.
pub spec fn Plan.is_scan(self, piece_count: Int) -> Bool {
  total_count = @steps.size - piece_count
  @answer_count == piece_count
    and 1 <= piece_count <= @steps.size <= 4 * piece_count
    and stay_within(@steps, piece_count - 1)
    and every number, step in @steps {
      if number < total_count {
        step.work is not :list(_, _)
      } else {
        scans(step, number - total_count, total_count)
      }
    }
}

spec fn scans(step: Step, piece: Int, total_count: Int) -> Bool {
  step.work is :list(listed, before)
    and listed == piece
    and if before is some(total) { total < total_count } else { piece == 0 }
}

spec fn are_totals(steps: [Step]) -> Bool {
  are_sound(steps) and every step in steps { step.work is not :list(_, _) }
}

// Only the first `piece_count` pieces are totaled, each by the step that has its number.
spec fn stay_within(steps: [Step], piece_count: Int) -> Bool {
  every number, step in steps {
    if step.work is :total(piece) { piece == number and piece < piece_count }
  }
}

spec fn adds_combinations(before: [Step], after: [Step]) -> Bool {
  before.is_prefix_of(after)
    and are_totals(after)
    and every number in before.size..after.size { after[number].work is :combine(_, _) }
}

spec fn is_row(steps: [Step], row: [Size]) -> Bool {
  (every number in row { number < steps.size }) and every at, number in row {
    steps[number].start == if at == 0 { 0 } else { steps[row[at - 1]].end }
  }
}
