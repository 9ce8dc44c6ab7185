// Which jobs a run has, and which results each of them needs. A plan only deals in the numbers of
// pieces and steps. It's fixed before any job runs, so the order in which jobs finish can't change
// how values are grouped, even for floats.

pub type Work =
  | total(piece: Size)                // Combines the values of one piece.
  | combine(left: Size, right: Size)  // Combines the totals of two earlier steps.
  | list(piece: Size, before: Size?)  // Lists a piece's values, or scans on from an earlier total.

// A step's result stands for the pieces from `start` up to `end`.
pub data Step { work: Work, start: Size, end: Size }

// The results of the last `answer_count` steps make up the answer.
pub type Plan { pub readonly steps: List<Step>, pub readonly answer_count: Size }

// The steps whose results this one needs.
pub fn Step.inputs(self) -> List<Size> {
  match @work {
    :total(_) | :list(_, none) => []
    :list(_, some(before)) => [before]
    :combine(left, right) => [left, right]
  }
}

// Totals each piece, and then combines neighbors in rounds until one total is left.
pub fn Plan.reduction(piece_count: Size) -> Plan {
  require piece_count >= 1

  var steps = List<Step>()
  var row = add_totals(edit steps, piece_count)
  while row.size > 1 {
    var pairs = add_pairs(edit steps, row)
    if row.size % 2 == 1 { pairs.push(row[row.size - 1]) }
    row = pairs
  }

  Plan { steps, answer_count: 1 }
}

// Lists each piece, independently of the others.
pub fn Plan.collection(piece_count: Size) -> Plan {
  steps = List.filled_by(piece_count, piece => Step {
    work: :list(piece, none),
    start: piece,
    end: piece + 1,
  })

  Plan { steps, answer_count: piece_count }
}

// Totals each piece, combines those totals into the total before each piece, and lists each piece
// from there. Nothing comes after the last piece, so it needs no total.
pub fn Plan.scan(piece_count: Size) -> Plan {
  require piece_count >= 1

  var steps = List<Step>()
  totals = add_totals(edit steps, piece_count - 1)
  prefixes = add_prefixes(edit steps, totals)
  for piece in 0..piece_count {
    before: Size? = if piece == 0 { none } else { prefixes[piece - 1] }
    steps.push(Step { work: :list(piece, before), start: piece, end: piece + 1 })
  }

  Plan { steps, answer_count: piece_count }
}

// Each function below adds steps, and returns their numbers. A *row* is a list of steps that cover
// some pieces from the first one on, in order and with no gap.

fn add_totals(edit steps: List<Step>, piece_count: Size) -> List<Size> {
  var row = List<Size>()
  for piece in 0..piece_count {
    row.push(steps.size)
    steps.push(Step { work: :total(piece), start: piece, end: piece + 1 })
  }

  row
}

// Combines a row's steps two by two, and leaves out an odd one at the end.
fn add_pairs(edit steps: List<Step>, row: [Size]) -> List<Size> {
  var pairs = List<Size>()
  for at in 0..row.size / 2 {
    pairs.push(add_combine(edit steps, row[2 * at], row[2 * at + 1]))
  }

  pairs
}

// For each of a row's steps, returns one that covers it and all that's before it. The prefixes of
// the row's pairs are every second answer, and each of the others is one combination away. That's
// Brent and Kung's scan, with at most two combinations for each step and chains of logarithmic
// length.
fn add_prefixes(edit steps: List<Step>, row: [Size]) -> List<Size> {
  decreases row.size

  if row.is_empty() { return [] }
  pairs = add_pairs(edit steps, row)
  pair_prefixes = add_prefixes(edit steps, pairs)

  var prefixes: List<Size> = [row[0]]
  for at in 1..row.size {
    prefix = if at % 2 == 1 {
      pair_prefixes[at / 2]
    } else {
      add_combine(edit steps, prefixes[at - 1], row[at])
    }

    prefixes.push(prefix)
  }

  prefixes
}

fn add_combine(edit steps: List<Step>, left: Size, right: Size) -> Size {
  steps.push(Step { work: :combine(left, right), start: steps[left].start, end: steps[right].end })
  steps.size - 1
}
