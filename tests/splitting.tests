import splitjobs { Count, Policy, items, range, split }
import ./helpers { Erratic, listed }

expect split(range(0, 10), :pieces(3)) == [range(0, 3), range(3, 6), range(6, 10)]
expect split(range(0, 10), :piece_size(5)) == [range(0, 5), range(5, 10)]
expect split(range(0, 2), :pieces(Int.max_value())) == [range(0, 1), range(1, 2)]

test "an empty source is one empty piece" (policy: Policy) {
  expect split(range(3, 3), policy) == [range(3, 3)]
}

test "each policy gives the number of pieces that it says, of even sizes" {
  for size in 1..=60 {
    for n in 1..=61 {
      by_count = split(range(0, size), :pieces(n)).map(piece => piece.size())
      by_size = split(range(0, size), :piece_size(n)).map(piece => piece.size())
      expect by_count.size == min(n, size) and is_even(by_count)
      expect by_size.size == (size + n - 1) / n and is_even(by_size)
      expect by_size.all(piece_size => piece_size <= n)
    }
  }
}

fn is_even(sizes: [Int]) -> Bool { sizes.all(a => sizes.all(b => a - b <= 1)) }

type PieceCount = Int where 1 <= it <= 300

test "a range of any size gets even pieces" (size: Count, count: PieceCount) {
  sizes = split(range(0, size), :pieces(count)).map(piece => piece.size())
  expect sizes.size == count.clamp(1, max(size, 1)) and is_even(sizes)
}

test "a large source gets as many pieces as its policy says" {
  policy: Policy = each(Policy.pieces(33_334), Policy.piece_size(3))
  of_range = split(range(0, 100_000), policy).map(piece => piece.size())
  of_list = split(items(List.filled(100_000, true)), policy).map(piece => piece.size())
  expect of_range.size == 33_334 and of_range.min() == 2 and of_range.max() == 3
  expect of_list == of_range
}

test "the widest range is split with no gap" {
  pieces = split(range(Int.min_value(), -1), :pieces(1000))
  expect pieces.size == 1000 and pieces[0].start == Int.min_value() and pieces[999].end == -1
  for at in 1..1000 { expect pieces[at].start == pieces[at - 1].end }
}

test "a list's pieces have all of its items, in order" (words: List<Text>, policy: Policy) {
  expect split(items(words), policy).flat_map(piece => listed(piece)) == words
}

test "an erratic source's pieces have all of its items, in order" (
  source: Erratic,
  policy: Policy,
) {
  expect split(source, policy).flat_map(piece => listed(piece)) == source.numbers
}
