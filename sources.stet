// What the work is done on: the trait that a source meets, and the two that come with the package.

part of splitjobs

// A number of items, or a position among them.
pub type Count = Int where it >= 0

// A sequence that can be cut into pieces. Each job holds a copy of its piece, so a source that has
// much data should share it in a Frozen, as Items does.
pub trait Splittable: Owned + Copy {
  type Item

  // How much work there is, in any unit, such as items or bytes. It only guides the splitting, so
  // an estimate can't make an answer wrong.
  size(self) -> Count

  // Keeps the items before a cut, and returns the ones after it. The cut should be near `at`, which
  // is in the unit of `size`, and is strictly between 0 and the size. A source that can't be cut
  // returns none, and keeps all of its items.
  split_off(edit self, at: Count) -> Self?
    claim identical(
      (old self).contents(),
      @contents() + if result is some(rest) { rest.contents() } else { [] },
    )

  // Visits the items in order, and stops if `visit` fails.
  each<E>(self, visit: fn(Self.Item) fails E) fails E

  // The items, which only proofs read. A source can leave this out, or give it to have its
  // `split_off` proved not to lose or reorder any.
  spec contents(self) -> [Self.Item] { [] }
}

// The integers from `start` up to `end`, which is left out.
pub type Range { pub readonly start: Int, pub readonly end: Int }
  where start <= end and end - start <= Int.max_value()

pub Range is Json, Bytes

// As in a `for` loop, the range is empty if `end` isn't above `start`.
pub fn range(start: Int, end: Int) -> Range {
  require end - start <= Int.max_value()
  claim result.contents() == range_list(start, end)

  Range { start, end: max(start, end) }
}

pub Range is Splittable {
  Item = Int

  fn size(self) -> Count { @end - @start }

  fn split_off(edit self, at: Count) -> Range? {
    if at > @end - @start { return none }
    rest = Range { start: @start + at, end: @end }
    @end = rest.start
    rest
  }

  fn each<E>(self, visit: fn(Int) fails E) fails E {
    for number in @start..@end { visit(number) }
  }

  spec fn contents(self) -> [Int] { range_list(@start, @end) }
}

// The items of a list. All of its pieces share the list, so splitting copies no item.
pub type Items<T: Owned> { list: Frozen<List<T>>, start: Size, end: Size }
  where start <= end <= list.size

pub fn items<T: Owned>(take list: List<T>) -> Items<T> {
  claim identical(result.contents(), old list)

  end = list.size
  Items { list: Frozen.of(list), start: 0, end }
}

Items<T: Owned + Equal> is Equal {
  fn equals(self, other: Self) -> Bool { @list[@start..@end] == other.list[other.start..other.end] }
}

// A piece is written as a list of just its own items, and not of all that it shares.
pub Items<T: Owned + Copy> is StandIn {
  fn stand_in(self) -> List<T> {
    claim identical(result, @contents())

    copy @list[@start..@end]
  }

  fn from_stand_in(take list: List<T>) -> Items<T>? {
    claim result is some(piece) and identical(piece.contents(), old list)

    items(list)
  }
}

pub Items<T: Owned> is Splittable {
  Item = T

  fn size(self) -> Count { @end - @start }

  fn split_off(edit self, at: Count) -> Items<T>? {
    if at > @end - @start { return none }
    rest = Items { list: @list, start: @start + at, end: @end }
    @end = rest.start
    rest
  }

  fn each<E>(self, visit: fn(T) fails E) fails E {
    for item in @list[@start..@end] { visit(item) }
  }

  spec fn contents(self) -> [T] { @list[@start..@end] }
}
