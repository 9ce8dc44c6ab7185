// The combination of some neighboring values, which is what reductions and scans pass between jobs.

part of splitjobs

// A total is empty if it has no values in it, as when a filter dropped them all. It isn't an `A?`,
// because a format couldn't write that if A were optional too, and would read a result that had
// lost its value as an empty one.
pub type Total<A> = empty | of(A)

pub Total<A: Json> is Json
pub Total<A: Bytes<For>> is Bytes

// Returns the combination of this total and a value that comes after it.
fn Total.followed_by<A: Owned, E>(
  take self,
  take value: A,
  combine: pure fn(take A, A) -> A fails E,
) -> A fails E {
  match take self {
    :empty => value
    :of(earlier) => combine(earlier, value)
  }
}

// Combines `before` with each of the piece's values in turn.
fn total_of<S: Splittable, A: Owned, E>(
  take before: Total<A>,
  piece: S,
  select: pure fn(S.Item) -> A? fails E,
  combine: pure fn(take A, A) -> A fails E,
) -> Total<A> fails E {
  var total = before
  piece.each(item => {
    value = select(item) else return
    total = :of(replace(edit total, :empty).followed_by(value, combine))
  })

  total
}

fn combined<A: Owned + Copy, E>(
  left: Total<A>,
  right: Total<A>,
  combine: pure fn(take A, A) -> A fails E,
) -> Total<A> fails E {
  :of(earlier) = left else return right
  :of(later) = right else return left
  :of(combine(earlier, later))
}
