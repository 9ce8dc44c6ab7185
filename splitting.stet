// How a source is cut into pieces. The pieces depend only on the source and the policy, and never
// on the machine, so a run can be repeated exactly.

part of splitjobs

pub type Positive = Int where it >= 1

// A source that's cut exactly where it's asked to be gets pieces whose sizes differ by at most 1.
pub type Policy =
  | pieces(Positive)      // This many pieces, or fewer if the source is too small.
  | piece_size(Positive)  // As few pieces as keep each one within this size.

// Returns the pieces in source order. There's always at least one, even if the source is empty.
pub fn split<S: Splittable>(take source: S, policy: Policy) -> List<S> {
  claim result.size >= 1
  claim if policy is :pieces(most) { result.size <= most }
  claim identical(contents_of(result), (old source).contents())

  wanted = policy.pieces_wanted(source.size())
  var pieces = List<S>()
  add_pieces(edit pieces, source, wanted)
  pieces
}

fn Policy.pieces_wanted(self, source_size: Count) -> Positive {
  match self {
    :pieces(count) => count
    :piece_size(size) => max(source_size.ceil_div(size), 1)
  }
}

// Two runs over one source only get the same id if `split` gives them the same pieces.
internal fn run_id<S: Splittable>(name: Str, source: S, policy: Policy) -> RunId {
  source_size = source.size()
  RunId { name, source_size, pieces_wanted: policy.pieces_wanted(source_size) }
}

// Each level halves the number of pieces that are wanted. So this ends within 64 levels, even if
// the source misjudges its size or only ever cuts off one item.
fn add_pieces<S: Splittable>(edit pieces: List<S>, take source: S, wanted: Positive) {
  claim old pieces.size < pieces.size <= old pieces.size + wanted
  claim identical(contents_of(pieces), contents_of(old pieces) + (old source).contents())
  decreases wanted

  size = source.size()
  count = min(wanted, size)
  if count <= 1 { return pieces.push(source) }

  front_count = count / 2
  at = size.mul_div(front_count, count, :floor) else never
  back = source.split_off(at) else return pieces.push(source)
  add_pieces(edit pieces, source, front_count)
  add_pieces(edit pieces, back, count - front_count)
}

// The items of these pieces, one piece after another.
internal spec fn contents_of<S: Splittable>(pieces: [S]) -> [S.Item] {
  pieces.flat_map(piece => piece.contents())
}
