// What a coordinator saves, so that its run can be resumed after a restart.

part of splitjobs

// `marks` has an entry for each job, by its number. The values are kept apart from the marks, since
// room for one in every entry would make a checkpoint of large arrays enormous.
pub data Checkpoint<A> { run: RunId, marks: List<Mark>, held: Held<A>, values_taken: Int }

pub Checkpoint<A: Json> is Json
pub Checkpoint<A: Bytes<For>> is Bytes

// The kind of run, and the result of each job whose mark is `held`, in order.
pub type Held<A> =
  | collection(results: List<List<A>>)
  | reduction(results: List<Total<A>>)
  | scan(start: ScanStart<A>, results: List<ScanValue<A>>)

pub type BadCheckpoint =
  | other_run  // Its run had another name, size of source or number of pieces wanted.
  | damaged    // No run of this kind could have been in its state.

BadCheckpoint is Shown {
  fn text(self) -> Text {
    match self {
      :other_run => "the checkpoint is another run's"
      :damaged => "the checkpoint is damaged"
    }
  }
}

// A source's size doesn't limit its values, since it may be an estimate. But no run gets this far,
// which would take 146 years at a billion values a second, and a larger count could soon overflow.
internal const max_values_taken = 1 << 62

// Until a piece has been taken, the only value that can have been is a scan's start.
fn could_have_taken(count: Int, is_start_taken: Bool, pieces_taken: Size) -> Bool {
  from_start = if is_start_taken { 1 } else { 0 }
  if pieces_taken == 0 { count == from_start } else { count >= from_start }
}
