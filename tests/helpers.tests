// What the tests in this folder share.
import bytes { Anywhere, Bytes }
import json { Json }
import splitjobs { Checkpoint, Count, Splittable }

pub fn add(a: Int, b: Int) -> Int { a + b }
pub fn square(n: Int) -> Int? { n * n }

pub fn even(n: Int) -> Int? {
  if n % 2 == 0 { n } else { none }
}

pub fn listed<S: Splittable of Copy + Owned>(source: S) -> List<S.Item> {
  var visited = List<S.Item>()
  source.each(item => visited.push(item))
  visited
}

// A source that's as unhelpful as the trait allows. It misjudges its size, and each cut follows the
// next entry of `cuts` and not the position that was asked for. A cut may leave either side empty.
pub data Erratic { numbers: List<u8>, claimed_size: u8, cuts: List<u8?> }

pub Erratic is Splittable {
  Item = u8

  fn size(self) -> Count { @claimed_size }

  fn split_off(edit self, at: Count) -> Erratic? {
    if not 0 < at < @claimed_size { panic("asked for a cut outside the source") }
    cut = try try @cuts.pop()
    numbers = @numbers.split_off(Int(cut) % (@numbers.size + 1))
    Erratic { numbers, claimed_size: @claimed_size, cuts: @cuts }
  }

  fn each<E>(self, visit: fn(u8) fails E) fails E {
    for number in @numbers { visit(number) }
  }
}

// Removes the job that a generated schedule picks for this turn. Once the schedule runs out, that's
// the oldest job.
pub fn pick<Job: Owned>(edit pending: List<Job>, edit schedule: List<u8>) -> Job? {
  if pending.is_empty() { return none }
  pending.remove(Int(schedule.pop() else 0) % pending.size)
}

// With `joined`, which isn't commutative, this makes any slip in order or count show in an answer.
pub fn label_unless_third(number: u8) -> Text? {
  if number % 3 == 0 { none } else { "{number};" }
}

pub fn joined(left: Text, right: Text) -> Text { left + right }

// The sequential answer of a scan by `joined`.
pub fn running_joins(labels: [Text]) -> List<Text> {
  List.filled_by(labels.size, last => labels[..last + 1].join(""))
}

pub fn through_json<A: Json + Owned>(saved: Checkpoint<A>) -> Checkpoint<A> {
  json.try_decode<Checkpoint<A>>(json.encode(saved)) else panic("a checkpoint reads back")
}

pub fn through_bytes<A: Bytes<Anywhere> + Owned>(saved: Checkpoint<A>) -> Checkpoint<A> {
  bytes.try_decode<Checkpoint<A>>(bytes.encode(saved)) else panic("a checkpoint reads back")
}
