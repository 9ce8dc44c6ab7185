import sim
import splitjobs { items, range }
import tasks
import ./helpers { listed }

expect listed(range(-2, 3)) == [-2, -1, 0, 1, 2]
expect listed(range(4, 4)).is_empty() and listed(range(4, -4)).is_empty()
expect range(4, -4).size() == 0 and range(Int.max_value(), Int.min_value()).size() == 0

test "a range with more items than an Int can count panics" {
  sim.allow_panics(1)
  (start, end) = each((-1, Int.max_value()), (Int.min_value(), 0))
  expect tasks.isolated(() => range(start, end)) fails tasks.StopReport { .. }
}

test "two lists' pieces are equal when their items are" (left: List<Bool>, right: List<Bool>) {
  var front = items(left + right)
  back = front.split_off(left.size) else panic("the cut is inside the list")
  expect front == items(left) and back == items(right)
  expect (front == back) == (left == right)
}

test "a range is cut at the position that's asked for" {
  var front = range(10, 15)
  expect front.split_off(2) == range(12, 15) and front == range(10, 12)
  expect front.split_off(3) is none and front == range(10, 12)
}

test "a range can be cut at either end of the integers" {
  var low = range(Int.min_value(), -1), high = range(0, Int.max_value())
  expect low.split_off(1) == range(Int.min_value() + 1, -1)
  expect high.split_off(Int.max_value() - 1) is some(last) and listed(last) == [Int.max_value() - 1]
}

test "a list's items are cut at the position that's asked for" (words: List<Text>, at: u8) {
  var front = items(words)
  if front.split_off(at) is some(back) {
    expect listed(front) == words[..at] and listed(back) == words[at..]
    expect front.size() == at and back.size() == words.size - at
  } else {
    expect at > words.size and listed(front) == words
  }
}

data Stopped { at: Int }

test "a visit that fails stops the pass" {
  expect range(0, 9).each(n => if n > 3 { fail Stopped { at: n } }) fails Stopped { at: 4 }
  expect items([7, 8]).each(n => fail Stopped { at: n }) fails Stopped { at: 7 }
}
