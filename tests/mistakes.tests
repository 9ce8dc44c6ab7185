// A caller's mistakes panic. The compiler refuses one that it can see, so each number here is only
// known at run time.
import sim
import splitjobs { Collection, Range, Scan, range, split }
import tasks

fn expect_only_zero_to_panic(call: fn(Int)) {
  number = each(0, 1)
  if number == 0 {
    sim.allow_panics(1)
    expect tasks.isolated(() => call(number)) fails tasks.StopReport { .. }
  } else {
    call(number)
  }
}

fn collection() -> Collection<Range, Int> { Collection.new("run", range(0, 3), :pieces(3)) }
fn scan() -> Scan<Range, Int> { Scan.new("run", range(0, 3), :pieces(3)) }

test "a policy of 0 pieces panics" {
  expect_only_zero_to_panic(n => {
    _ = Collection<Range, Int>.new("run", range(0, 3), :pieces(n))
  })
}

test "a policy of a piece size of 0 panics" {
  expect_only_zero_to_panic(n => { _ = Scan<Range, Int>.new("run", range(0, 3), :piece_size(n)) })
}

test "asking a collection for jobs with a limit of 0 panics" {
  expect_only_zero_to_panic(n => { _ = collection().jobs(limit: n) })
}

test "asking a collection for its first 0 jobs panics" {
  expect_only_zero_to_panic(n => { _ = collection().jobs(first: n) })
}

test "asking a scan for jobs with a limit of 0 panics" {
  expect_only_zero_to_panic(n => { _ = scan().jobs(limit: n) })
}

test "asking a scan for its first 0 jobs panics" {
  expect_only_zero_to_panic(n => { _ = scan().jobs(first: n) })
}
