// A generic law is only proved for the types that it's called with. So these call each law with a
// range, and with a list of Ints.

part of proved

pub fn reduce_range(source: Range, policy: Policy, moves: [ReduceMove]) -> Int? {
  reduce(source, policy, moves)
}

pub fn reduce_list(source: Items<Int>, policy: Policy, moves: [ReduceMove]) -> Int? {
  reduce(source, policy, moves)
}

pub fn fold_range(source: Range, policy: Policy, moves: [FoldMove]) -> Tally? {
  fold(source, policy, moves)
}

pub fn fold_list(source: Items<Int>, policy: Policy, moves: [FoldMove]) -> Tally? {
  fold(source, policy, moves)
}

pub fn histogram_of_range(source: Range, policy: Policy, moves: [HistogramMove]) -> Histogram? {
  histogram(source, policy, moves)
}

pub fn histogram_of_list(source: Items<Int>, policy: Policy, moves: [HistogramMove]) -> Histogram? {
  histogram(source, policy, moves)
}

pub fn scan_range(source: Range, policy: Policy, start: Int?, moves: [ScanMove]) -> List<Int> {
  scan(source, policy, start, moves)
}

pub fn scan_list(source: Items<Int>, policy: Policy, start: Int?, moves: [ScanMove]) -> List<Int> {
  scan(source, policy, start, moves)
}

pub fn collect_range(source: Range, policy: Policy, moves: [CollectMove]) -> List<Int> {
  collect(source, policy, moves)
}

pub fn collect_list(source: Items<Int>, policy: Policy, moves: [CollectMove]) -> List<Int> {
  collect(source, policy, moves)
}

pub fn late_result_range(kind: Kind, before: Setup<Range>, now: Setup<Range>, step: Size) -> Bool {
  accepts_late_result(kind, before, now, step)
}

pub fn late_result_list(
  kind: Kind,
  before: Setup<Items<Int>>,
  now: Setup<Items<Int>>,
  step: Size,
) -> Bool {
  accepts_late_result(kind, before, now, step)
}

pub fn resume_range(setup: Setup<Range>, saved: Checkpoint<Int>, offers: [JobResult<Kind>]) {
  _ = collect_from(setup, saved, offers)
  _ = reduce_from(setup, saved, offers)
  _ = scan_from(setup, saved, offers)
}

pub fn resume_list(setup: Setup<Items<Int>>, saved: Checkpoint<Int>, offers: [JobResult<Kind>]) {
  _ = collect_from(setup, saved, offers)
  _ = reduce_from(setup, saved, offers)
  _ = scan_from(setup, saved, offers)
}

pub fn limit_range(setup: Setup<Range>, start: Int?, limit: Positive, moves: [LimitedMove]) {
  _ = collect_within(setup, limit, moves)
  _ = scan_within(setup, start, limit, moves)
}

pub fn limit_list(setup: Setup<Items<Int>>, start: Int?, limit: Positive, moves: [LimitedMove]) {
  _ = collect_within(setup, limit, moves)
  _ = scan_within(setup, start, limit, moves)
}
