// Jobs and results are plain data, so they can go to another process and back.
import bytes
import json
import splitjobs {
  CollectJob, Collection, Items, JobId, JobResult, Policy, Range, ReduceJob, Reduction, RunId, Scan,
  ScanJob, ScanValue, Total, items, range,
}
import ./helpers { joined, label_unless_third, running_joins }

test "a job holds only its own piece" {
  scan = Scan<Items<Int>, Int>.new("offsets", items([5, 3, 9, 4]), :pieces(2), start: 0)
  expect json.encode(scan.jobs()[0])
    == `{"id":{"run":{"name":"offsets","source_size":4,"pieces_wanted":2},"number":0},`
      + `"work":{"total":[{"of":0},[5,3]]}}`
}

test "a range that runs backward or can't be counted isn't read" {
  expect json.try_decode<Range>(`{"start":1,"end":4}`) == range(1, 4)
  expect json.try_decode<Range>(`{"start":4,"end":1}`) is none
  expect json.try_decode<Range>(`{"start":-1,"end":9223372036854775807}`) is none
}

test "a result that has lost its value isn't read" {
  id = `"id":{"run":{"name":"sum","source_size":4,"pieces_wanted":2},"number":0}`
  expect json.try_decode<JobResult<Total<Int>>>("\{{id},\"value\":\"empty\"}") is not none
  expect json.try_decode<JobResult<Total<Int>>>("\{{id}}") is none
}

fn scan_worker(request: Str) -> Text {
  json.encode(json.decode<ScanJob<Items<u8>, Text>>(request).run(label_unless_third, joined))
}

test "a scan's jobs and results go through JSON" (numbers: List<u8>, policy: Policy) {
  var scan = Scan<Items<u8>, Text>.new("scan", items(numbers), policy)
  var pending = scan.jobs()
  while pending.pop() is some(job) {
    pending.append(
      scan.accept(json.decode<JobResult<ScanValue<Text>>>(scan_worker(json.encode(job))))
    )
  }

  expect scan.finish() == running_joins(numbers.filter_map(label_unless_third))
}

test "a collection's jobs and results go through bytes" (numbers: List<u8>, policy: Policy) {
  var collection = Collection<Items<u8>, Text>.new("labels", items(numbers), policy)
  for job in collection.jobs() {
    received = bytes.try_decode<CollectJob<Items<u8>>>(bytes.encode(job)) else panic("a bad job")
    expect received == job
    reply = bytes.encode(received.run(label_unless_third))
    collection.accept(bytes.try_decode<JobResult<List<Text>>>(reply) else panic("a bad result"))
  }

  expect collection.finish() == numbers.filter_map(label_unless_third)
}

test "a reduction's jobs and results go through JSON" (numbers: List<u8>, policy: Policy) {
  var reduction = Reduction<Items<u8>, Text>.new("labels", items(numbers), policy)
  var pending = reduction.jobs()
  while pending.pop() is some(job) {
    received = json.decode<ReduceJob<Items<u8>, Text>>(json.encode(job))
    reply = json.encode(received.run(label_unless_third, joined))
    pending.append(reduction.accept(json.decode<JobResult<Total<Text>>>(reply)))
  }

  expect (reduction.finish() else "") == numbers.filter_map(label_unless_third).join("")
}

// Here none is a value like any other, which mustn't come back as a total with no values in it.
fn add_if_both(left: Int?, right: Int?) -> Int? { (try left) + (try right) }

test "a reduction of optional values goes through bytes and JSON" {
  missing = each(0..=4)
  var sum = Reduction<Range, Int?>.new("sum", range(0, 4), :pieces(4))
  var pending = sum.jobs()
  while pending.pop() is some(job) {
    received = bytes.try_decode<ReduceJob<Range, Int?>>(bytes.encode(job)) else panic("a bad job")
    reply = json.encode(received.run(n => some(if n == missing { none } else { n }), add_if_both))
    pending.append(sum.accept(json.decode<JobResult<Total<Int?>>>(reply)))
  }

  expect sum.finish() is some(total) and total == if missing == 4 { 6 } else { none }
}

test "a scan's jobs go through bytes too" {
  jobs = Scan<Range, Int>.new("scan", range(0, 9), :pieces(2), start: 5).jobs()
  expect bytes.try_decode<List<ScanJob<Range, Int>>>(bytes.encode(jobs)) == jobs
}

test "each kind of total and of a scan's result goes through bytes" (
  total: JobResult<Total<Int?>>,
  scanned: JobResult<ScanValue<Text>>,
) {
  expect bytes.try_decode<JobResult<Total<Int?>>>(bytes.encode(total)) == total
  expect bytes.try_decode<JobResult<ScanValue<Text>>>(bytes.encode(scanned)) == scanned
}

test "a result that's cut short isn't read" {
  run = RunId { name: "run", source_size: 4, pieces_wanted: 2 }
  done = JobResult { id: JobId { run, number: 3 }, value: ScanValue<Int>.running([1, 20]) }
  text = json.encode(done)
  for size in 0..text.size {
    expect json.try_decode<JobResult<ScanValue<Int>>>(text[..size]) is none
  }

  packed = bytes.encode(done)
  for size in 0..packed.size {
    expect bytes.try_decode<JobResult<ScanValue<Int>>>(packed[..size]) is none
  }
}

expect items([1, 2]) != items([1, 3])
