// However a caller asks for jobs with a limit, its run takes about as long as one that only runs
// the jobs that `accept` returns. If a request looked at jobs that it doesn't return, it wouldn't.
import splitjobs { Collection, Positive, Range, Scan, range }
import ./helpers { Problem, check_answer, usage }

const size = 100_000

// The caller runs `count` jobs of each request, or all of them. With a slow worker, the earliest
// job stays out for as long as there's any other to run.
data Caller { limit: Positive, count: Positive?, has_slow_worker: Bool }

// It has to ask for the job that's still out too.
fn Caller.jobs_wanted(self) -> Positive? {
  @count.map(count => count + if @has_slow_worker { 1 } else { 0 })
}

fn Caller.jobs_to_run<Job>(self, jobs: [Job]) -> [Job] {
  if @has_slow_worker and jobs.size > 1 { jobs[1..] } else { jobs }
}

fn new_scan() -> Scan<Range, Int> { Scan.new("sums", range(0, size), :piece_size(1)) }

fn scan(caller: Caller, deadline: Duration) {
  var run = new_scan(), taken = List<Int>()
  while not run.is_finished() {
    for job in caller.jobs_to_run(run.jobs(caller.limit, caller.jobs_wanted())) {
      _ = run.accept(job.run(n => n, (a, b) => a + b))
      taken.append(run.take_ready())
      if job.id.number % 1000 == 0 and usage().time > deadline { fail Problem.too_slow("{caller}") }
    }
  }

  check_answer("{caller}", taken == List.filled_by(size, n => n * (n + 1) / 2))
}

fn collect(caller: Caller, deadline: Duration) {
  var run = Collection<Range, Int>.new("numbers", range(0, size), :piece_size(1))
  var taken = List<Int>()
  while not run.is_finished() {
    for job in caller.jobs_to_run(run.jobs(caller.limit, caller.jobs_wanted())) {
      run.accept(job.run(n => some(n)))
      taken.append(run.take_ready())
      if job.id.number % 1000 == 0 and usage().time > deadline { fail Problem.too_slow("{caller}") }
    }
  }

  check_answer("{caller}", taken == List.filled_by(size, n => n))
}

fn time_with_one_request() -> Duration {
  began = usage().time
  var run = new_scan()
  var pending = run.jobs()
  while pending.pop() is some(job) {
    pending.append(run.accept(job.run(n => n, (a, b) => a + b)))
    _ = run.take_ready()
  }

  usage().time - began
}

fn main() {
  allowed = time_with_one_request() * 10
  counts: List<Positive?> = [none, 1, 16]
  for limit in [1, 8, size / 2] {
    for count in counts {
      for has_slow_worker in [false, true] {
        caller = Caller { limit, count, has_slow_worker }
        scan(caller, usage().time + allowed)
        collect(caller, usage().time + allowed)
      }
    }
  }
}
