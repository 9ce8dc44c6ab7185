import splitjobs { Collection, Progress, Range, Reduction, Scan, range }
import ./helpers { add, pick }

test "a collection counts the results that it accepts, and not those that it refuses" {
  var run = Collection<Range, Int>.new("run", range(0, 10), :pieces(5))
  expect run.progress() == Progress { jobs_done: 0, job_count: 5 }

  done = run.jobs()[3].run(n => some(n))
  run.accept(done)
  expect run.accept(done) fails :duplicate
  expect run.progress() == Progress { jobs_done: 1, job_count: 5 }
}

test "a reduction's count includes the jobs that haven't been released" {
  run = Reduction<Range, Int>.new("run", range(0, 8), :pieces(4))
  expect run.jobs().size == 4 and run.progress() == Progress { jobs_done: 0, job_count: 7 }
}

test "a scan has as many jobs as it said at the start" (size: u8, order: List<u8>) {
  var run = Scan<Range, Int>.new("run", range(0, size), :piece_size(9))
  job_count = run.progress().job_count
  var pending = run.jobs(), schedule = copy order, jobs_done = 0
  while pick(edit pending, edit schedule) is some(job) {
    pending.append(run.accept(job.run(n => n, add)))
    jobs_done += 1
    expect run.progress() == Progress { jobs_done, job_count }
  }

  expect jobs_done == job_count
}
