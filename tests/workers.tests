// Several workers share one coordinator. They don't agree on who runs what, so they often run the
// same job at once, and they lose some of their results.
import sim
import splitjobs { Items, JobResult, Scan, ScanJob, ScanValue, items }
import tasks
import ./helpers { joined, label_unless_third }

type Job = ScanJob<Items<u8>, Text>

shared port Office = Desk { jobs, submit, audit }

// `released` and `accepted` list the numbers of the jobs that the coordinator has done that for.
type Desk { scan: Scan<Items<u8>, Text>, released: List<Int>, accepted: List<Int> = [] }

fn Desk.jobs(self) -> List<Job> { @scan.jobs() }

// Returns false if the coordinator's response was wrong.
fn Desk.submit(edit self, take done: JobResult<ScanValue<Text>>) -> Bool {
  number = done.id.number
  before = @scan.jobs()
  unblocked = @scan.accept(done) catch reason {
    return reason == :duplicate and @accepted.has(number) and @scan.jobs() == before
  }

  @accepted.push(number)
  @released.extend(unblocked.map(job => job.id.number))
  waiting = @released.filter(released => not @accepted.has(released))
  @scan.jobs().map(job => job.id.number) == waiting.sorted()
}

// Returns the answer, if each job was released once and accepted once.
fn Desk.audit(self) -> List<Text>? {
  if @released.sorted() != List.filled_by(@released.size, number => number) { return none }
  if @accepted.sorted() != @released.sorted() { return none }
  @scan.finish() catch _ { none }
}

fn work() {
  loop {
    jobs = Office.jobs()
    if jobs.is_empty() { return }
    done = jobs[Sim.below(jobs.size)].run(label_unless_third, joined)
    _ = tasks.sleep(Duration.from_ms(Sim.below(20)))
    if Sim.below(4) != 1 { expect Office.submit(done) }
  }
}

test "workers that race, repeat and lose jobs still get the sequential answer" {
  scan = Scan<Items<u8>, Text>.new("race", items([1, 2, 3, 4, 5, 6, 7]), :pieces(6), start: ">")
  with Office = Desk { released: scan.jobs().map(job => job.id.number), scan } {
    simulate(only: [], () => tasks.each_index(3, _ => work()))
    expected: List<Text> = [">", ">1;", ">1;2;", ">1;2;4;", ">1;2;4;5;", ">1;2;4;5;7;"]
    expect Office.audit() == expected
  }
}
