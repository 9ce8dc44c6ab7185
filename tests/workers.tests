// Several workers share one coordinator. They don't agree on who runs what, so they often run the
// same job at once, and they lose some of their results.
import sim
import splitjobs { Items, JobResult, Positive, Scan, ScanJob, ScanValue, items }
import tasks
import ./helpers { joined, label_unless_third }

type Job = ScanJob<Items<u8>, Text>

shared port Office = Desk { jobs, submit, audit }

// `released` and `accepted` list the numbers of the jobs that the coordinator has done that for.
type Desk { scan: Scan<Items<u8>, Text>, released: List<Int>, accepted: List<Int> = [] }

fn Desk.jobs(self) -> List<Job> { @scan.jobs() }

// Returns false if the coordinator's response was wrong.
fn Desk.submit(edit self, take done: JobResult<ScanValue<Text>>) -> Bool {
  number = done.id.number
  before = @scan.jobs()
  unblocked = @scan.accept(done) catch reason {
    return reason == :duplicate and @accepted.has(number) and @scan.jobs() == before
  }

  @accepted.push(number)
  @released.extend(unblocked.map(job => job.id.number))
  waiting = @released.filter(released => not @accepted.has(released))
  @scan.jobs().map(job => job.id.number) == waiting.sorted()
}

// Returns the answer, if each job was released once and accepted once.
fn Desk.audit(self) -> List<Text>? {
  if @released.sorted() != List.filled_by(@released.size, number => number) { return none }
  if @accepted.sorted() != @released.sorted() { return none }
  @scan.finish() catch _ { none }
}

fn work() {
  loop {
    jobs = Office.jobs()
    if jobs.is_empty() { return }
    done = jobs[Sim.below(jobs.size)].run(label_unless_third, joined)
    _ = tasks.sleep(Duration.from_ms(Sim.below(20)))
    if Sim.below(4) != 1 { expect Office.submit(done) }
  }
}

test "workers that race, repeat and lose jobs still get the sequential answer" {
  scan = Scan<Items<u8>, Text>.new("race", items([1, 2, 3, 4, 5, 6, 7]), :pieces(6), start: ">")
  with Office = Desk { released: scan.jobs().map(job => job.id.number), scan } {
    simulate(only: [], () => tasks.each_index(3, _ => work()))
    expected: List<Text> = [">", ">1;", ">1;2;", ">1;2;4;", ">1;2;4;5;", ">1;2;4;5;7;"]
    expect Office.audit() == expected
  }
}

// Here the workers only get jobs with a limit, and what's ready is taken before each request.
shared port Counter = Clerk { take_and_ask, hand_in, outcome }

type Clerk {
  scan: Scan<Items<u8>, Text>,
  limit: Positive,
  taken: List<Text> = [],
  most_held: Int = 0,
}

fn Clerk.take_and_ask(edit self) -> List<Job> {
  @taken.append(@scan.take_ready())
  @scan.jobs(@limit)
}

fn Clerk.hand_in(edit self, take done: JobResult<ScanValue<Text>>) {
  _ = @scan.accept(done) catch reason {
    expect reason == :duplicate
    return
  }

  :scan(_, held) = @scan.checkpoint().held else panic("it's a scan's checkpoint")
  @most_held = max(@most_held, held.count(value => value is :running(_)))
}

fn Clerk.outcome(self) -> (List<Text>, Int) { (@taken, @most_held) }

fn work_within_the_limit() {
  loop {
    jobs = Counter.take_and_ask()
    if jobs.is_empty() { return }
    done = jobs[jobs.size - 1 - Sim.below(jobs.size)].run(label_unless_third, joined)
    _ = tasks.sleep(Duration.from_ms(Sim.below(20)))
    if Sim.below(4) != 1 { Counter.hand_in(done) }
  }
}

test "workers that race within a limit never leave more lists than that waiting" {
  limit = each(1, 2, 3)
  scan = Scan<Items<u8>, Text>.new("race", items([1, 2, 3, 4, 5, 6, 7]), :pieces(6), start: ">")
  with Counter = Clerk { scan, limit } {
    simulate(only: [], () => tasks.each_index(3, _ => work_within_the_limit()))
    (taken, most_held) = Counter.outcome()
    expect taken == [">", ">1;", ">1;2;", ">1;2;4;", ">1;2;4;5;", ">1;2;4;5;7;"]
    expect most_held <= limit
  }
}
