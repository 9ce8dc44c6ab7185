# splitjobs
This Stet package divides a map, a filter, a reduction or a prefix scan into jobs that you run wherever you like, in any order. The answer is the one that a single sequential pass would give. You might use it to build a picture's histogram on several threads, or to find the offsets of a file's records on several machines.

Jobs are plain data, and you supply the functions when you run each one. The package starts no threads and needs no permissions.

## A first program
Make a program and add the package to it. DIR is the folder that this file is in.

```sh
stet new example tool empty
cd example
stet add DIR local/splitjobs
```

Save this as src/main.stet, and run it with `stet run src/main.stet`. It prints `166666500`, and then `[0, 5, 8, 17]`.

```stet
import local/splitjobs { Items, Range, Reduction, Scan, items, range }
import parallel

fn square_if_odd(n: Int) -> Int? { if n % 2 == 1 { n * n } else { none } }
fn add(a: Int, b: Int) -> Int { a + b }

fn main() {
  // Run jobs one at a time. Each result that's accepted may release more.
  var sum = Reduction<Range, Int>.new("odd squares", range(0, 1000), :pieces(8))
  var pending = sum.jobs()
  while pending.pop() is some(job) { pending.append(sum.accept(job.run(square_if_odd, add))) }
  Console.print("{sum.finish() else 0}")  // 166666500

  // Or run all of the jobs that are due on threads, until there's an answer.
  var offsets = Scan<Items<Int>, Int>.new("offsets", items([5, 3, 9]), :piece_size(2), start: 0)
  while not offsets.is_finished() {
    results = parallel.map(offsets.jobs(), job => job.run(size => size, add))
    for done in take results { _ = offsets.accept(done) }
  }

  Console.print("{offsets.finish()}")  // [0, 5, 8, 17]
}
```

Every run goes the same way:
1. You make a *coordinator* from a name, a *source* of items, and a *policy* that says how to cut the source into *pieces*.
2. You ask it for the jobs that are *due*. A job is released once the results that it needs are in, and is then due until it has a result of its own.
3. You run each job with your functions, and give its result to `accept`.
4. When every job has a result, `finish` returns the answer.

For a larger example, demo/main.stet builds a histogram, finds the offsets of a text's lines, and sends jobs to a worker as JSON. In this folder, build it with `stet build demo/main.stet -o tmp/demo`, and run `tmp/demo`.

## Your functions
**`select` turns an item into a value,** or returns none to drop the item. It's the whole chain of maps and filters, so no list is built between stages. To add a stage, call it from `select`, with `try` if it can drop an item. To go on from a scan or a collection, make `items(answer)` the next run's source.

**`combine` joins two values into one,** and has to be associative. It needn't be commutative or have an identity, since its first argument is always the earlier one.
- It may edit its first argument and return it, if that parameter is marked `take`. Do that for a value that grows. Joining text by `a + b` takes quadratic time, but calling `a.add(b)` and returning `a` doesn't.
- A sum of floats can vary with the split, though not with the order in which jobs finish.
- A sum of Ints that comes near their limits can overflow in one split and not in another. One pass can add up -5, the largest Int and 1, but in two pieces `a + b` panics. Add such numbers in an i128.

**A fold adds items to a total in place,** which suits a large total such as a histogram. Each piece begins with a copy of `empty`, and `add` puts each of its items in.
- `combine(total, empty)` has to equal `total`, because `empty` counts once for each piece. Folding 0, 1, 2, 3 by addition from 100 gives 106 in one piece, and 406 in four.
- Adding an item to the second argument of `combine` has to give the same as adding it to the result. A histogram meets both conditions.
- If the value is a large fixed array, such as `[Int; 65536]`, it takes room in every job, even one that hasn't been run. A List avoids that.

Give all of a run's jobs the same functions. If one fails, the job passes the failure on, and can be run again.

## Sources and policies
`range(start, end)` has the integers from `start` up to `end`, which is left out. `items(list)` has a list's items, which its pieces share.

The policy `:pieces(n)` makes up to n pieces, and `:piece_size(n)` makes as few as keep each within n items. A few pieces for each worker is usually enough. A number below 1 panics, so take care if you work it out: `:piece_size(list.size / 4)` panics on a list of three.

To make a type of your own a source, write `size`, `split_off` and `each` in a line for `Splittable`, as demo/lines.stet does. Its pieces have to give the same items wherever it's cut, and the package can't check that. It may cut elsewhere than it's asked to, or refuse to cut. The answer is still right, but one piece may then have nearly all of the items.

## Coordinators
There are three kinds, and you make each with `new(name, source, policy)`. S is the source's type, and A is the type of your values.

| Coordinator | How to run a job | What the answer is |
|-|-|-|
| `Collection<S, A>` | `job.run(select)` | It lists the values in source order. |
| `Reduction<S, A>` | `job.run(select, combine)` | It combines the values, and is none if there are none. |
| | `job.fold(empty, add, combine)` | It's the total of all the items, and is `empty` if there are none. |
| `Scan<S, A>` | `job.run(select, combine)` | It lists the total up to and including each value. A dropped item has no total. An optional `start` counts as one more value, in front. |

A scan goes over its pieces twice. A piece's first pass totals it, other jobs combine those totals, and its second pass lists its running totals.

| Call | What it does |
|-|-|
| `jobs()` | It returns the jobs that are due. Call it to begin, or to make lost jobs again. It makes every one of them, so don't call it for each result. |
| `accept(result)` | It returns the jobs that the result releases, and a Collection has none. Or it fails with `:duplicate` or `:unknown`, and changes nothing. If you retry jobs, catch that. |
| `is_finished()` | It says whether every job has a result. |
| `progress()` | It returns `jobs_done`, which counts the jobs that have results, and `job_count`, which counts all of the run's jobs. |
| `finish()` | It returns the answer, or fails with `Unfinished`. A Collection and a Scan also have `finish_in_parts()`, which skips joining the pieces' lists. |

**Give each run its own name.** A run's *id* is its name, its source's size and the number of pieces that its policy asks for. A result or a checkpoint with another id is refused, but nothing else tells runs apart. So a sum of `range(100, 200)` accepts a result from a sum of `range(0, 100)` that has the same name and policy, and its answer is then wrong. The same goes for other functions, or another `start`.

Jobs and results can be written with `json` or `bytes`, if S and A can. A job from `items` is written with only its own items. Workers are trusted, so a due job's result is accepted whatever value it holds.

## Long runs
A long run can take its values as they come, limit how many are held, and carry on after a restart. This program does all three. It writes 800 MB of offsets to the file `offsets`, and keeps its checkpoint in `saved`.

```stet
import bytes
import io
import local/splitjobs { BadCheckpoint, Checkpoint, Range, Scan, range }

type OutputCutShort {}

OutputCutShort is Shown {
  fn text(self) -> Text { "the output lacks offsets that the checkpoint counts" }
}

fn record_size(record: Int) -> Int? { 20 + record % 7 }

fn resume_or_begin(records: Range) -> Scan<Range, Int> {
  if not io.exists("saved") { return Scan.new("offsets", records, :pieces(1000), start: 0) }
  saved = bytes.try_decode<Checkpoint<Int>>(io.read("saved")) else fail BadCheckpoint.damaged
  Scan.resume("offsets", records, :pieces(1000), saved)
}

fn main() {
  var run = resume_or_begin(range(0, 100_000_000))
  if (io.stat("offsets")?.size else 0) / 8 < run.values_taken { fail OutputCutShort {} }
  output = io.open_to_write("offsets")
  output.resize(run.values_taken * 8)  // What was written after the checkpoint is taken again.

  while not run.is_finished() {
    // At most 8 pieces' offsets are ever held, whatever order these jobs finish in.
    jobs = run.jobs(limit: 8, first: 16)
    for job in jobs { _ = run.accept(job.run(record_size, (a, b) => a + b)) }

    at = run.values_taken * 8
    var packed = List<u8>()
    for offset in run.take_ready() { packed.put_be64(u64(offset)) }
    output.write_at(at, packed)
    output.sync()  // The offsets have to be on the disk before a checkpoint counts them.
    io.save("saved", bytes.encode(run.checkpoint()))
  }

  io.remove("saved")
}
```

Save it as src/main.stet in a program that has added the package. It writes files and saves a type, so it needs `stet needs --fix` and `stet accept` before its release. Run it in a folder of its own, since `stet accept` makes a folder that's also named `saved`.

```sh
stet needs --fix  # Lets it edit its two files.
stet accept       # Records the checkpoint's type.
stet release
mkdir -p tmp/run
cd tmp/run
../../out/main
```

**It only refuses an output that's missing or too short.** If the output was edited, or replaced by one that's long enough, it carries on and leaves wrong offsets. The offsets demo, below, checks more.

### Taking values
On a Collection or a Scan, `take_ready()` removes and returns the values that are *ready*. They're the ones that haven't been taken, in source order, up to the first piece whose list hasn't been accepted. There may be none. A scan's start is ready from the beginning, and counts as a value.

The field `values_taken` counts all that have been taken, and `finish()` leaves those out. Taking changes no job. The coordinator doesn't keep what's taken, except that it keeps a start until the first piece's jobs are done. You can call `take_ready()` and `progress()` after every result.

### Asking for fewer jobs
The `jobs` of a Collection or a Scan has two options, and you can give either or both. Each has to be at least 1.

**`jobs(limit: n)` keeps lists from piling up behind a slow worker.** It leaves out a job that lists a piece, unless that piece is among the first n that haven't been taken. A scan's start doesn't count as a piece, and its first passes and combinations are never left out.
- If you only run jobs that you got with a limit of n, the coordinator holds at most n pieces' lists.
- A limit counts lists, and not memory. It doesn't bound a scan's totals, which matters if each is large. Nor does it bound the size of a piece that a source cuts badly.
- A piece counts until it's taken, even if it has no values, so take before you ask. Otherwise you may get no jobs from a run that isn't finished.
- A limit is only for that request. `accept` still takes the result of a job that was left out, and still returns every job that it releases. To stay within a limit, ignore those, and ask again.

**`jobs(first: k)` returns only the first k jobs,** or all of them if there are fewer. You're given the jobs that are still running too, so skip the ids that you've handed out. To keep w workers busy, ask with `first: w`.

A request costs as much as the jobs that it returns. Each holds a copy of its piece and of the totals that it needs, and finding it takes at most logarithmic time. Even with a limit, a scan can return a job for every piece. So either run all that you're given before you ask again, or say how many you want with `first`. Then a run's time, apart from saving, grows about linearly with its pieces. If you ask for them all and run only a few, it can grow with their square.

### Checkpoints
On any coordinator, `checkpoint()` returns a `Checkpoint<A>`, which can be written with `json` or `bytes` if A can. It has a mark for each job, and only the values that a job or the rest of the answer needs. Those include a scan's start, but never the source. Making one looks at every job and copies those values. So take first, and in many pieces, save far less often than the example does.

`resume(name, source, policy, checkpoint)` gives the coordinator as it was. Results that were on their way are accepted, even those that are beyond a limit at that checkpoint. It fails with `:other_run` if the run's id differs. Otherwise it fails with `:damaged` if no run of that kind could have been in that state.

**A checkpoint's values are trusted,** as a worker's are. So damage on the disk can give a wrong answer with no warning. If that matters, save a checksum of the checkpoint with it.

### The offsets demo
demo/offsets.stet writes the offsets of a file's lines, as 8-byte big-endian numbers, and runs its jobs on threads. In this folder, build it with `stet build demo/offsets.stet -o tmp/offsets`, and run `tmp/offsets RECORDS OUTPUT CHECKPOINT`. If it's stopped, the same command carries on. To give up a run and begin again, remove its checkpoint.

- It counts a line's ending as one byte, and skips a byte order mark at the start. So its offsets aren't positions in a file that has CR LF endings or such a mark.
- It needs three different files. It refuses an output or a checkpoint that's the records' own file, or a link to it. But it doesn't check that the output and the checkpoint differ, and if they don't, the output can be lost.
- It refuses to resume if the records' contents differ, or if the offsets that the checkpoint counts aren't the ones in the output. It keeps checksums of those two, but not of the totals in its checkpoint.
- A refusal says why, exits with 1 and changes no file.

## What's proved
`stet prove` proves the rules below. They share these gaps:
- They're proved for ranges and lists of Int, with values that are Ints. A fold's total is a list of Ints, or the histogram below.
- Your functions are assumed to return, and never to fail or panic.
- Values are trusted. A wrong value in a due job's result, or in a checkpoint, gives a wrong answer with no warning. So can a result or a checkpoint from another run with the same id.
- The rules for whole runs and limits cover saving and then resuming at once. They don't cover a crash that goes back to an older checkpoint while later results are on their way. After that, more lists than the limit can be held.

### Whole runs
- For any `select` and any associative `combine`, the answer of a collection, a reduction or a scan is that of one sequential pass. For a collection or a scan, that's all that was taken, followed by what `finish()` gives.
- A fold's answer is never none. If its functions meet the two conditions under "Your functions", it's what adding each item in turn to `empty` gives.
- A histogram of 256 bins that's built by `fold` counts each item once, in its own bin, however the bins are chosen.
- From any point, a run can be finished in *rounds*: run all that `jobs()` returns with no limit, and repeat. That comes to an end, no result is refused, and `finish()` then answers. The proof runs a round's jobs one after another, and not on threads.

Those hold for every policy and every order of jobs. At any point, you may run a job again, ask for jobs with any `limit` and `first`, take values, save and resume, or offer a result for a job that isn't due.

### Requests with a limit
- `jobs(limit: n)` returns exactly the due jobs that the limit allows, in order. With `first: k`, it returns exactly the first k of those, or all of them if there are fewer.
- If a new collection or scan is only given the results of jobs that came with a limit of n, it never holds more than n pieces' lists. That counts lists, and not memory: a scan also holds its pieces' totals, whatever the limit.
- Straight after `take_ready()`, a request with any `limit` and `first` gives a job, unless the run is finished.

### Saving and resuming
- Resuming from a coordinator's checkpoint, with the same name, source and policy, gives an identical coordinator, so long as at most 2^62 values have been taken. Writing it as JSON or bytes, and reading it back, is only tested.
- No checkpoint causes a panic, however damaged it is. It's either refused, or gives a coordinator that can be offered any results, have its values taken after each, and be finished in rounds.
- A checkpoint is refused as another run's exactly when its run's id differs.

### Single calls
- `range` and `items` hold exactly the items that they're given, and splitting them doesn't lose, repeat or reorder one.
- A result is accepted exactly when it has the run's id and its job is due. In a scan, it also has to be of that job's kind: a total or a list. A refusal changes nothing.
- A result from another coordinator is only accepted if the two have the same name and as many items. If they have the same source, it was also cut into the same pieces.
- `accept` returns each job that has just become due, once, and no other.
- Until a run is finished, `jobs()` with no limit isn't empty. `finish()` fails exactly when some job has no result.
- `take_ready()` returns exactly the ready values, adds their number to `values_taken`, keeps no taken piece, and doesn't change which jobs are due or have results.
- A scan has at most four jobs for each piece.

### Panics
- `accept` never panics, whatever id, kind or value a result has. Nor do `jobs()`, `finish()` and `finish_in_parts()`.
- Nor does making a coordinator over a range or a list, or running its jobs. So although `stet add` counts guards and calls of `panic` in the package, these calls never trip one.
- That leaves out a panic in a source of your own, running out of memory or stack, and an answer with more values than an Int can count.
- These mistakes are checked at run time, and do panic: a `limit`, a `first` or a policy's number below 1, and a `range` with more items than an Int can count.

## What's only tested
`stet test --scripts` checks these on examples and generated inputs:
- A job passes on the first failure of `select`, `add` or `combine`, and can then be run again.
- Answers are right with other types of value, with sources of your own, and with workers that race, with a limit or without.
- Pieces have even sizes, and a policy gets as many as it asks for.
- A new coordinator with the same name, source and policy accepts an earlier one's results.
- Jobs, results and checkpoints read back from JSON and bytes, and a result that's cut short doesn't.
- A checkpoint is refused as damaged exactly when no run could have given it, and never resumes as another kind. Every combination of marks is tried for runs of up to three or four pieces.
- `progress()` returns the right numbers, and `Unfinished` counts the jobs that are left.
- A result is freed once no job needs it. Long runs, requests and checkpoints stay within bounds on their time, memory and size.
- A scan calls `select` at most twice for each item, and `combine` at most twice for each item and once more for each piece.
- A `limit`, a `first` or a policy's number of 0 does panic.
- The offsets demo survives crashes and power cuts, and it and the long run above refuse what they're said to.
- A program that adds the package can be released, whichever one of its calls it makes. Unless the program has claims of its own, its release proves none of the package's again. `stet prove deps` does.

Nothing checks that `combine` is associative, that a fold's functions meet its conditions, or that a worker's result is the right value for its job.

## Speed
bench/main.stet times each kind of run against a plain loop, on 50 million items. On four cores, a sum or a histogram was three to four times as fast as the loop. A filter or a scan with cheap functions is limited by memory, and only beat the loop with `finish_in_parts`.

Coordination costs under a microsecond for each job that you're given, apart from copying large values. With a limit, test/time_large_limited_runs.stet scans 100 million integers in a million pieces in under 2 s.
