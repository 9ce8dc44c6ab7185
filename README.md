# splitjobs
Turns maps, filters, reductions and prefix scans into jobs that you run wherever you like, in any order. The answer is that of one sequential pass. Jobs are plain data, and you supply the functions when you run each one. The package starts no threads and needs no permissions.

Add it to a program with `stet add DIR local/splitjobs`, where DIR is this folder.

```stet
import local/splitjobs { Items, Range, Reduction, Scan, items, range }
import parallel

fn square_if_odd(n: Int) -> Int? { if n % 2 == 1 { n * n } else { none } }
fn add(a: Int, b: Int) -> Int { a + b }

fn main() {
  // Run jobs one at a time. Each result that's accepted may release more.
  var sum = Reduction<Range, Int>.new("odd squares", range(0, 1000), :pieces(8))
  var pending = sum.jobs()
  while pending.pop() is some(job) { pending.append(sum.accept(job.run(square_if_odd, add))) }
  Console.print("{sum.finish() else 0}")  // 166666500

  // Or run all of the jobs that are ready on threads, until there's an answer.
  var offsets = Scan<Items<Int>, Int>.new("offsets", items([5, 3, 9]), :piece_size(2), start: 0)
  while not offsets.is_finished() {
    results = parallel.map(offsets.jobs(), job => job.run(size => size, add))
    for done in take results { _ = offsets.accept(done) }
  }

  Console.print("{offsets.finish()}")  // [0, 5, 8, 17]
}
```

demo/main.stet builds a histogram, finds the offsets of a text's lines, and sends jobs to a worker as JSON. Build it with `stet build demo/main.stet -o tmp/demo`, and run `tmp/demo`.

## Coordinators
Make one with `new(name, source, policy)`. S is the source's type, and A is the type of your values. **Give each run its own name.** A result is refused if its run had another name, a source of another size, or a policy that asked for another number of pieces. But only the name can show that the items, the functions or a scan's `start` were different.

| Coordinator | Run a job with | The answer |
|-|-|-|
| `Collection<S, A>` | `job.run(select)` | The values, in source order. |
| `Reduction<S, A>` | `job.run(select, combine)` | The values combined, or none if there are none. |
| | `job.fold(empty, add, combine)` | The same, with items added to a total in place, as for a histogram. |
| `Scan<S, A>` | `job.run(select, combine)` | The running totals. An optional `start` counts as one more value, in front. |

| Call | What it does |
|-|-|
| `jobs()` | Returns the jobs that have been released and have no result yet. Call it to begin, or to make lost jobs again. It makes every one of them, so don't call it for each result. |
| `jobs(limit: n)` | For a Collection or a Scan: the same, but a job that lists a piece is left out unless that piece is among the first n that haven't been taken. n has to be at least 1. |
| `jobs(limit: n, first: k)` | Returns the first k of those jobs, or all of them if there are fewer. Use it whenever you'll run only some. k has to be at least 1, and the limit can be left out. |
| `accept(result)` | Returns the jobs that the result unblocks (a Collection has none). Or it fails with `:duplicate` or `:unknown`, and changes nothing. If you retry jobs, catch that. |
| `is_finished()` | Says whether every job has a result. |
| `progress()` | Returns `jobs_done`, which counts the jobs that have results, and `job_count`, which counts all of the run's jobs. |
| `take_ready()` | For a Collection or a Scan: removes and returns the values that are ready. The field `values_taken` counts all that have been taken. |
| `checkpoint()` | Returns a `Checkpoint<A>`, from which `resume(name, source, policy, checkpoint)` makes the coordinator again. |
| `finish()` | Returns the answer, less what's been taken, or fails with `Unfinished`. A Collection and a Scan also have `finish_in_parts()`, which skips joining the pieces' lists. |

## Long runs
This writes offsets as they come, and carries on after a restart. If your package.stet has limits, `may edit` has to list its two files.

```stet
import bytes
import io
import local/splitjobs { BadCheckpoint, Checkpoint, Range, Scan, range }

type OutputCutShort {}

OutputCutShort is Shown {
  fn text(self) -> Text { "the output lacks offsets that the checkpoint counts" }
}

fn record_size(record: Int) -> Int? { 20 + record % 7 }

fn resume_or_begin(records: Range) -> Scan<Range, Int> {
  if not io.exists("saved") { return Scan.new("offsets", records, :pieces(1000), start: 0) }
  saved = bytes.try_decode<Checkpoint<Int>>(io.read("saved")) else fail BadCheckpoint.damaged
  Scan.resume("offsets", records, :pieces(1000), saved)
}

fn main() {
  var run = resume_or_begin(range(0, 100_000_000))
  if (io.stat("offsets")?.size else 0) / 8 < run.values_taken { fail OutputCutShort {} }
  output = io.open_to_write("offsets")
  output.resize(run.values_taken * 8)  // What was written after the checkpoint is taken again.

  while not run.is_finished() {
    // At most 8 pieces' offsets are ever held, whatever order these jobs finish in.
    jobs = run.jobs(limit: 8, first: 16)
    for job in jobs { _ = run.accept(job.run(record_size, (a, b) => a + b)) }

    at = run.values_taken * 8
    var packed = List<u8>()
    for offset in run.take_ready() { packed.put_be64(u64(offset)) }
    output.write_at(at, packed)
    output.sync()  // The offsets have to be on the disk before a checkpoint counts them.
    io.save("saved", bytes.encode(run.checkpoint()))
  }

  io.remove("saved")
}
```

**That only refuses an output that's missing or too short.** If the output was edited, or replaced by one that's long enough, it carries on and leaves wrong offsets.

demo/offsets.stet does the same for a file's lines, on threads, and saves checksums with its checkpoint. It refuses to resume if the records' contents differ, or if the offsets that the checkpoint counts aren't the ones in the output. It also refuses an output or a checkpoint that's the records' own file, or a link to it. A refusal says why, exits with 1 and changes no file. To give up a run and begin again, remove its checkpoint.

- **Taking.** The ready values are those that haven't been taken, in source order, up to the first piece whose list hasn't been accepted. There may be none. A scan's start is ready from the beginning, and counts as a value. Taking changes no job, and the coordinator doesn't keep what's taken, except for a start that a job still needs.
- **A limit** keeps lists from piling up behind a slow worker. If you only run jobs that you got with a limit of n, then the coordinator holds at most n pieces' lists. A piece counts until it's taken, even if it has no values, so take before you ask. Otherwise you may get no jobs from a run that isn't finished. A scan's start doesn't count, and its first passes and combinations are never left out.
- **A limit is only for that request.** `accept` still takes the result of a job that was left out, and still returns every job that it unblocks. So to stay within a limit, ignore those, and ask again. You're given the jobs that are still running too, so skip the ids that you've handed out. To keep w workers busy, ask with `first: w`.
- **A checkpoint** can be written with `json` or `bytes` if A can. It has a mark for each job, and only the values that a job or the rest of the answer needs. It holds a scan's start, and never the source.
- **Resuming** gives the coordinator as it was, so results that were on their way are accepted, even those that are beyond a limit at that checkpoint. It fails with `:other_run` if the name, the source's size or the number of pieces wanted differs. Otherwise it fails with `:damaged` if no run of that kind could have been in that state. The values in a checkpoint are trusted, as a worker's are.
- **Cost.** You can call `take_ready()` and `progress()` after every result. But `checkpoint()` looks at the whole plan, and copies the values that are held. So take first, and in many pieces, save far less often than this example does.
- **A request costs as much as the jobs that it returns.** Each holds a copy of its piece and of the totals that it needs, and finding it takes at most logarithmic time. Even with a limit, a scan can return a job for every piece, since its first passes and combinations are never left out. So either run all that you're given before you ask again, or say how many you want with `first`. Then a run's time, apart from saving, grows about linearly with its pieces. If you ask for them all and run only a few, it can grow with their square.

## Functions
- `select` is the whole chain of maps and filters: it returns an item's value, or none to drop the item. To add a stage, call it from `select`, with `try` if it can drop an item. No list is built between stages. To go on from a scan or a collection, make `items(answer)` the next run's source.
- `combine` has to be associative. It needn't be commutative or have an identity, since its first argument is always the earlier one.
- For `fold`, `combine(total, empty)` has to equal `total`, and adding an item to the second argument of `combine` has to give the same as adding it to the result. A histogram meets both.
- Give all of a run's jobs the same functions. If one fails, `run` or `fold` passes the failure on, and the job can be run again.
- A sum of floats can vary with the split, though not with the order in which jobs finish. Likewise, a sum of Ints that comes near their limits can overflow in one split and not in another.

## Sources and splitting
`range(start, end)` has the integers up to `end`, which is left out, and `items(list)` has a list's items, which its pieces share. For a type of your own, write `size`, `split_off` and `each` in a line for `Splittable`, as demo/lines.stet does. Its pieces have to give the same items wherever it's cut, and the package can't check that.

The policy `:pieces(n)` makes up to n pieces, and `:piece_size(n)` makes as few as keep each within n items. Your own source may cut elsewhere or refuse to, which only makes the pieces uneven. A few pieces for each worker is usually enough.

Jobs and results can be written with `json` or `bytes`, if S and A can. A job from `items` is written with only its own items.

## What's proved
A job is *due* if it has been released and has no result yet. A run's *id* is its name, its source's size and the number of pieces wanted.

The rules below share these gaps:
- **Types.** They're proved for ranges and lists of Int, with values that are Ints. A fold's total is a list of Ints, or the histogram below.
- **Your functions** are assumed to return, and never to fail or panic.
- **Values are trusted.** A wrong value in a due job's result, or in a checkpoint, gives a wrong answer with no warning. So can a result or a checkpoint from another run with the same id.
- **Restarts.** The rules for whole runs and limits cover saving and then resuming at once. They don't cover a crash that goes back to an older checkpoint while later results are on their way. After that, more lists than the limit can be held.

Of whole runs (proved.stet):
- For any `select` and any associative `combine`, the answer of a collection, a reduction or a scan is that of one sequential pass. For a collection or a scan, that's all that was taken, followed by what `finish()` gives.
- A fold's answer is never none. If its functions meet the two conditions under Functions, it's what adding each item in turn to `empty` gives.
- A histogram of 256 bins that's built by `fold` counts each item once, in its own bin, however the bins are chosen.
- From any point, a run can be finished in *rounds*: run all that `jobs()` returns with no limit, and repeat. That comes to an end, no result is refused, and `finish()` then answers. The proof runs a round's jobs one after another, and not on threads.

Those hold for every policy and every order of jobs. At any point, you may run a job again, ask for jobs with any `limit` and `first`, take values, save and resume, or offer a result for a job that isn't due.

Of limits:
- `jobs(limit: n)` returns exactly the due jobs that the limit allows, in order. With `first: k`, it returns exactly the first k of those, or all of them if there are fewer.
- If a new collection or scan is only given the results of jobs that came with a limit of n, it never holds more than n pieces' lists. That counts lists, and not memory: a scan also holds its pieces' totals, whatever the limit.
- Straight after `take_ready()`, a request with any `limit` and `first` gives a job, unless the run is finished.

Of checkpoints:
- Resuming from a coordinator's checkpoint, with the same name, source and policy, gives an identical coordinator, so long as at most 2^62 values have been taken. Writing it as JSON or bytes, and reading it back, is only tested.
- No checkpoint causes a panic, however damaged it is. It's either refused, or gives a coordinator that can be offered any results, have its values taken after each, and be finished in rounds.
- A checkpoint is refused as another run's exactly when its run's id differs.

Of single calls:
- `range` and `items` hold exactly the items that they're given, and splitting them doesn't lose, repeat or reorder one.
- A result is accepted exactly when it has the run's id and its job is due. In a scan, it also has to be of that job's kind: a total or a list. A refusal changes nothing.
- A result from another coordinator is only accepted if the two have the same name and as many items. If they have the same source, it was also cut into the same pieces.
- `accept` returns each job that has just become due, once, and no other.
- Until a run is finished, `jobs()` with no limit isn't empty. `finish()` fails exactly when some job has no result.
- `take_ready()` returns exactly the ready values, adds their number to `values_taken`, keeps no taken piece, and doesn't change which jobs are due or have results.
- A scan has at most four jobs for each piece.

Of panics:
- `accept` never panics, whatever id, kind or value a result has. Nor do `jobs()`, `finish()` and `finish_in_parts()`.
- Nor does making a coordinator over a range or a list, or running its jobs. So although `stet add` counts guards and calls of `panic` in the package, these calls never trip one.
- That leaves out a panic in a source of your own, running out of memory or stack, and an answer with more values than an Int can count.
- These mistakes are checked at run time, and do panic: a `limit`, a `first` or a policy's number below 1, and a `range` with more items than an Int can count.

## What's only tested
- A job passes on the first failure of `select`, `add` or `combine`, and can then be run again.
- Other types of value, sources of your own, and workers that race, with a limit or without.
- The sizes of pieces, and that a policy gets as many as it asks for.
- A new coordinator with the same name, source and policy accepts an earlier one's results.
- JSON and bytes, including checkpoints, and results that are cut short.
- A checkpoint is refused as damaged exactly when no run could have given it, and never resumes as another kind. Every combination of marks is tried for runs of up to three or four pieces.
- The numbers that `progress()` returns, the memory and time of long runs and of requests, and a checkpoint's size.
- demo/offsets.stet survives crashes and power cuts, and it and the long run above refuse what they're said to.
- A program that adds the package can be released, whichever one of its calls it makes. Unless the program has claims of its own, its release proves none of the package's again. `stet prove deps` does.
- A result is freed once no job needs it, and `Unfinished` counts the jobs that are left.
- A scan's cost: it calls `select` at most twice for each item, and `combine` at most twice for each item and once more for each piece.

Nothing checks that `combine` is associative, that a fold's functions meet its conditions, or that a worker's result is the right value for its job.

bench/main.stet times each kind of run against a plain loop, on 50 million items. On four cores, a sum or a histogram was three to four times as fast as the loop. A filter or a scan with cheap functions is limited by memory, and only beat the loop with `finish_in_parts`. Coordination costs under a microsecond for each job that you're given, apart from copying large values. With a limit, test/time_large_limited_runs.stet scans 100 million integers in a million pieces in under 2 s.
