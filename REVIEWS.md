# Reviews

## 2027-01-06, at a99a0ff
One bug, of speed. The package gave no wrong answer to a caller that kept to its rules.

### Bug: with a limit, a scan in many pieces takes minutes where seconds would do
```stet
var run = Scan<Range, Int>.new("s", range(0, 100_000_000), :pieces(1_000_000))
while not run.is_finished() {
  for job in run.jobs(limit: 8) {
    _ = run.accept(job.run(n => n, (a, b) => a + b))
    _ = run.take_ready()
  }
}
```

This should take a few seconds, as it does with no limit. The jobs are the same, and it runs all that it's given before it asks again. The owner has asked for runs in a million pieces (the ticket in fb0214c), and for long runs to use a limit. README.md says that a scan's request looks at every first pass and combination, but also that coordination costs under a microsecond for each job.

It was stopped, unfinished, after 500 s. Twice as many pieces take four times as long:

| Pieces | No limit | Limit of 8 | Limit of 1 |
|-|-|-|-|
| 10,000 | | 0.2 s | |
| 100,000 | 0.7 s | 7.3 s | 62 s |
| 200,000 | | 31 s | |
| 1,000,000 | 3.5 s | over 500 s | |

A collection in a million pieces, with a limit of 8, takes 0.2 s.

### For the owner to decide
Each of these was seen, and could hurt a user, but is a named gap or may be wanted. The worst are first.

1. **README.md's long run writes zeros if its output is gone.** Kill it, delete `offsets`, and run it again. It exits with 0, and the file has its full size, but the first 12,000,001 offsets were 0. The README only says that the demo checks for this. Should the example that people copy check too?
2. **demo/offsets.stet resumes over other records of the same size.** Kill it on 3,000,000 lines of `abc`. Then give it another file, of 2,000,000 lines of `abcde`, with the same output and checkpoint. The right answer is 2,000,001 offsets: 0, 6, 12, and so on. It exited with 0 and left 2,160,001, which began 0, 4, 8. Sorting a file between the kill and the restart also gave a wrong answer. How the package tells runs apart is settled, but the README says to give each run its own name, and the demo calls them all "offsets".
3. **A checkpoint that's damaged on the disk can give a wrong answer.** Scan 5, 3, 9, 2, 4, 1 from 100 in three pieces. Run the three jobs that a limit of 1 gives, take, and save as bytes. Of 544 flips of one bit, 19 resumed with wrong totals or a wrong `values_taken`. That values are trusted is settled, but neither example guards its file.
4. **The demo overwrites its input** if OUTPUT is the records' file, or a link to it. It exits with 0, and the records are gone.
5. **The demo's offsets aren't positions in a file that has CR LF or a byte order mark.** `ab\r\ncd\r\nef\r\n` gives 0, 3, 6, 9, where the lines begin at 0, 4, 8 and end at 12. Its top comment says that an ending counts as one byte, but the README doesn't.
6. **A histogram in an array, as in demo/main.stet, takes memory for every job.** With `[Int; 65536]` in 1,000 pieces, `new` alone takes 1,045 MB, and running one job at a time peaks at 2 GB. With a `List<Int>`, the same run stays under 15 MB. The README only says that a result is freed once no job needs it.
7. **A limit doesn't hold across an older checkpoint,** which is the open question in NOTES.md. Collect in five pieces with a limit of 2, and save at once. Accept and take pieces 1 and 2, hand out 3 and 4, and go back to the checkpoint. Accept 3, 4 and 2: three lists are held.

### What else was tried
All of this was right. The package was called from a separate program that had added it with `stet add`.
- 30,000 random runs of each kind against a plain loop, joining odd text, with filters and the largest Int as a policy or a limit. The scans also went through JSON, repeated each result, and went back to older checkpoints with results on their way.
- Ranges at both ends of the Ints, infinities and NaN through JSON, a start whose value is none, a checkpoint cut short at each byte, and a reduction's bytes offered to a collection.
- The ticket's case 7, joining 34 MB of text in 100,000 pieces, and checkpoints of 20 million values and of a million pieces.
- Both of the README's examples, with the long one killed three times.
- demo/offsets.stet, killed 13 times, run twice at once, and given empty, invalid or grown input, a line of 10 MB, and an output or a checkpoint that was cut short.

## 2027-01-06, a second review, at d0121a8
This looked where the first one didn't, and found two more bugs: one stops a caller's release, and one is of speed. The package again gave no wrong answer to a caller that kept to its rules. The first review's bug and questions still stand.

### Bug: a program that scans, and never resumes, can't be released
README.md's first example is such a program.

1. Run `stet new app tool`, and in app, `stet add DIR local/splitjobs`, as the README says.
2. Empty src/ and test/, and save the example, unchanged, as src/main.stet.
3. Run `stet release`.

That should write out/main, since SPEC.md asks for a package that other programs import, and the example has no claims of its own. With stet 20270105-b000e3838, it exits with 1, even with an empty cache:

```
deps/local.splitjobs/engine/board.stet:263: not proved: the prover wasn't run on it, because it assumes a claim that isn't confirmed
...
release: FAILED: the claim at deps/local.splitjobs/engine/board.stet:263 isn't proved.
```

The caller's `stet prove` and `stet prove --thorough` fail the same way. `stet build` works, and that program prints the right answers.

| The caller | `stet release` |
|-|-|
| A scan of `range(0, 10)`, read by `finish`, `finish_in_parts` or `take_ready` | Fails |
| The same with a limit, read by `take_ready` | Fails |
| That one, or the first example, with a needless call of `Scan.resume` | Passes |
| README.md's long run, which resumes | Passes |
| Just a reduction, or just a collection | Passes |

It's only seen from outside. The package's own `stet release` passes, and so do demo/main.stet's and the caller's `stet prove deps`. The example fails with the package from before limits too (9219c89), at scan.stet:271. Whether the fault is the package's or the toolchain's wasn't settled.

### Bug: with a limit, a scan of large values takes minutes in just 1,000 pieces
This finds the running histograms of 4,000 frames:
```stet
fn frame(n: Int) -> List<Int>? { List.filled(65_536, n % 2) }

fn add(take left: List<Int>, right: List<Int>) -> List<Int> {
  for bin, count in right { left[bin] += count }
  left
}

fn main() {
  var run = Scan<Range, List<Int>>.new("frames", range(0, 4000), :pieces(1000))
  while run.jobs(limit: 8).first() is some(job) {
    _ = run.accept(job.run(frame, add))
    _ = run.take_ready()
  }
}
```

It should take a second or two. The same jobs take 1.4 s if you run those that `accept` returns, and 2.5 s with `.last()` in place of `.first()`. Asking again after each result is what the ticket's case 7 does, and README.md says to stay within a limit by asking again. The 65,536 bins and 1,000 pieces are the owner's sizes (the ticket in fb0214c).

It took 187 s, and its answer was right. With one frame in each piece, 192 s of 194 s were spent in `jobs`, and running 16 jobs for each request, as the README's long run does, took 13 s in place of 0.7 s.

The first review's bug needs 100,000 pieces to show. This one depends on the size of the values, and takes 0.1 s with 8 bins, so try a fix on both.

### For the owner to decide
Each of these was seen, and could hurt a user, but is a named gap or may be wanted. The worst are first, and the numbers go on from the first review's.

8. **demo/offsets.stet resumes into any output that's long enough.** Let it finish on 20,000,000 lines of `abcde`, into `old`. Kill it partway through 20,000,000 lines of `abc`, and restart that with `old` as its output. The offsets should begin 0, 4, 8. It exited with 0, and the file had the right size and last offset, but began 0, 6, 12. So the demo's check, which item 1 suggests copying, misses an output that was replaced.
9. **A late result from a scan with another start gives a mix of the two.** Scan 5, 3, 9, 2, 4, 1 from 0 in three pieces. Begin again from 100 with the same name, and accept the earlier run's first result. The answer is 100, 105, 108, 17, 19, 23, 24. How runs are told apart is settled, and the README warns of it.
10. **A limit doesn't keep a scan of large values small.** The ticket takes first passes and combinations to have small results. With the histograms above, one in each piece, and a limit of 8, memory reached 1 GB, which is twice the whole answer. Saving after every 16 jobs gave checkpoints of up to 65 MB, and 14 GB in all.
11. **A source that cuts in the wrong place can defeat a limit.** One of 10,000,000 items that always cuts after its first 1,000 got 11 pieces from `:pieces(1000)`, and one had 9,990,000 items. One that says that its size is 0 got one piece. The answers were right, but nearly all of each was held at once. The README says that this "only makes the pieces uneven".
12. **`(a, b) => a + b` on text is very slow in a few pieces.** Joining 5,000,000 numbers in four pieces was stopped after 100 s. With `a.add(b)` on a `take` parameter, even one piece takes 0.2 s. A plain loop that calls the closure is just as slow, so it isn't the package's doing. But the README recommends a few pieces for each worker, and doesn't say that `combine` may edit its first argument.
13. **A fold's `empty` counts once for each piece.** Folding 0 to 3 from 100 by addition gives 106 in one piece and 406 in four, with no warning. That breaks the README's conditions, but it's what a sequential fold's first argument is often for.
14. **A policy that's worked out from a small input panics.** `:piece_size(list.size / 4)` does on three items. The README only names that at the end of "What's proved", and not beside the policies.

### What else was tried
All of this was right.
- 15 types of value, each in at least 1,000 random runs of each kind against a plain loop. Every job, result and checkpoint went through JSON and bytes, and the run was resumed after each result. They included optionals, u64s near their limit, i128s, Decimals, -0.0 and subnormal floats, Sets and Maps with their order, an empty record, and a minimum with many ties.
- A float sum and scan in 500 random orders, which always gave the same bits.
- Sources that cut only between blocks, or give the largest Int as their size.
- Histograms in arrays of up to 1,048,576 bins, on threads and through checkpoints, and a fold into a Map of 2,000,000 keys.
- A checkpoint of Ints read as one of text or of floats, which is refused.
- demo/offsets.stet on 4.4 GB, from a pipe, with odd paths, and with its checkpoint behind a link. It exits with 1 if its output is /dev/full, is replaced during the run or is also its checkpoint, or if its checkpoint is its input or is in a missing folder. It refuses a pipe as its output.
