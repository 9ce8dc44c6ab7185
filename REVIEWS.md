# Reviews

## 2027-01-06, at a99a0ff
One bug, of speed. The package gave no wrong answer to a caller that kept to its rules.

### Bug: with a limit, a scan in many pieces takes minutes where seconds would do
```stet
var run = Scan<Range, Int>.new("s", range(0, 100_000_000), :pieces(1_000_000))
while not run.is_finished() {
  for job in run.jobs(limit: 8) {
    _ = run.accept(job.run(n => n, (a, b) => a + b))
    _ = run.take_ready()
  }
}
```

This should take a few seconds, as it does with no limit. The jobs are the same, and it runs all that it's given before it asks again. The owner has asked for runs in a million pieces (the ticket in fb0214c), and for long runs to use a limit. README.md says that a scan's request looks at every first pass and combination, but also that coordination costs under a microsecond for each job.

It was stopped, unfinished, after 500 s. Twice as many pieces take four times as long:

| Pieces | No limit | Limit of 8 | Limit of 1 |
|-|-|-|-|
| 10,000 | | 0.2 s | |
| 100,000 | 0.7 s | 7.3 s | 62 s |
| 200,000 | | 31 s | |
| 1,000,000 | 3.5 s | over 500 s | |

A collection in a million pieces, with a limit of 8, takes 0.2 s.

### For the owner to decide
Each of these was seen, and could hurt a user, but is a named gap or may be wanted. The worst are first.

1. **README.md's long run writes zeros if its output is gone.** Kill it, delete `offsets`, and run it again. It exits with 0, and the file has its full size, but the first 12,000,001 offsets were 0. The README only says that the demo checks for this. Should the example that people copy check too?
2. **demo/offsets.stet resumes over other records of the same size.** Kill it on 3,000,000 lines of `abc`. Then give it another file, of 2,000,000 lines of `abcde`, with the same output and checkpoint. The right answer is 2,000,001 offsets: 0, 6, 12, and so on. It exited with 0 and left 2,160,001, which began 0, 4, 8. Sorting a file between the kill and the restart also gave a wrong answer. How the package tells runs apart is settled, but the README says to give each run its own name, and the demo calls them all "offsets".
3. **A checkpoint that's damaged on the disk can give a wrong answer.** Scan 5, 3, 9, 2, 4, 1 from 100 in three pieces. Run the three jobs that a limit of 1 gives, take, and save as bytes. Of 544 flips of one bit, 19 resumed with wrong totals or a wrong `values_taken`. That values are trusted is settled, but neither example guards its file.
4. **The demo overwrites its input** if OUTPUT is the records' file, or a link to it. It exits with 0, and the records are gone.
5. **The demo's offsets aren't positions in a file that has CR LF or a byte order mark.** `ab\r\ncd\r\nef\r\n` gives 0, 3, 6, 9, where the lines begin at 0, 4, 8 and end at 12. Its top comment says that an ending counts as one byte, but the README doesn't.
6. **A histogram in an array, as in demo/main.stet, takes memory for every job.** With `[Int; 65536]` in 1,000 pieces, `new` alone takes 1,045 MB, and running one job at a time peaks at 2 GB. With a `List<Int>`, the same run stays under 15 MB. The README only says that a result is freed once no job needs it.
7. **A limit doesn't hold across an older checkpoint,** which is the open question in NOTES.md. Collect in five pieces with a limit of 2, and save at once. Accept and take pieces 1 and 2, hand out 3 and 4, and go back to the checkpoint. Accept 3, 4 and 2: three lists are held.

### What else was tried
All of this was right. The package was called from a separate program that had added it with `stet add`.
- 30,000 random runs of each kind against a plain loop, joining odd text, with filters and the largest Int as a policy or a limit. The scans also went through JSON, repeated each result, and went back to older checkpoints with results on their way.
- Ranges at both ends of the Ints, infinities and NaN through JSON, a start whose value is none, a checkpoint cut short at each byte, and a reduction's bytes offered to a collection.
- The ticket's case 7, joining 34 MB of text in 100,000 pieces, and checkpoints of 20 million values and of a million pieces.
- Both of the README's examples, with the long one killed three times.
- demo/offsets.stet, killed 13 times, run twice at once, and given empty, invalid or grown input, a line of 10 MB, and an output or a checkpoint that was cut short.
