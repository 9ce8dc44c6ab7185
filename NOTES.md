# Notes

## Open questions about the spec
None.

## Rules that must always hold
1. I get the answer of one sequential pass, however the source was split and in whatever order the
   jobs finished, even if my operation isn't commutative.
2. Splitting never loses, repeats or reorders an item.
3. A duplicate or unknown result is refused, and changes nothing.
4. A job is released once, as soon as the results that it needs are in, and never before.
5. I'm never left waiting: until there's an answer, there's a job to run. If a limit leaves out
   every job, then a piece is ready to take, and once I've taken it, any limit gives me a job.
6. I never get an answer that leaves out a job.
7. A scan costs me at most two passes over the source, and a few combinations for each piece.
8. If one of my functions fails, its job fails the same way. It never gives a result instead.
9. No result that I pass to a coordinator makes it panic, then or later.
10. Everything that I take, followed by what finishing gives, is exactly the sequential answer,
    whenever I take.
11. Saving and resuming at any point, however often, changes nothing that I can observe afterward.
12. Any checkpoint is either refused, or gives a coordinator that never panics and can be run to its
    end.
13. If I run only jobs that I got with a limit of N, and take what's ready before each request, the
    coordinator never holds more than N pieces' lists, unless I go back to an older checkpoint.
14. Whatever limits I give, every job that I get is due, and the answer is the same.
15. The package never stops my program's release, whichever of its calls I use.
16. However its records or output changed before a restart, the offsets demo either refuses or ends
    with the right offsets. It never changes my records.
17. If I ask for jobs as documented, a limited run's time, apart from saving, grows about linearly
    with its pieces.

## Other rules
- After going back to an older checkpoint, results that were on their way are accepted, even beyond
  the limit.
- A limited request may give no jobs while a piece is waiting to be taken.
- The offsets demo knows its records by their contents, so it resumes on a copy under another name.
  It drops whatever follows the counted offsets in its output, and refuses a checkpoint that has no
  checksums as damaged.
- Runs are told apart by their name, size of source and number of pieces wanted, and by nothing
  else. So a sum of `range(100, 200)` accepts a result or a checkpoint from one of `range(0, 100)`
  with the same name and policy.
- Workers are trusted. A result with a due job's id and kind is accepted whatever its value, and so
  is a value in a checkpoint.
- Adding Ints counts as associative only while no partial sum overflows. One pass can add up -5, the
  largest Int and 1, but in two pieces the caller's `a + b` panics. Such a caller adds in an i128.
- A scan is inclusive, with an optional start that counts as one more value in front.
- An operation needs no identity. A reduction of no values answers none.
- A result for a job that hasn't been released yet is refused as unknown. So is a scan's result of
  the wrong kind, such as a list for a job that gives a total.
- An empty source still has one piece, and so one job.
- A range whose end isn't above its start is empty. One with more items than an Int can count is
  the caller's mistake, and panics.
- The same name, source, policy and start always give the same jobs. So a new coordinator accepts an
  earlier one's results again, if they're given in the order in which they were accepted. If the
  source's size or the number of pieces wanted has changed, it refuses them all as unknown.
- A reduction by `fold` answers `empty` for an empty source, and not none.
- In a scan, an item that's filtered out has no running total.
- A repeated result for a taken piece is still a duplicate, and so is one that was accepted before
  the checkpoint that a run was resumed from.
- Finishing in parts gives no part for a taken start or piece. A piece with no values is taken like
  any other, and until then it has an empty part.
- A scan's start that's been taken is kept, and saved, until the first piece's jobs are done.
- A checkpoint that holds a value that nothing needs is damaged.
- A checkpoint of another kind of run is damaged. It's only another run's if the name, the source's
  size or the number of pieces wanted differs.
- A checkpoint that counts more than 2^62 taken values is damaged. Up to that, once a piece has been
  taken, the count is trusted as the values are.
