# Notes

## Open questions about the spec
None.

## Rules that must always hold
1. I get the answer of one sequential pass, with no job left out, even if my operation isn't
   commutative. That holds however the source was split, in whatever order the jobs finished,
   whatever limits I give and whenever I take. The answer is everything that I take, followed by
   what finishing gives.
2. Splitting never loses, repeats or reorders an item.
3. A duplicate or unknown result is refused, and changes nothing. No result that I pass to a
   coordinator makes it panic, then or later.
4. A job is released once, as soon as the results that it needs are in, and never before. Every job
   that I get is due, whatever limits I give.
5. A limit bounds what's held, and never leaves me waiting. Until there's an answer, there's a job
   to run. A limit may leave out every job, but only while a piece is ready to take, and once I've
   taken it, any limit gives me a job. If I run only jobs that I got with a limit of N, and take
   what's ready before each request, the coordinator never holds more than N pieces' lists, unless I
   go back to an older checkpoint. Then results that were on their way are accepted, even beyond the
   limit.
6. A scan costs me at most two passes over the source, and a few combinations for each piece.
7. If I ask for jobs as documented, a limited run's time, apart from saving, grows about linearly
   with its pieces.
8. If one of my functions fails, its job fails the same way. It never gives a result instead.
9. Saving and resuming at any point, however often, changes nothing that I can observe afterward.
   Any checkpoint at all is either refused, or gives a coordinator that never panics and can be run
   to its end.
10. The package never stops my program's release, whichever of its calls I use.
11. However its records or output changed before a restart, the offsets demo either refuses or ends
    with the right offsets. It never changes my records.

## Other rules
- A range whose end isn't above its start is empty. An empty source has one piece, and so one job.
- A result for a job that hasn't been released yet is refused as unknown. So is a scan's result of
  the wrong kind, such as a list for a job that gives a total. A repeated result is a duplicate,
  even if its piece has been taken or the run has been resumed since.
- The same name, source, policy and start always give the same jobs. So a new coordinator accepts an
  earlier one's results again, if they're given in the order in which they were accepted. If the
  run's id has changed, it refuses them all as unknown.
- Finishing in parts gives no part for a taken start or piece. A piece with no values has an empty
  part until it's taken.
- A checkpoint is damaged if it's of another kind of run, holds a value that nothing needs, or
  counts more than 2^62 taken values. Up to that, once a piece has been taken, the count is trusted
  as the values are.
- The offsets demo knows its records by their contents, so it resumes on a copy under another name.
  It drops whatever follows the counted offsets in its output, and refuses a checkpoint that has no
  checksums as damaged.
