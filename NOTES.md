# Notes

## Open questions about the spec
- **What makes a result "unknown"?** A result from another computation can look just like one of
  this computation's. The package is pure, and can't make up a unique id, so the caller names each
  run. A result is refused if its run had another name, size of source or number of pieces wanted.
  Two runs that agree on all three can't be told apart, even if their items, functions or starts
  differ, and mixing their results gives a wrong answer with no warning. For example, a sum of
  `range(100, 200)` accepts a result from one of `range(0, 100)` with the same name and policy. A
  hash of the source would catch other items, but it would cost a pass over a list, and each source
  would have to supply one.
- **Are workers trusted?** Yes. A result with a due job's id and kind is accepted whatever its value,
  so a scan that's sent an empty list for a piece leaves that piece out. The coordinator never has
  the functions, so checking a value would mean running each job on a second worker.
- **Is adding Ints associative?** It's taken to be only while no partial sum overflows. One pass can
  add up -5, the largest Int and 1, but in two pieces the caller's `a + b` panics. The spec only
  warns of floats. No split can avoid this in general, so such a caller has to add in an i128.
- **Is a scan inclusive or exclusive?** It's inclusive, with an optional start that counts as one
  more value in front. A start of 0 over record sizes gives each record's offset, and then the end.
- **Does an operation need an identity?** The spec says "any associative operation", so it doesn't.
  A reduction of no values answers none.

## Rules that must always hold
1. I get the answer of one sequential pass, however the source was split and in whatever order the
   jobs finished, even if my operation isn't commutative.
2. Splitting never loses, repeats or reorders an item.
3. A duplicate or unknown result is refused, and changes nothing.
4. A job is released once, as soon as the results that it needs are in, and never before.
5. I'm never left waiting: until there's an answer, there's a job to run.
6. I never get an answer that leaves out a job.
7. A scan costs me at most two passes over the source, and a few combinations for each piece.
8. If one of my functions fails, its job fails the same way. It never gives a result instead.
9. No result that I pass to a coordinator makes it panic, then or later.

## Other rules
- A result for a job that hasn't been released yet is refused as unknown. So is a scan's result of
  the wrong kind, such as a list for a job that gives a total.
- An empty source still has one piece, and so one job.
- A range whose end isn't above its start is empty. One with more items than an Int can count is
  the caller's mistake, and panics.
- The same name, source, policy and start always give the same jobs. So a new coordinator accepts an
  earlier one's results again, if they're given in the order in which they were accepted. If the
  source's size or the number of pieces wanted has changed, it refuses them all as unknown.
- A reduction by `fold` answers `empty` for an empty source, and not none.
- In a scan, an item that's filtered out has no running total.
