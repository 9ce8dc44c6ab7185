// Divides maps, filters, reductions and prefix scans into jobs that the caller runs wherever it
// likes, in any order. The answer is that of one sequential pass.

pub module

part sources, splitting
