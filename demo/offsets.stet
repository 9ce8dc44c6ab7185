// Writes the offsets of a file's lines as they're found, as 8-byte big-endian numbers. Each line
// counts with one byte for its ending. If it's stopped, the same command carries on from its last
// checkpoint, unless the records or the offsets that it had written have changed.
import bytes { Bytes }
import crc
import io
import parallel
import splitjobs { BadCheckpoint, Checkpoint, Policy, Scan }
import ./lines { Lines }

const policy: Policy = :pieces(1000)
const jobs_per_checkpoint = 16
const max_pieces_held = 8
const offset_size = 8

type Problem = usage | overwrites_records | records_changed | output_changed

Problem is Shown {
  fn text(self) -> Text {
    match self {
      :usage => "usage: offsets RECORDS OUTPUT CHECKPOINT"
      :overwrites_records => "writing the output or the checkpoint would overwrite the records"
      :records_changed => "the records have changed since the checkpoint was saved"
      :output_changed => "the output lacks offsets that the checkpoint counts"
    }
  }
}

// The package can't tell records of one size apart, and never sees the output. So the checkpoint's
// file also has checksums of the records, and of the offsets that the run has taken.
data Checksums { records: u64, offsets: u64 }
data Saved { checksums: Checksums, run: Checkpoint<Int> }

Saved is Bytes

fn resume_or_begin(take records: Text, checkpoint: Path) -> (Scan<Lines, Int>, Checksums) {
  checksums = Checksums { records: crc.crc64(0, records), offsets: 0 }
  if not io.exists(checkpoint) {
    return (Scan.new("offsets", Lines(records), policy, start: 0), checksums)
  }

  saved = bytes.try_decode<Saved>(io.read(checkpoint)) else fail BadCheckpoint.damaged
  if saved.checksums.records != checksums.records { fail Problem.records_changed }
  (Scan.resume("offsets", Lines(records), policy, saved.run), saved.checksums)
}

// Opens the output, if it begins with `count` offsets that have this checksum, and keeps only
// those. Any that were written after the checkpoint will be taken again.
fn open_output(output: Path, count: Int, checksum: u64) -> io.File {
  // This comes first, since opening a missing file would create it.
  if (io.stat(output)?.size else 0) / offset_size < count { fail Problem.output_changed }

  file = io.open_to_write(output)
  var found: u64 = 0
  file.read_with(max_bytes: count * offset_size, chunk => found = crc.crc64(found, chunk))
  if found != checksum { fail Problem.output_changed }

  file.resize(count * offset_size)
  file
}

fn write_offsets(take records: Text, output: Path, checkpoint: Path) {
  var (run, checksums) = resume_or_begin(records, checkpoint)
  file = open_output(output, run.values_taken, checksums.offsets)

  while not run.is_finished() {
    // The limit bounds the offsets that are in memory, whatever order the jobs finish in.
    jobs = run.jobs(limit: max_pieces_held, first: jobs_per_checkpoint)
    results = parallel.map(jobs, job => job.run(line => some(line.size + 1), (a, b) => a + b))
    for done in take results { _ = run.accept(done) }

    at = run.values_taken * offset_size
    var packed = List<u8>()
    for offset in run.take_ready() { packed.put_be64(u64(offset)) }
    file.write_at(at, packed)
    checksums.offsets = crc.crc64(checksums.offsets, packed)

    // The offsets have to be on the disk before a checkpoint counts them.
    file.sync()
    io.save(checkpoint, bytes.encode(Saved { checksums, run: run.checkpoint() }))
  }

  io.remove(checkpoint)
}

fn main() {
  [records, output, checkpoint] = Env.args() else fail Problem.usage
  if [output, checkpoint].any(written => io.is_same_file("{records}", "{written}")) {
    fail Problem.overwrites_records
  }

  write_offsets(io.read_text("{records}"), "{output}", "{checkpoint}")
}
