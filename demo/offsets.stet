// Writes the offsets of a file's lines as they're found, as 8-byte big-endian numbers. Each line
// counts with one byte for its ending. If it's stopped, the same command carries on from its last
// checkpoint.
import bytes
import io
import parallel
import splitjobs { BadCheckpoint, Checkpoint, Policy, Scan }
import ./lines { Lines }

const policy: Policy = :pieces(1000)
const jobs_per_checkpoint = 16
const max_pieces_held = 8
const offset_size = 8

type Problem = usage | output_cut_short

Problem is Shown {
  fn text(self) -> Text {
    match self {
      :usage => "usage: offsets RECORDS OUTPUT CHECKPOINT"
      :output_cut_short => "the output lacks offsets that the checkpoint counts"
    }
  }
}

fn resume_or_begin(take records: Lines, checkpoint: Path) -> Scan<Lines, Int> {
  if not io.exists(checkpoint) { return Scan.new("offsets", records, policy, start: 0) }
  saved = bytes.try_decode<Checkpoint<Int>>(io.read(checkpoint)) else fail BadCheckpoint.damaged
  Scan.resume("offsets", records, policy, saved)
}

fn write_offsets(take records: Lines, output: Path, checkpoint: Path) {
  var run = resume_or_begin(records, checkpoint)

  // Offsets that were written after the checkpoint will be taken again.
  file = io.open_to_write(output)
  if file.size() / offset_size < run.values_taken { fail Problem.output_cut_short }
  file.resize(run.values_taken * offset_size)

  while not run.is_finished() {
    // The limit bounds the offsets that are in memory, whatever order the jobs finish in.
    jobs = run.jobs(limit: max_pieces_held)
    results = parallel.map(jobs.first_items(jobs_per_checkpoint), job => {
      job.run(line => some(line.size + 1), (a, b) => a + b)
    })

    for done in take results { _ = run.accept(done) }

    at = run.values_taken * offset_size
    var packed = List<u8>()
    for offset in run.take_ready() { packed.put_be64(u64(offset)) }
    file.write_at(at, packed)

    // The offsets have to be on the disk before a checkpoint counts them.
    file.sync()
    io.save(checkpoint, bytes.encode(run.checkpoint()))
  }

  io.remove(checkpoint)
}

fn main() {
  [records, output, checkpoint] = Env.args() else fail Problem.usage
  write_offsets(Lines(io.read_text("{records}")), "{output}", "{checkpoint}")
}
