import sim
import system { FakeDisk }

with Fs, Disk, FileInfo, FileControl = FakeDisk.new()

// There are enough lines for the offsets to be written over several checkpoints.
const line_count = 40

fn records() -> Lines {
  Lines(List.filled_by(line_count, n => "x".repeat(n) + "\n").join(""))
}

fn expected() -> List<u8> {
  var packed = List<u8>()
  for n in 0..=line_count { packed.put_be64(u64(n * (n + 1) / 2)) }
  packed
}

test "it writes each offset, and leaves no checkpoint" {
  Fs.files["out"] = List.filled(1000, u8(7))
  write_offsets(records(), "out", "saved")
  expect io.read("out") == expected() and not io.exists("saved")
}

test "after a power cut at any point, it carries on to the same offsets" {
  Disk.power_loss_after = each(0..100)
  write_offsets(records(), "out", "saved") catch _ {}
  Disk.restart(each(0..4))
  write_offsets(records(), "out", "saved")
  expect io.read("out") == expected()
}

test "after crashes and a failing disk, it carries on to the same offsets" {
  simulate(() => sim.with_crashes(() => {
    write_offsets(records(), "out", "saved") catch _ {}
  }))

  write_offsets(records(), "out", "saved")
  expect io.read("out") == expected()
}

test "it doesn't resume if offsets that were counted are gone" {
  var run = resume_or_begin(records(), "saved")
  _ = run.take_ready()
  io.save("saved", bytes.encode(run.checkpoint()))
  expect write_offsets(records(), "out", "saved") fails Problem.output_cut_short
}
