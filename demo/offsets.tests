import file_details
import sim
import system { FakeDisk, FakeEnv, FakeLog }

with Fs, Disk, FileInfo, FileControl = FakeDisk.new()

// There are enough lines for the offsets to be written over several checkpoints.
const line_count = 40

fn records() -> Text {
  List.filled_by(line_count, n => "x".repeat(n) + "\n").join("")
}

fn expected() -> List<u8> {
  var packed = List<u8>()
  for n in 0..=line_count { packed.put_be64(u64(n * (n + 1) / 2)) }
  packed
}

test "it writes each offset, and leaves no checkpoint" {
  Fs.files["out"] = List.filled(1000, u8(7))
  write_offsets(records(), "out", "saved")
  expect io.read("out") == expected() and not io.exists("saved")
}

test "after a power cut at any point, it carries on to the same offsets" {
  Disk.power_loss_after = each(0..100)
  write_offsets(records(), "out", "saved") catch _ {}
  Disk.restart(each(0..4))
  write_offsets(records(), "out", "saved")
  expect io.read("out") == expected()
}

test "after crashes and a failing disk, it carries on to the same offsets" {
  simulate(() => sim.with_crashes(() => {
    write_offsets(records(), "out", "saved") catch _ {}
  }))

  write_offsets(records(), "out", "saved")
  expect io.read("out") == expected()
}

test "it doesn't resume if offsets that were counted are gone" {
  var (run, checksums) = resume_or_begin(records(), "saved")
  _ = run.take_ready()
  io.save("saved", bytes.encode(Saved { checksums, run: run.checkpoint() }))
  expect write_offsets(records(), "out", "saved") fails Problem.output_changed
  expect not io.exists("out")
}

test "it doesn't resume from a checkpoint that has no checksums" {
  (run, _) = resume_or_begin(records(), "saved")
  io.save("saved", bytes.encode(run.checkpoint()))
  expect write_offsets(records(), "out", "saved") fails BadCheckpoint.damaged
}

// Runs the whole command, and returns its exit code.
fn command(records: Str, output: Str, checkpoint: Str) -> u8 {
  env = FakeEnv { arguments: [records, output, checkpoint], trusts_arguments: true }
  with Env = take env, Log = FakeLog.new() { main() }
}

fn offsets_written_for(records: Str) -> List<u64> {
  io.save("in", records)
  expect command("in", "out", "saved") == 0
  io.read("out").chunks(offset_size).map(offset => offset.be64(0) else panic("it's cut short"))
}

test "a line's ending counts as one byte, whatever it is" {
  expect offsets_written_for("ab\r\ncd\r\nef\r\n") == [0, 3, 6, 9]
  expect offsets_written_for("ab\ncd") == [0, 3, 6]
}

test "a byte order mark isn't counted" {
  expect offsets_written_for("\u{feff}ab\ncd\n") == [0, 3, 6]
}

test "an empty file has just the offset 0" { expect offsets_written_for("") == [0] }

test "given two arguments, it prints its usage and makes no file" {
  io.save("in", "ab\n")
  before = copy Fs.files
  var log = FakeLog.new()
  env = FakeEnv { arguments: ["in", "out"], trusts_arguments: true }
  code = with Env = take env, Log = edit log { main() }
  expect code == 1 and Fs.files == before
  expect log.lines.any(line => line.contains("usage: offsets RECORDS OUTPUT CHECKPOINT"))
}

test "it makes no file if the records are missing, or aren't text" {
  if each(false, true) { io.save("in", concat(["ab\n", [255]])) }
  before = copy Fs.files
  expect command("in", "out", "saved") == 1 and Fs.files == before
}

fn offsets_of(text: [u8]) -> List<u8> {
  var packed = List<u8>(), offset = 0
  packed.put_be64(0)
  for line in text.lines() {
    offset += line.size + 1
    packed.put_be64(u64(offset))
  }

  packed
}

// A position is taken modulo the file's size.
type Change = set(at: u8, byte: u8) | swap(u8, u8) | cut_to(u8) | add(List<u8>) | fill(u8) | remove

fn apply(change: Change, path: Path) {
  var file = io.read(path) catch io.Error { reason: :missing, .. } { return }
  if file.is_empty() { return }
  match change {
    :set(at, byte) => file[Int(at) % file.size] = byte
    :swap(a, b) => file.swap(Int(a) % file.size, Int(b) % file.size)
    :cut_to(size) => file.truncate(Int(size) % file.size)
    :add(more) => file.extend(more)
    :fill(byte) => file.fill(byte)
    :remove => return io.remove(path)
  }

  io.save(path, file)
}

type StopPoint = Int where 0 <= it <= 70

test "however its files change before a restart, it refuses or ends with the right offsets" (
  stop: StopPoint,
  to_records: Change?,
  to_output: Change?,
) {
  original = List.filled_by(line_count, n => "x".repeat(n % 5) + "\n").join("").into_bytes()
  io.save("in", original)
  Disk.power_loss_after = Disk.changes_tried + stop
  _ = command("in", "out", "saved")
  Disk.restart(0)
  Disk.power_loss_after = -1

  written = copy Fs.files.get("out") else []
  if to_records is some(change) { apply(change, "in") }
  if to_output is some(change) { apply(change, "out") }

  before = copy Fs.files
  if command("in", "out", "saved") == 0 {
    expect Fs.files["out"] == offsets_of(before["in"]) and Fs.files["in"] == before["in"]
    expect not before.has("saved") or before["in"] == original
  } else {
    expect Fs.files == before

    // It has to have a reason.
    expect before.get("in") != original or before.get("out")?.starts_with(written) != true
  }
}

test "whichever files it's given, and by whatever names, it never changes the records" {
  io.save("in", "ab\ncd\n")
  file_details.make_symlink("in", "symbolic")
  file_details.make_hard_link("in", "hard")
  file_details.make_symlink(".", "here")

  names: List<Text> = ["in", "./in", "symbolic", "hard", "here/in"]
  output = each(names + ["out"])
  checkpoint = each(names + ["saved"])
  before = copy Fs.files
  code = command(each(names), output, checkpoint)

  expect io.read_text("in") == "ab\ncd\n" and io.read_text("hard") == "ab\ncd\n"
  expect (code == 0) == (output == "out" and checkpoint == "saved")
  expect code == 0 or Fs.files == before
}
