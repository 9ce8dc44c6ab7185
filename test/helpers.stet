// What the Stet scripts share.
import unix { Process }

// Each case says which run it was.
pub type Problem = wrong_answer(Text) | too_slow(Text) | too_large(Text)

pub fn check_answer(name: Str, is_right: Bool) {
  if not is_right { fail Problem.wrong_answer(name) }
}

// What this process has used so far. The processor's time doesn't depend on what else the machine
// is running.
pub data Usage { time: Duration, peak_bytes: Int }

pub fn usage() -> Usage {
  :ok(user, system, peak_bytes) =
    Process.resource_usage() else panic("a process can measure itself")
  time = Duration.checked_from_micros(user + system) else panic("its time fits in a Duration")
  Usage { time, peak_bytes }
}

pub fn add_counts(take left: List<Int>, right: List<Int>) -> List<Int> {
  for bin, count in right { left[bin] += count }
  left
}
