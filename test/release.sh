#!/bin/sh
# Releases programs that use the package. A caller builds only the code that it reaches, and for its
# own types, so its release can fail where the package's own proofs pass.
. test/helpers.sh
enter_new_program

# Proves and releases src/main.stet, and checks what it prints.
releases_and_prints() {
  quietly stet prove
  quietly stet release
  printed=$(out/main)
  [ "$printed" = "$1" ] || fail "expected $1, but it printed $printed"
}

readme_example 1 > src/main.stet
releases_and_prints '166666500
[0, 5, 8, 17]'

cat > src/main.stet <<'END'
import local/splitjobs { Range, Scan, range }

fn main() {
  var run = Scan<Range, Int>.new("sums", range(0, 10), :pieces(3)), taken = List<Int>()
  while not run.is_finished() {
    for job in run.jobs(limit: 1) {
      _ = run.accept(job.run(n => n, (a, b) => a + b))
      taken.append(run.take_ready())
    }
  }

  Console.print("{taken}")
}
END
releases_and_prints '[0, 1, 3, 6, 10, 15, 21, 28, 36, 45]'

# Releases a program that makes one call and no other, apart from making what it's called on.
releases_alone() {
  cat > src/main.stet <<END
import local/splitjobs as sj

data Reading { label: Text, levels: Map<Text, F64> }

fn reading(item: Text) -> Reading? { Reading { label: item, levels: Map() } }
fn earlier(take first: Reading, _second: Reading) -> Reading { first }
fn source() -> sj.Items<Text> { sj.items<Text>(["a", "b", "c"]) }

fn main() {
  var run = sj.$1<sj.Items<Text>, Reading>.new("run", source(), :pieces(3))
  $2
}
END
  quietly stet check --fix
  echo "$1: $2"
  quietly stet release

  # A proof for the caller's own types could fail or be slow, so there mustn't be one.
  ! grep '^Proved' "$scratch/log" || fail "its release had claims to prove"
}

for kind in Collection Reduction Scan; do
  case $kind in
    Collection) result='job.run(reading)' ;;
    *) result='job.run(reading, earlier)' ;;
  esac

  for call in 'jobs()' 'is_finished()' 'progress()' 'checkpoint()' 'finish()'; do
    releases_alone $kind "_ = run.$call"
  done

  releases_alone $kind "for job in run.jobs() { _ = run.accept($result) }"
  releases_alone $kind "_ = sj.$kind.resume(\"run\", source(), :pieces(3), run.checkpoint())"
done

for kind in Collection Scan; do
  for call in 'jobs(limit: 1)' 'jobs(first: 1)' 'take_ready()' 'finish_in_parts()'; do
    releases_alone $kind "_ = run.$call"
  done
done

releases_alone Reduction \
  'for job in run.jobs() { _ = job.fold(reading("") else return, (edit _, _) => {}, earlier) }'

# A caller's own claims can rest on the package's, which its release then proves again.
cat > src/main.stet <<'END'
import local/splitjobs { JobResult, Range, Scan, ScanValue, range }

fn offer(edit run: Scan<Range, Int>, done: JobResult<ScanValue<Int>>) {
  claim never panics

  _ = run.accept(done) catch _ { return }
}

fn taken(edit run: Scan<Range, Int>) -> List<Int> {
  claim run.values_taken == old run.values_taken + result.size

  run.take_ready()
}

fn main() {
  var run = Scan<Range, Int>.new("sums", range(0, 10), :pieces(3))
  for job in run.jobs() { offer(edit run, job.run(n => n, (a, b) => a + b)) }
  Console.print("{taken(edit run)}")
}
END
releases_and_prints '[0, 1, 3]'

# A `must` line covers the package's code too.
cat > src/main.stet <<'END'
must not panic
must terminate

import local/splitjobs { Range, Scan, range }

fn main() {
  var run = Scan<Range, Int>.new("sums", range(0, 10), :pieces(1))
  for job in run.jobs(limit: 1, first: 1) { _ = run.accept(job.run(n => n, (a, b) => a +% b)) }
  Console.print("{run.is_finished()}")
}
END
releases_and_prints true
