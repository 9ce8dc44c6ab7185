#!/bin/sh
# Releases programs that use the package. A caller builds only the code that it reaches, and for its
# own types, so its release can fail where the package's own proofs pass.
. test/helpers.sh
enter_new_program

# Proves and releases src/main.stet, and checks what it prints.
releases_and_prints() {
  quietly stet prove
  quietly stet release
  printed=$(out/main)
  [ "$printed" = "$1" ] || fail "expected $1, but it printed $printed"
}

readme_example 1 > src/main.stet
releases_and_prints '166666500
[0, 5, 8, 17]'

cat > src/main.stet <<'END'
import local/splitjobs { Range, Scan, range }

fn main() {
  var run = Scan<Range, Int>.new("sums", range(0, 10), :pieces(3)), taken = List<Int>()
  while not run.is_finished() {
    for job in run.jobs(limit: 1) {
      _ = run.accept(job.run(n => n, (a, b) => a + b))
      taken.append(run.take_ready())
    }
  }

  Console.print("{taken}")
}
END
releases_and_prints '[0, 1, 3, 6, 10, 15, 21, 28, 36, 45]'
