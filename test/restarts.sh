#!/bin/sh
# Stops demo/offsets.stet and the README's long run partway, changes their files, and restarts them.
. test/helpers.sh

# Runs a command until it's stopped for making a file larger than this many blocks of 512 bytes.
# Unlike a kill after some time, that always comes at the same point.
stop_at() {
  blocks=$1
  shift
  if (ulimit -c 0 && ulimit -f "$blocks" && "$@"; exit) 2> /dev/null; then
    fail "$* wasn't stopped"
  fi
}

# The command has to fail, give this reason, and change no file.
refuses() {
  reason=$1
  shift
  before=$(cksum ./*)
  if said=$("$@" 2>&1); then fail "$* didn't refuse"; fi
  case $said in *"$reason"*) ;; *) fail "$* said: $said" ;; esac
  [ "$(cksum ./*)" = "$before" ] || fail "$* refused, but changed a file"
}

numbers_in() { od -An -v --endian=big -td8 -w8 "$1" | tr -d ' '; }

has_offsets() {
  [ "$(numbers_in out | cksum)" = "$(seq "$@" | cksum)" ] || fail "the offsets aren't seq $*"
  [ ! -e saved ] || fail "the checkpoint was left"
}

(cd "$package" && quietly stet build demo/offsets.stet -o "$scratch/offsets")
mkdir demo && cd demo
yes abc | head -n 3000000 > records

# Other records are refused, and a copy of the same ones isn't.
stop_at 2000 ../offsets records out saved
yes abcde | head -n 2000000 > other
refuses "records have changed" ../offsets other out saved
(echo ab && echo abcd && tail -n +3 records) > other
refuses "records have changed" ../offsets other out saved
cp records other
quietly ../offsets other out saved
has_offsets 0 4 12000000

# Another output is refused, and stray bytes after its own offsets aren't.
stop_at 2000 ../offsets records out saved
head -c 24000008 /dev/zero | tr '\0' '\1' > other
refuses "output lacks offsets" ../offsets records other saved
cp out other
printf '\5' | dd of=other bs=1 seek=15 conv=notrunc 2> /dev/null
refuses "output lacks offsets" ../offsets records other saved
refuses "output lacks offsets" ../offsets records missing saved
head -c 100 /dev/zero | tr '\0' x >> out
quietly ../offsets records out saved
has_offsets 0 4 12000000

# The records can't be the output, by any name. A copy of them can.
printf 'ab\ncd\n' > records
ln -s records symbolic
ln records hard
for output in records symbolic hard; do
  refuses "would overwrite the records" ../offsets records $output saved
done

cp records out
quietly ../offsets records out saved
has_offsets 0 3 6

# The README's long run refuses an output that's missing or too short. Each request after the first
# passes and combinations adds 8 pieces of 100,000 offsets, and the start comes before them.
cd "$scratch"
enter_new_program
readme_example 2 > src/main.stet
quietly stet needs --fix
quietly stet accept
quietly stet release
mkdir ../long && cp out/main ../long_run && cd ../long

stop_at 2000 ../long_run
rm offsets
refuses "output lacks offsets" ../long_run

rm saved
stop_at 14000 ../long_run
counted=$((800001 * 8))
head -c $counted offsets > whole
head -c $((counted - 1)) whole > offsets
refuses "output lacks offsets" ../long_run

cp whole offsets
stop_at 16000 ../long_run
awk 'BEGIN { for (n = 0; n < 1024000; n++) { print sum + 0; sum += 20 + n % 7 } }' > expected
numbers_in offsets | cmp - expected
