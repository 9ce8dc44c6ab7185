# What the shell scripts share. It leaves them in an empty folder, which is removed when they end.
set -eu

package=$PWD
scratch=$(mktemp -d)
trap 'rm -rf "$scratch"' EXIT
cd "$scratch"

fail() {
  echo "$1" >&2
  exit 1
}

# Runs a command, and only shows what it printed if it fails.
quietly() {
  "$@" > "$scratch/log" 2>&1 || fail "$* failed: $(cat "$scratch/log")"
}

# Makes a program that has added the package, as a user would, and goes into its folder.
enter_new_program() {
  quietly stet new program tool empty
  cd program
  rm -f src/*
  quietly stet add "$package" local/splitjobs
}

# Prints the README's example that has this number, counting from 1.
readme_example() {
  awk -v wanted="$1" '/^```/ { shown = ($0 == "```stet" && ++count == wanted); next } shown' \
    "$package/README.md"
}
