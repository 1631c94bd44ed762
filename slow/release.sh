#!/bin/sh
# Checks that a new program which adds this package can be proved and released, and that the release
# prints what it should. It takes a few minutes, since such a program proves some of the package's
# claims again. Run it from the project's top.
set -eu

package=$PWD
scratch=$(mktemp -d)
trap 'rm -rf "$scratch"' EXIT

# Takes the program's name and what it should print, and reads its source.
check_release() {
  source=$(cat)
  cd "$scratch"
  stet new "$1" tool empty > /dev/null
  cd "$1"
  stet add "$package" local/fragments > /dev/null
  printf '%s\n' "$source" > src/main.stet
  stet prove
  stet release
  out/main > "$scratch/printed"
  printf "$2" | cmp - "$scratch/printed"
}

check_release hello 'Hello\n' <<'END'
import local/fragments { Region }

fn main() {
  var page = Region.new(), buffer = List<u8>()
  _ = page.insert(:last, "Hello\n")
  page.copy_into(edit buffer)
  Stdout.write(buffer)
}
END
