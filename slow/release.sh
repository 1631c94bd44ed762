#!/bin/sh
# Checks that a new program which adds this package can be proved and released, whichever calls it
# makes, and that the release prints what it should. It takes a few minutes, since such a program
# proves some of the package's claims again. Run it from the project's top.
set -eu

package=$PWD
scratch=$(mktemp -d)
trap 'rm -rf "$scratch"' EXIT

# A line for each way to call the package. Each leaves the document as it was.
calls='_ = page.capacity()
_ = page.label()
_ = page.has(line)
_ = page.span(line)
if edit page.get(line) is some(bytes) { bytes.reverse(); bytes.reverse() }
_ = page.first()
_ = page.last()
_ = page.next(line)
_ = page.previous(line)
page.resize(line, 6)
page.replace(line, "Hello\n")
page.remove(page.insert(:after(line), "gone"))
page.sweep(fragment => buffer.extend(fragment))
page.sweep(fragment => { if fragment.is_empty() { fail Blank {} } })
buffer = page.to_bytes()
page.copy_into(edit buffer)
_ = page.measure(section)
page.sweep_section(section, fragment => buffer.extend(fragment))
page.sweep_section(section, fragment => { if fragment.is_empty() { fail Blank {} } })
buffer = page.section_bytes(section)
_ = page.insert_all(:before(line), ["", ""])
page.move_section(section, :first)
page.remove_section(Section { first: page.insert(:last, "a"), last: page.insert(:last, "b") })
page.clear(); _ = page.insert(:last, "Hello\n")
page = Region.new(64, label: 7); _ = page.insert(:first, "Hello\n")'

for name in $(sed -n 's/^pub \(simd \)\{0,1\}fn Region\.\([a-z_]*\).*/\2/p' ./*.stet); do
  case $calls in
    *".$name("*) ;;
    *) echo "no program here calls $name" >&2; exit 1 ;;
  esac
done

cd "$scratch"
stet new caller tool empty > /dev/null
cd caller
stet add "$package" local/fragments > /dev/null

# Reads the program's source.
check_release() {
  cat > src/main.stet
  if ! { stet prove && stet release; } > ../log 2>&1; then
    cat src/main.stet ../log >&2
    exit 1
  fi

  out/main > ../printed
  echo Hello | cmp - ../printed
}

check_calls() {
  check_release <<END
import local/fragments { Region, Section }

data Blank {}

fn main() {
  var page = Region.new(), buffer = List<u8>()
  line = page.insert(:last, "Hello\n")
  section = Section { first: line, last: line }
$(printf '%s\n' "$1" | sed 's/^/  /')
  Stdout.write(page.to_bytes())
}
END
}

check_release <<'END'
import local/fragments { Region }

fn main() {
  var page = Region.new(), buffer = List<u8>()
  _ = page.insert(:last, "Hello\n")
  page.copy_into(edit buffer)
  Stdout.write(buffer)
}
END

# What has to be proved again depends on the calls, so try each alone, and then all together.
printf '%s\n' "$calls" | while IFS= read -r call; do check_calls "$call"; done
check_calls "$calls"
echo "every program was released"
