// Checks, on pages of a million fragments, that moves are right, and that edits inside a moved
// section copy little. tests/timed/sections.stet checks their time.

import fragments { Extent, Region, Section }
import ../bench/moves/rotation { Rotation, contents_of, fragment_count, row_length }
import ../tests/checks { check }

const moves = 100_000

fn check_rotation() {
  var rotation = Rotation.new(), expected = ""
  _ = rotation.run(:in_one_call, moves)
  for number in 0..fragment_count {
    check(
      rotation.page.get(rotation.handles[number]) == contents_of(number).bytes,
      "a handle lost its number",
    )
    expected.add(contents_of((number + moves * row_length) % fragment_count))
  }

  check(rotation.page.to_bytes() == expected.bytes, "the rotated page is out of order")
}

// A section that exactly fills a gap has no room inside it, which is the worst start for edits.
fn check_edits_after_a_tight_move() {
  texts = List.filled_by(fragment_count, contents_of)
  size = 32 * fragment_count

  // The chapter and a placeholder of its size fill the region, so each leaves an exact gap.
  var page = Region.new(2 * size + 1)
  added = page.insert_all(
    :first,
    texts.map(text => text.bytes) + ["|".bytes, List.filled(size, u8(0))[..]],
  )
  chapter = Section { first: added[0], last: added[fragment_count - 1] }
  page.remove(added[fragment_count + 1])
  page.move_section(chapter, :last)
  check(page.last_window is none, "a move into a gap that held it respaced something")
  check(page.measure(chapter) == Extent { count: fragment_count, size }, "the chapter changed")

  for n in 0..fragment_count {
    page.resize(added[(fragment_count / 2 + n * 7919) % fragment_count], 40)
  }

  copied = page.bytes_copied / (size + 8 * fragment_count)
  check(copied <= 8, "edits in a moved chapter copied {copied} bytes for each one added")
  check(
    page.section_bytes(chapter) == texts.flat_map(text => text.bytes + [0; 8]),
    "the chapter was damaged",
  )

  page.remove_section(chapter)
  check(page.count == 1 and page.to_bytes() == "|".bytes, "the chapter wasn't removed")
}

fn main() {
  check_rotation()
  check_edits_after_a_tight_move()
}
