// Examples of the calls on sections. It sees only what a user of the package does.

import fragments {
  BackwardSection, Extent, Handle, NoSuchFragment, Place, PlaceInsideSection, Region, Section, Span,
}
import ./helpers { expect_no_respacing, expect_same_counts, page_of, text_of }

fn section(first: Handle, last: Handle) -> Section { Section { first, last } }

fn Region.streamed(self, wanted: Section) -> List<Text> {
  var written = List<Text>()
  @sweep_section(wanted, fragment => written.push(fragment.utf8_lossy()))
  written
}

fn Region.spans_of(self, handles: [Handle]) -> List<Span?> { handles.map(handle => @span(handle)) }

fn expect_unchanged(page: Region, before: Region, handles: [Handle]) {
  expect text_of(page) == text_of(before) and page.spans_of(handles) == before.spans_of(handles)
  expect_same_counts(page, before)
}

data OutputClosed {}

test "a section can be measured, joined and streamed" {
  (page, handles) = page_of(["<ul>", "<li>", "one", "</li>", "</ul>"])
  item = section(handles[1], handles[3])
  expect page.measure(item) == Extent { count: 3, size: 12 }
  expect page.section_bytes(item) == "<li>one</li>".bytes
  expect page.streamed(item) == ["<li>", "one", "</li>"]
  expect page.streamed(section(handles[2], handles[2])) == ["one"]
  expect page.section_bytes(section(handles[0], handles[4])) == page.to_bytes()
}

test "streaming a section stops at the first write that fails" {
  (page, handles) = page_of(["<ul>", "<li>", "one", "</li>", "</ul>"])
  var passed = List<Text>()
  expect page.sweep_section(section(handles[1], handles[3]), fragment => {
    passed.push(fragment.utf8_lossy())
    if fragment == "one".bytes { fail OutputClosed {} }
  }) fails OutputClosed {}

  expect passed == ["<li>", "one"]
}

test "empty fragments belong to a section, and have an order" {
  (page, handles) = page_of(["x", "", "", "", "y"], each(0, 2, 100))
  [_, p, q, r, _] = handles else panic("the page has five fragments")
  expect page.measure(section(p, r)) == Extent { count: 3, size: 0 }
  expect page.streamed(section(p, r)) == ["", "", ""]
  expect page.measure(section(q, p)) fails BackwardSection {}
}

test "fragments that share an offset are in order, even at the ends of the region" {
  (page, handles) = page_of(each(["", "", "", ""], ["", "", "a", ""]), each(0, 1))
  (first, last) = (each(0..4), each(0..4))
  if first <= last {
    expect page.measure(section(handles[first], handles[last])).count == last - first + 1
  } else {
    expect page.measure(section(handles[first], handles[last])) fails BackwardSection {}
  }
}

test "removing a section moves nothing, and its handles find nothing" {
  var (page, handles) = page_of(["a", "b", "c", "d", "e"])
  [a, b, c, d, e] = handles else panic("the page has five fragments")
  before = copy page
  page.remove_section(section(b, d))
  expect text_of(page) == "ae" and page.count == 2 and page.size == 2
  expect page.spans_of([a, e]) == before.spans_of([a, e])
  expect_no_respacing(page, before)
  expect not page.has(each(b, c, d))
}

test "removing everything as a section keeps the counts that clearing would reset" {
  var (page, handles) = page_of(["x".repeat(10), "x".repeat(100)], capacity: 64)
  page.remove_section(section(handles[0], handles[1]))
  expect page.count == 0 and page.size == 0 and page.capacity() == 330
  expect page.bytes_moved == 10 and page.last_window == Span { offset: 0, size: 330 }
}

test "several fragments can take a removed section's place, under new handles" {
  var (page, handles) = page_of(["a", "b", "c", "d", "e"])
  [a, b, c, d, _] = handles else panic("the page has five fragments")
  page.remove_section(section(b, d))
  added = page.insert_all(:after(a), ["1", "", "22"])
  expect text_of(page) == "a122e" and page.count == 5 and page.size == 5
  expect added.map(handle => page.get(handle)?.utf8_lossy() else "lost") == ["1", "", "22"]
  expect page.next(a) == added[0] and page.next(added[0]) == added[1]
  expect not page.has(b) and not page.has(c) and not page.has(d)

  before = copy page
  expect page.insert_all(:after(a), []).is_empty()
  expect page.insert_all(:after(b), []) fails NoSuchFragment {}
  expect page.insert_all(:before(b), ["x"]) fails NoSuchFragment {}
  expect_unchanged(page, before, handles + added)
}

test "fragments that fill their gap exactly move nothing, however many are empty" {
  var page = Region.new(4)
  _ = page.insert_all(each(:first, :last), ["", "ab", "", "", "cd", ""])
  expect text_of(page) == "abcd" and page.count == 6
  expect page.capacity() == 4 and page.last_window is none
}

test "a region grows once for several fragments, and counts an empty one as a byte" {
  var page = Region.new()
  _ = page.insert_all(:first, ["ab", "", "cde", ""])
  expect page.capacity() == 3 * 7 and page.bytes_copied == 0
}

test "fragments that arrive together each have room to grow" {
  var page = Region.new(1000)
  for handle in page.insert_all(:first, ["<td>", "cell", "</td>"]) {
    page.resize(handle, (try page.span(handle)).size + 1)
  }

  expect page.last_window is none
}

fn Region.walked_back(self) -> List<Handle> {
  var handles = List<Handle>(), at = @last()
  while at is some(handle) {
    handles.push(handle)
    at = @previous(handle)
  }

  handles
}

test "a moved section keeps its order, bytes and handles" {
  letters: List<Str> = ["a", "b", "c", "d", "e"]
  var (page, handles) = page_of(letters, each(0, 5, 1000))
  [a, b, c, d, e] = handles else panic("the page has five fragments")
  page.move_section(section(b, c), :after(e))
  expect text_of(page) == "adebc"
  page.move_section(section(d, b), :first)
  expect text_of(page) == "debac" and page.count == 5 and page.size == 5
  for n, handle in handles { expect page.get(handle) == letters[n].bytes }
  expect page.walked_back() == [c, a, b, e, d]
}

test "moving a section to where it is, or into itself, changes nothing" {
  var (page, handles) = page_of(["a", "b", "c", "d", "e"])
  [a, b, c, d, e] = handles else panic("the page has five fragments")
  before = copy page
  own_places: List<Place> = [:before(b), :after(d), :after(a), :before(e)]
  for place in own_places { page.move_section(section(b, d), place) }
  page.move_section(section(a, e), :first)
  page.move_section(section(a, e), :last)
  inner_places: List<Place> = [:after(b), :before(c), :after(c), :before(d)]
  for place in inner_places {
    expect page.move_section(section(b, d), place) fails PlaceInsideSection {}
  }

  expect_unchanged(page, before, handles)
}

test "moving empty fragments respaces nothing" {
  var (page, handles) = page_of(["x", "", "", "", "y"], each(0, 2, 100))
  [x, p, q, r, y] = handles else panic("the page has five fragments")
  before = copy page
  expect page.move_section(section(p, r), :after(q)) fails PlaceInsideSection {}
  page.move_section(section(p, q), :last)
  expect page.walked_back().reversed() == [x, r, y, p, q] and text_of(page) == "xy"
  expect page.spans_of([x, r, y]) == before.spans_of([x, r, y])
  expect_no_respacing(page, before)
}

test "moving a section into a gap that holds it moves nothing else" {
  var (page, handles) = page_of(["aa", "bb", "cc", "....", "z"], each(0, 11, 100))
  [aa, bb, cc, hole, z] = handles else panic("the page has five fragments")
  page.remove(hole)
  before = copy page
  page.move_section(section(aa, bb), :before(z))
  expect text_of(page) == "ccaabbz" and page.spans_of([cc, z]) == before.spans_of([cc, z])
  expect_no_respacing(page, before)
}

// With the section counted both where it was and where it's going, this region would have to grow.
test "the room that a section leaves counts as free, and carrying it isn't counted" {
  var page = Region.new(200)
  row = page.insert_all(:first, ["r".repeat(40), "s".repeat(40)])
  last = page.insert(:last, "z")
  size = 200 - (try page.span(last)).offset - 70  // This leaves a gap of 70, and the row needs 80.
  page.resize(last, size)
  page.move_section(section(row[0], row[1]), :last)
  expect page.capacity() == 200 and page.last_window == Span { offset: 0, size: 200 }
  expect page.bytes_moved == size and page.bytes_copied == size
}

test "a backward section is refused" {
  var (page, handles) = page_of(["a", "b", "c", "d", "e"])
  page.remove(handles[4])
  (before, backward) = (copy page, section(handles[3], handles[1]))
  var writes = 0
  expect page.measure(backward) fails BackwardSection {}
  expect page.section_bytes(backward) fails BackwardSection {}
  expect page.sweep_section(backward, _ => writes += 1) fails BackwardSection {}
  expect page.remove_section(backward) fails BackwardSection {}
  for handle in handles[..4] {
    expect page.move_section(backward, :after(handle)) fails BackwardSection {}
  }

  expect page.move_section(backward, :after(handles[4])) fails NoSuchFragment {}
  expect writes == 0 and text_of(page) == "abcd"
  expect_unchanged(page, before, handles)
}

test "a section is whatever lies between its ends at the time of a call" {
  var page = Region.new()
  [_, b, c, _] = page.insert_all(:last, ["a", "b", "c", "d"]) else panic("four were inserted")
  middle = section(b, c)
  _ = page.insert(:after(b), "XY")
  expect page.measure(middle) == Extent { count: 3, size: 4 }
  expect page.section_bytes(middle) == "bXYc".bytes

  page.move_section(section(c, c), :first)
  expect page.remove_section(middle) fails BackwardSection {}
  expect text_of(page) == "cabXYd"
}

test "a section with a removed or foreign end is refused" {
  var (page, handles) = page_of(["a", "b", "c", "d", "e"])
  (_, foreign) = page_of(["a", "b", "c", "d", "e"], label: 1)
  page.remove(handles[4])
  lost = each(handles[4], foreign[0], foreign[3])
  broken = each(section(lost, handles[1]), section(handles[1], lost), section(lost, lost))
  before = copy page
  var writes = 0
  expect page.measure(broken) fails NoSuchFragment {}
  expect page.section_bytes(broken) fails NoSuchFragment {}
  expect page.sweep_section(broken, _ => writes += 1) fails NoSuchFragment {}
  expect page.remove_section(broken) fails NoSuchFragment {}
  expect page.move_section(broken, :first) fails NoSuchFragment {}
  expect page.move_section(section(handles[0], handles[1]), :before(lost)) fails NoSuchFragment {}
  expect writes == 0 and text_of(page) == "abcd"
  expect_unchanged(page, before, handles)
}

expect "{BackwardSection {}}" == "the section's last fragment comes before its first"
expect "{PlaceInsideSection {}}" == "the place is inside the section that's being moved"
