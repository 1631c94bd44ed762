// Examples of the calls on sections. It sees only what a user of the package does.

import fragments { BackwardSection, Extent, Handle, NoSuchFragment, Region, Section, Span }

fn Region.text(self) -> Text { @to_bytes().utf8_lossy() }

fn page_of(words: [Str], capacity: Size = 0, label: u32 = 0) -> (Region, List<Handle>) {
  var region = Region.new(capacity, label), handles = List<Handle>()
  for word in words { handles.push(region.insert(:last, word)) }
  (region, handles)
}

fn section(first: Handle, last: Handle) -> Section { Section { first, last } }

fn Region.streamed(self, wanted: Section) -> List<Text> {
  var written = List<Text>()
  @sweep_section(wanted, fragment => written.push(fragment.utf8_lossy()))
  written
}

fn Region.spans_of(self, handles: [Handle]) -> List<Span?> { handles.map(handle => @span(handle)) }

fn expect_no_respacing(page: Region, before: Region) {
  expect page.capacity() == before.capacity() and page.last_window == before.last_window
  expect page.bytes_moved == before.bytes_moved and page.bytes_copied == before.bytes_copied
}

fn expect_unchanged(page: Region, before: Region, handles: [Handle]) {
  expect page.text() == before.text() and page.count == before.count and page.size == before.size
  expect page.spans_of(handles) == before.spans_of(handles)
  expect_no_respacing(page, before)
}

data OutputClosed {}

test "a section can be measured, joined and streamed" {
  (page, handles) = page_of(["<ul>", "<li>", "one", "</li>", "</ul>"])
  item = section(handles[1], handles[3])
  expect page.measure(item) == Extent { count: 3, size: 12 }
  expect page.section_bytes(item) == "<li>one</li>".bytes
  expect page.streamed(item) == ["<li>", "one", "</li>"]
  expect page.streamed(section(handles[2], handles[2])) == ["one"]
  expect page.section_bytes(section(handles[0], handles[4])) == page.to_bytes()
}

test "streaming a section stops at the first write that fails" {
  (page, handles) = page_of(["<ul>", "<li>", "one", "</li>", "</ul>"])
  var passed = List<Text>()
  expect page.sweep_section(section(handles[1], handles[3]), fragment => {
    passed.push(fragment.utf8_lossy())
    if fragment == "one".bytes { fail OutputClosed {} }
  }) fails OutputClosed {}

  expect passed == ["<li>", "one"]
}

test "empty fragments belong to a section, and have an order" {
  (page, handles) = page_of(["x", "", "", "", "y"], each(0, 2, 100))
  [_, p, q, r, _] = handles else panic("the page has five fragments")
  expect page.measure(section(p, r)) == Extent { count: 3, size: 0 }
  expect page.streamed(section(p, r)) == ["", "", ""]
  expect page.measure(section(q, p)) fails BackwardSection {}
}

test "fragments that share an offset are in order, even at the ends of the region" {
  (page, handles) = page_of(each(["", "", "", ""], ["", "", "a", ""]), each(0, 1))
  (first, last) = (each(0..4), each(0..4))
  if first <= last {
    expect page.measure(section(handles[first], handles[last])).count == last - first + 1
  } else {
    expect page.measure(section(handles[first], handles[last])) fails BackwardSection {}
  }
}

test "removing a section moves nothing, and its handles find nothing" {
  var (page, handles) = page_of(["a", "b", "c", "d", "e"])
  [a, b, c, d, e] = handles else panic("the page has five fragments")
  before = copy page
  page.remove_section(section(b, d))
  expect page.text() == "ae" and page.count == 2 and page.size == 2
  expect page.spans_of([a, e]) == before.spans_of([a, e])
  expect_no_respacing(page, before)
  expect not page.has(each(b, c, d))
}

test "several fragments can take a removed section's place, under new handles" {
  var (page, handles) = page_of(["a", "b", "c", "d", "e"])
  [a, b, c, d, _] = handles else panic("the page has five fragments")
  page.remove_section(section(b, d))
  added = page.insert_all(:after(a), ["1", "", "22"])
  expect page.text() == "a122e" and page.count == 5 and page.size == 5
  expect added.map(handle => page.get(handle)?.utf8_lossy() else "lost") == ["1", "", "22"]
  expect page.next(a) == added[0] and page.next(added[0]) == added[1]
  expect not page.has(b) and not page.has(c) and not page.has(d)

  before = copy page
  expect page.insert_all(:after(a), []).is_empty()
  expect page.insert_all(:after(b), []) fails NoSuchFragment {}
  expect page.insert_all(:before(b), ["x"]) fails NoSuchFragment {}
  expect_unchanged(page, before, handles + added)
}

test "fragments that fill their gap exactly move nothing, however many are empty" {
  var page = Region.new(4)
  _ = page.insert_all(each(:first, :last), ["", "ab", "", "", "cd", ""])
  expect page.text() == "abcd" and page.count == 6
  expect page.capacity() == 4 and page.last_window is none
}

test "a region grows once for several fragments, and counts an empty one as a byte" {
  var page = Region.new()
  _ = page.insert_all(:first, ["ab", "", "cde", ""])
  expect page.capacity() == 3 * 7 and page.bytes_copied == 0
}

test "fragments that arrive together each have room to grow" {
  var page = Region.new(1000)
  for handle in page.insert_all(:first, ["<td>", "cell", "</td>"]) {
    page.resize(handle, (try page.span(handle)).size + 1)
  }

  expect page.last_window is none
}

test "a backward section is refused" {
  var (page, handles) = page_of(["a", "b", "c", "d", "e"])
  page.remove(handles[4])
  (before, backward) = (copy page, section(handles[3], handles[1]))
  var writes = 0
  expect page.measure(backward) fails BackwardSection {}
  expect page.section_bytes(backward) fails BackwardSection {}
  expect page.sweep_section(backward, _ => writes += 1) fails BackwardSection {}
  expect page.remove_section(backward) fails BackwardSection {}
  expect writes == 0 and page.text() == "abcd"
  expect_unchanged(page, before, handles)
}

test "a section with a removed or foreign end is refused" {
  var (page, handles) = page_of(["a", "b", "c", "d", "e"])
  (_, foreign) = page_of(["a", "b", "c", "d", "e"], label: 1)
  page.remove(handles[4])
  lost = each(handles[4], foreign[0], foreign[3])
  broken = each(section(lost, handles[1]), section(handles[1], lost), section(lost, lost))
  before = copy page
  var writes = 0
  expect page.measure(broken) fails NoSuchFragment {}
  expect page.section_bytes(broken) fails NoSuchFragment {}
  expect page.sweep_section(broken, _ => writes += 1) fails NoSuchFragment {}
  expect page.remove_section(broken) fails NoSuchFragment {}
  expect writes == 0 and page.text() == "abcd"
  expect_unchanged(page, before, handles)
}

expect "{BackwardSection {}}" == "the section's last fragment comes before its first"
