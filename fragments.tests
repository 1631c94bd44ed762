import runtime
import sim
import tasks
import ./tests/helpers { page_of, text_of }

test "fragments come out in document order" {
  var region = Region.new()
  world = region.insert(:last, "world")
  hello = region.insert(:first, "Hello")
  _ = region.insert(:after(world), "!")
  _ = region.insert(:before(world), ", ")
  expect text_of(region) == "Hello, world!" and region.count == 4 and region.size == 13
  expect try region.get(hello) == "Hello".bytes
}

test "a new region is empty" {
  region = Region.new(each(0, 64))
  expect text_of(region) == "" and region.count == 0 and region.last_window is none
}

test "an empty fragment holds a place, even in a region of no bytes" {
  var region = Region.new()
  mark = region.insert(:first, "")
  expect region.capacity() == 0
  _ = region.insert(:after(mark), "b")
  _ = region.insert(:before(mark), "a")
  expect text_of(region) == "ab" and region.get(mark)?.size == 0
}

test "an empty fragment ends a gap, even in a region that's otherwise free" {
  var region = Region.new(1000)
  mark = region.insert(:last, "")
  expect region.span(mark)?.offset == 0 and region.last_window is none
  _ = region.insert(:before(mark), "ab")
  expect text_of(region) == "ab" and region.last_window == Span { offset: 0, size: 1000 }
  expect region.capacity() == 1000 and region.bytes_moved == 0
}

test "a fragment that fills its gap exactly moves nothing" {
  var region = Region.new(12)
  middle = region.insert(:first, "bbbb")
  gap = try region.span(middle)
  _ = region.insert(:before(middle), "a".repeat(gap.offset))
  _ = region.insert(:after(middle), "c".repeat(12 - gap.end()))
  expect region.size == 12 and region.capacity() == 12 and region.last_window is none
}

test "a fragment can be changed in place" {
  var region = Region.new()
  word = region.insert(:first, "cat")
  if edit region.get(word) is some(bytes) { bytes[0] = 'b' }
  expect text_of(region) == "bat"
}

test "a removed fragment's handle doesn't find the one that takes its place" {
  var region = Region.new()
  old_word = region.insert(:first, "old")
  region.remove(old_word)
  new_word = region.insert(:first, "new")
  expect not region.has(old_word) and region.has(new_word)
  expect region.remove(old_word) fails NoSuchFragment {}
  expect region.insert(each(:before(old_word), :after(old_word)), "x") fails NoSuchFragment {}
  expect text_of(region) == "new"
}

test "a fragment that grows gets zeros, and not what used to be there" {
  var region = Region.new()
  word = region.insert(:first, "secret")
  region.resize(word, 3)
  region.resize(word, 6)
  expect text_of(region) == "sec\u{0}\u{0}\u{0}"
}

test "resizing can cut a character in two, and doesn't bring the rest of it back" {
  var region = Region.new()
  letter = region.insert(:first, "é")
  region.resize(letter, 1)
  expect region.to_bytes() == [195]
  region.resize(letter, 2)
  expect region.to_bytes() == [195, 0]
}

test "a replacement can use the gaps on both sides without moving a neighbor" {
  var region = Region.new(100)
  first = region.insert(:last, "aaaa")
  middle = region.insert(:last, "bbbb")
  last = region.insert(:last, "cccc")
  expect (try region.span(first)).end() < (try region.span(middle)).offset
  room = (try region.span(last)).offset - (try region.span(first)).end()
  region.replace(middle, "B".repeat(room))
  expect text_of(region) == "aaaa{"B".repeat(room)}cccc" and region.last_window is none
}

test "a resize respaces where a replacement would use the gap before it" {
  var (region, handles) = page_of(["aaaa", "bbbb", "cccc"], capacity: 100)
  [a, b, c] = handles else panic("the page has three fragments")
  expect handles.map(handle => region.span(handle)?.offset else -1) == [2, 8, 14]
  region.remove(a)
  var other = copy region

  region.resize(b, 7)
  expect region.last_window == Span { offset: 0, size: 100 }
  expect text_of(region) == "bbbb\u{0}\u{0}\u{0}cccc"

  other.replace(b, "BBBBBBB")
  expect other.last_window is none and other.span(c)?.offset == 14
  expect text_of(other) == "BBBBBBBcccc"
}

test "a replaced fragment's old contents aren't moved" {
  var region = Region.new()
  word = region.insert(:first, "short")
  region.replace(word, "long".repeat(50))
  expect text_of(region) == "long".repeat(50) and region.bytes_moved == 0
}

expect "{NoSuchFragment {}}" == "the handle doesn't refer to a fragment in this region"

data OutputClosed {}

test "a sweep stops at the first write that fails" {
  var region = Region.new(), written = List<u8>()
  for word in ["a", "b", "c"] { _ = region.insert(:last, word) }
  expect region.sweep(fragment => {
    if fragment[0] == 'b' { fail OutputClosed {} }
    written.extend(fragment)
  }) fails OutputClosed {}

  expect written == "a".bytes
}

test "copying into a buffer replaces whatever it held" {
  var region = Region.new(), buffer = List.filled(each(0, 3, 500), u8('?'))
  text = each("", "short", "long ".repeat(50))
  _ = region.insert(:first, text)
  region.copy_into(edit buffer)
  expect buffer == text.bytes
}

// A busy region can copy 2^56 bytes in about two months.
test "a region that has copied more than any Size can count still takes edits" {
  var region = Region.new()
  _ = region.insert(:first, "world")
  region.bytes_moved = 1 << 56
  region.bytes_copied = 1 << 56
  _ = region.insert(:first, "Hello there, ")
  expect text_of(region) == "Hello there, world"
  expect region.bytes_moved == region.bytes_copied == (1 << 56) + 5
}

// This is the message as a release prints it, which is without any values filled in.
test "a fragment that no region could hold panics, and says which limit it passed" {
  sim.allow_panics(1)
  size = each(1 << 47, 1 << 48, 1 << 56)
  expect tasks.isolated(() => {
    var region = Region.new()
    word = region.insert(:first, "word")
    region.resize(word, size)
  }) fails tasks.StopReport { reason: :panic, .. }

  expect runtime.last_stop()?.message == "a region can't have 2^48 bytes"
}
