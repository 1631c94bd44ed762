// Examples of clearing a region. It sees only what a user of the package does.

import fragments { NoSuchFragment, Region }
import ./helpers { Editor, expect_same_layout, text_of }

test "a cleared region is empty, and keeps its label and capacity" {
  var page = Region.new(label: 7)
  for word in ["Hello, ", "", "world"] { _ = page.insert(:last, word) }
  capacity = page.capacity()
  page.clear()
  expect page.count == 0 and page.size == 0 and page.first() is none and page.last() is none
  expect page.to_bytes().is_empty() and page.label() == 7 and page.capacity() == capacity

  var writes = 0, buffer = copy "stale".bytes
  page.sweep(_ => { writes += 1 })
  page.copy_into(edit buffer)
  expect writes == 0 and buffer.is_empty()

  _ = page.insert(:last, "Bye")
  expect text_of(page) == "Bye"
}

test "the next page is laid out and counted afresh" {
  var page = Region.new(64)
  for size in [10, 100] { _ = page.insert(:last, "x".repeat(size)) }
  expect page.capacity() == 330 and page.bytes_moved == 10
  page.clear()
  expect page.capacity() == 330 and page.last_window is none
  expect page.bytes_moved == 0 and page.bytes_copied == 0

  short = page.insert(:last, "x".repeat(10))
  long = page.insert(:last, "x".repeat(100))
  expect page.span(short)?.offset == 5 and page.span(long)?.offset == 65
  expect page.last_window is none and page.bytes_moved == 0 and page.bytes_copied == 0
}

test "an empty region can be cleared" {
  var page = Region.new(0)
  page.clear()
  page.clear()
  expect page.capacity() == 0
  _ = page.insert(:first, "a")
  expect text_of(page) == "a"
}

test "a fragment that grows over a cleared page gets zeros" {
  var page = Region.new(each(0, 6, 64))
  _ = page.insert(:last, "secret")
  page.clear()
  page.resize(page.insert(:last, ""), 6)
  expect page.to_bytes() == [0, 0, 0, 0, 0, 0]
}

test "clearing does nothing to a copy" {
  var page = Region.new()
  one = page.insert(:last, "one")
  _ = page.insert(:last, "two")
  saved = copy page
  page.clear()
  _ = page.insert(:last, "three")
  expect text_of(page) == "three" and text_of(saved) == "onetwo"
  expect not page.has(one) and saved.get(one) == "one".bytes
}

test "a cleared copy doesn't mix up its long fragments with the region's" {
  var page = Region.new()
  long = page.insert(:last, "x".repeat(70_000))
  var other = copy page
  other.clear()
  _ = other.insert(:last, "y".repeat(65_535))
  expect text_of(other) == "y".repeat(65_535) and other.get(long) is none
  expect page.get(long) == "x".repeat(70_000).bytes
}

test "a cleared page's handle can't reach the next page" {
  var page = Region.new()
  anns = page.insert(:last, "Ann's page")
  page.clear()
  bobs = page.insert(:last, "Bob's page")
  expect anns != bobs and page.get(anns) is none
  expect page.replace(anns, "Ann's secret") fails NoSuchFragment {}
  expect text_of(page) == "Bob's page"
}

test "after clearing, edits go just as they do in a new region" {
  set_time_limit(120s)
  var reused = Editor { region: Region.new(label: 7) }
  for _ in 0..10_000 { reused.edit_anywhere() }
  reused.region.clear()
  reused.handles.clear()

  var fresh = Editor { region: Region.new(reused.region.capacity(), label: 7), rng: reused.rng }
  for _ in 0..10_000 {
    reused.edit_anywhere()
    fresh.edit_anywhere()
    expect_same_layout(reused, fresh)
  }

  expect reused.region.count > 100 and reused.region.bytes_moved > 0
}
