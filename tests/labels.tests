// Hands regions each other's handles. It sees only what a user of the package does.

import bytes { memory_size }
import fragments { Handle, NoSuchFragment, Region }
import ./helpers { Editor, expect_same_counts, expect_same_layout, page_of, text_of }

fn expect_refusal(edit region: Region, handle: Handle) {
  before = copy region
  expect not region.has(handle) and region.span(handle) is none and region.get(handle) is none
  expect region.next(handle) is none and region.previous(handle) is none
  expect region.replace(handle, "Ann's secret") fails NoSuchFragment {}
  expect region.resize(handle, 1000) fails NoSuchFragment {}
  expect region.remove(handle) fails NoSuchFragment {}
  expect region.insert(:before(handle), "x") fails NoSuchFragment {}
  expect region.insert(:after(handle), "x") fails NoSuchFragment {}

  expect text_of(region) == text_of(before) and region.label() == before.label()
  expect_same_counts(region, before)
}

test "one page's handle can't overwrite another page" {
  var ann = Region.new(label: 1), bob = Region.new(label: 2)
  title = ann.insert(:last, "Ann's title")
  body = bob.insert(:last, "Bob's page")
  expect bob.replace(title, "Ann's secret") fails NoSuchFragment {}
  expect text_of(ann) == "Ann's title" and text_of(bob) == "Bob's page"
  expect ann.label() == 1 and bob.label() == 2 and title != body
}

test "an edit by another page's handle is refused, and changes nothing" {
  var ann = Region.new(label: 1), bob = Region.new(label: 2)
  title = ann.insert(:last, "Ann's title")
  body = bob.insert(:last, "Bob's page")
  span = try bob.span(body)
  expect_refusal(edit bob, title)
  expect bob.count == 1 and bob.size == 10 and bob.span(body) == span
}

test "another page's handle is refused before a size can reach a limit" {
  var bob = page_of(["Bob's page"], label: 2).0
  expect bob.resize(page_of(["Ann's title"], label: 1).1[0], 1 << 56) fails NoSuchFragment {}
}

test "the handles from a walk belong to the region's label" {
  (ann, letters) = page_of(["a", "b", "c"], label: 1)
  var bob = page_of(["x", "y", "z"], label: 2).0
  expect_refusal(edit bob, letters[1])
  expect_refusal(edit bob, try ann.first())
  expect_refusal(edit bob, try ann.last())
  expect ann.next(letters[1]) == letters[2] and ann.previous(letters[1]) == letters[0]
}

test "every bit of a label counts, and no label is the same as 0" {
  var regions: List<Region> = [Region.new()], handles = List<Handle>()
  for label in [1, 65_536, 4_294_967_295] { regions.push(Region.new(label: u32(label))) }
  for edit region in regions { handles.push(region.insert(:last, "word")) }
  expect regions.map(region => Int(region.label())) == [0, 1, 65_536, 4_294_967_295]
  for owner, handle in handles {
    for number in 0..regions.size {
      if number != owner { expect_refusal(edit regions[number], handle) }
    }

    regions[owner].replace(handle, "mine")
    expect text_of(regions[owner]) == "mine"
  }
}

test "a slot that's used again still belongs to its label" {
  var ann = Region.new(label: 1), bob = Region.new(label: 2)
  (anns_old, bobs_old) = (ann.insert(:last, "old"), bob.insert(:last, "old"))
  ann.remove(anns_old)
  bob.remove(bobs_old)
  (anns_new, bobs_new) = (ann.insert(:last, "new"), bob.insert(:last, "new"))
  for handle in [anns_old, bobs_old, bobs_new] { expect_refusal(edit ann, handle) }
  for handle in [anns_old, bobs_old, anns_new] { expect_refusal(edit bob, handle) }
  expect ann.get(anns_new) == "new".bytes and bob.get(bobs_new) == "new".bytes
}

test "a copy keeps the label, and takes the handles from before it" {
  var original = Region.new(label: 7)
  word = original.insert(:last, "draft")
  var revised = copy original
  revised.replace(word, "final")
  expect revised.label() == 7 and text_of(revised) == "final" and text_of(original) == "draft"
  expect original.get(word) == "draft".bytes
}

test "a label affects no offset, window or count" {
  set_time_limit(120s)
  var plain = Editor { region: Region.new() }
  var labeled = Editor { region: Region.new(label: 4_294_967_295) }
  for _ in 0..10_000 {
    plain.edit_anywhere()
    labeled.edit_anywhere()
    expect_same_layout(plain, labeled)
  }

  expect plain.region.count > 100 and plain.region.bytes_moved > 0
}

test "a capacity still comes first, with or without a label" {
  expect Region.new(64).capacity() == 64 and Region.new(64).label() == 0
  expect Region.new(64, label: 7).capacity() == 64 and Region.new(64, label: 7).label() == 7
}

test "a handle takes twelve bytes" {
  (_, handles) = page_of(List.filled(1000, "word"), label: 1)
  expect try memory_size(handles) == try memory_size(List.filled(3000, u32(0)))
}
