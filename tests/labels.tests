// Hands regions each other's handles. It sees only what a user of the package does.

import bytes { memory_size }
import fragments { Handle, NoSuchFragment, Region }
import random

fn Region.text(self) -> Text { @to_bytes().utf8_lossy() }

fn page_of(label: u32, words: [Str]) -> (Region, List<Handle>) {
  var region = Region.new(label: label), handles = List<Handle>()
  for word in words { handles.push(region.insert(:last, word)) }
  (region, handles)
}

fn expect_refusal(edit region: Region, handle: Handle) {
  before = copy region
  expect not region.has(handle) and region.span(handle) is none and region.get(handle) is none
  expect region.next(handle) is none and region.previous(handle) is none
  expect region.replace(handle, "Ann's secret") fails NoSuchFragment {}
  expect region.resize(handle, 1000) fails NoSuchFragment {}
  expect region.remove(handle) fails NoSuchFragment {}
  expect region.insert(:before(handle), "x") fails NoSuchFragment {}
  expect region.insert(:after(handle), "x") fails NoSuchFragment {}

  expect region.text() == before.text() and region.label() == before.label()
  expect_same_counts(region, before)
}

fn expect_same_counts(region: Region, other: Region) {
  expect region.count == other.count and region.size == other.size
  expect region.capacity() == other.capacity() and region.last_window == other.last_window
  expect region.bytes_moved == other.bytes_moved and region.bytes_copied == other.bytes_copied
}

test "one page's handle can't overwrite another page" {
  var ann = Region.new(label: 1), bob = Region.new(label: 2)
  title = ann.insert(:last, "Ann's title")
  body = bob.insert(:last, "Bob's page")
  expect bob.replace(title, "Ann's secret") fails NoSuchFragment {}
  expect ann.text() == "Ann's title" and bob.text() == "Bob's page"
  expect ann.label() == 1 and bob.label() == 2 and title != body
}

test "an edit by another page's handle is refused, and changes nothing" {
  var ann = Region.new(label: 1), bob = Region.new(label: 2)
  title = ann.insert(:last, "Ann's title")
  body = bob.insert(:last, "Bob's page")
  span = try bob.span(body)
  expect_refusal(edit bob, title)
  expect bob.count == 1 and bob.size == 10 and bob.span(body) == span
}

test "another page's handle is refused before a size can reach a limit" {
  var bob = page_of(2, ["Bob's page"]).0
  expect bob.resize(page_of(1, ["Ann's title"]).1[0], 1 << 56) fails NoSuchFragment {}
}

test "the handles from a walk belong to the region's label" {
  (ann, letters) = page_of(1, ["a", "b", "c"])
  var bob = page_of(2, ["x", "y", "z"]).0
  expect_refusal(edit bob, letters[1])
  expect_refusal(edit bob, try ann.first())
  expect_refusal(edit bob, try ann.last())
  expect ann.next(letters[1]) == letters[2] and ann.previous(letters[1]) == letters[0]
}

test "every bit of a label counts, and no label is the same as 0" {
  var regions: List<Region> = [Region.new()], handles = List<Handle>()
  for label in [1, 65_536, 4_294_967_295] { regions.push(Region.new(label: u32(label))) }
  for edit region in regions { handles.push(region.insert(:last, "word")) }
  expect regions.map(region => Int(region.label())) == [0, 1, 65_536, 4_294_967_295]
  for owner, handle in handles {
    for number in 0..regions.size {
      if number != owner { expect_refusal(edit regions[number], handle) }
    }

    regions[owner].replace(handle, "mine")
    expect regions[owner].text() == "mine"
  }
}

test "a slot that's used again still belongs to its label" {
  var ann = Region.new(label: 1), bob = Region.new(label: 2)
  (anns_old, bobs_old) = (ann.insert(:last, "old"), bob.insert(:last, "old"))
  ann.remove(anns_old)
  bob.remove(bobs_old)
  (anns_new, bobs_new) = (ann.insert(:last, "new"), bob.insert(:last, "new"))
  for handle in [anns_old, bobs_old, bobs_new] { expect_refusal(edit ann, handle) }
  for handle in [anns_old, bobs_old, anns_new] { expect_refusal(edit bob, handle) }
  expect ann.get(anns_new) == "new".bytes and bob.get(bobs_new) == "new".bytes
}

test "a copy keeps the label, and takes the handles from before it" {
  var original = Region.new(label: 7)
  word = original.insert(:last, "draft")
  var revised = copy original
  revised.replace(word, "final")
  expect revised.label() == 7 and revised.text() == "final" and original.text() == "draft"
  expect original.get(word) == "draft".bytes
}

// Two of these make the same edits, whatever their labels.
type Editor { region: Region, handles: List<Handle> = [], rng: random.Rng = random.new(1) }

fn Editor.edit_anywhere(edit self) {
  contents = List.filled(@rng.below(60), u8(@rng.below(256)))
  if @handles.is_empty() {
    @handles.push(@region.insert(:last, contents))
    return
  }

  pick = @rng.below(@handles.size)
  match @rng.below(20) {
    0..=2 => @handles.push(@region.insert(:before(@handles[pick]), contents))
    3..=6 => @handles.push(@region.insert(:after(@handles[pick]), contents))
    7..=9 => @region.resize(@handles[pick], contents.size)
    10..=13 => @region.replace(@handles[pick], contents)
    else => @region.remove(@handles.swap_remove(pick))
  }
}

test "a label affects no offset, window or count" {
  set_time_limit(120s)
  var plain = Editor { region: Region.new() }
  var labeled = Editor { region: Region.new(label: 4_294_967_295) }
  for _ in 0..10_000 {
    plain.edit_anywhere()
    labeled.edit_anywhere()
    expect_same_counts(plain.region, labeled.region)
    for n, handle in plain.handles {
      expect try plain.region.span(handle) == try labeled.region.span(labeled.handles[n])
    }
  }

  expect plain.region.count > 100 and plain.region.bytes_moved > 0
  expect plain.region.to_bytes() == labeled.region.to_bytes()
}

test "a capacity still comes first, with or without a label" {
  expect Region.new(64).capacity() == 64 and Region.new(64).label() == 0
  expect Region.new(64, label: 7).capacity() == 64 and Region.new(64, label: 7).label() == 7
}

test "a handle takes twelve bytes" {
  (_, handles) = page_of(1, List.filled(1000, "word"))
  expect try memory_size(handles) == try memory_size(List.filled(3000, u32(0)))
}
