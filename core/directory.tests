import bytes { memory_size }
import random

// The tests tell entries apart by their offsets, which mean nothing to a Directory.
data Listed { handle: Handle, offset: Size }

// The pages that take memory, apart from the standby page.
fn Directory.kept_pages(self) -> Int { max(@pages.size - 1, 1) }

fn Directory.add(edit self, edit model: List<Listed>, position: Size, offset: Size) {
  left = if position == 0 { @start_marker() } else { @cursor_of(model[position - 1]) }
  handle = @insert_after(left, Span { offset, size: 0 })
  model.insert(position, Listed { handle, offset })
}

fn Directory.cursor_of(self, listed: Listed) -> Cursor {
  @find(listed.handle) else panic("a listed handle wasn't found")
}

fn expect_same(directory: Directory, model: [Listed]) {
  var at = directory.start_marker()
  for listed in model {
    next = directory.next(at)
    expect directory.previous(next) == at
    expect directory.find(listed.handle) == next and directory.handle(next) == listed.handle
    expect directory.span(next).offset == listed.offset
    at = next
  }

  expect directory.next(at) == directory.end_marker()
}

test "a new directory has only the markers, at the ends of the region" {
  directory = Directory.new(100)
  expect_same(directory, [])
  expect directory.span(directory.start_marker()) == Span { offset: 0, size: 0 }
  expect directory.span(directory.end_marker()) == Span { offset: 100, size: 0 }
  expect directory.handle(directory.start_marker()) is none
  expect directory.handle(directory.end_marker()) is none
}

test "a full page takes an entry at any position" {
  var directory = Directory.new(0), model = List<Listed>()
  for offset in 0..page_size - marker_count { directory.add(edit model, offset, offset) }
  directory.add(edit model, each(0..=page_size - marker_count), 99)
  expect directory.kept_pages() == 2
  expect_same(directory, model)
}

test "a full page shares its entries with a neighbor, instead of splitting" {
  var directory = Directory.new(0), model = List<Listed>()
  fills_first_page = each(false, true)
  for offset in 0..page_size * 3 / 2 - marker_count {
    directory.add(edit model, if fills_first_page { 0 } else { offset }, offset)
  }

  expect directory.links.any(link => link.count == page_size)
  directory.add(edit model, each(0..=page_size * 3 / 2 - marker_count), 99)
  expect directory.kept_pages() == 2
  expect_same(directory, model)
}

test "entries keep their order over many pages" (seed: u8) {
  var rng = random.new(seed), directory = Directory.new(0), model = List<Listed>()
  for offset in 0..300 { directory.add(edit model, rng.below(model.size + 1), offset) }
  expect_same(directory, model)
}

fn Directory.drop(edit self, edit model: List<Listed>, position: Size) -> Handle {
  listed = model.remove(position)
  @take_out(@cursor_of(listed))
  @retire(listed.handle)
  listed.handle
}

// Every page has entries, and no two neighbors are both thin, so the pages are at least an eighth
// full on average.
fn expect_well_filled(directory: Directory) {
  var id: u32 = 0
  while directory.links[id].next != 0 {
    link = directory.links[id]
    next_count = directory.links[link.next].count
    expect link.count > 0 and next_count > 0 and max(link.count, next_count) > thin_page
    id = link.next
  }
}

type Removal = front | back | middle | anywhere

test "entries keep their order as pages empty and fill again" (seed: u8, removal: Removal) {
  var rng = random.new(seed), directory = Directory.new(0), model = List<Listed>()
  var removed = List<Handle>()
  for _ in 0..2 {
    for offset in 0..150 { directory.add(edit model, rng.below(model.size + 1), offset) }
    expect removed.all(handle => directory.find(handle) is none)
    while not model.is_empty() {
      position = match removal {
        :front => 0
        :back => model.size - 1
        :middle => model.size / 2
        :anywhere => rng.below(model.size)
      }

      removed.push(directory.drop(edit model, position))
      expect_well_filled(directory)
      if model.size % 25 == 0 { expect_same(directory, model) }
    }
  }
}

test "a steady turnover needs no more memory" {
  var directory = Directory.new(0), model = List<Listed>()
  for offset in 0..3000 {
    directory.add(edit model, model.size, offset)
    if model.size > 100 { _ = directory.drop(edit model, 0) }
  }

  expect_same(directory, model)
  expect directory.slot_pages.size == marker_count + 101 and directory.kept_pages() <= 8
}

fn Directory.relocate(edit self, edit model: List<Listed>, from: Size, to: Size) {
  listed = model.remove(from)
  @take_out(@cursor_of(listed))
  expect @find(listed.handle) is none
  left = if to == 0 { @start_marker() } else { @cursor_of(model[to - 1]) }
  at = @put_after(left, listed.handle, Span { offset: listed.offset, size: 0 }, 0)
  expect at == @cursor_of(listed)
  model.insert(to, listed)
}

test "an entry that's put back elsewhere keeps its handle, and needs no other slot" (seed: u8) {
  var rng = random.new(seed), directory = Directory.new(0), model = List<Listed>()
  for offset in 0..100 { directory.add(edit model, offset, offset) }
  for _ in 0..200 {
    directory.relocate(edit model, rng.below(30), 70 + rng.below(30))
  }

  expect_same(directory, model)
  expect directory.slot_pages.size == marker_count + 100 and directory.spares.is_empty()
}

test "a spare slot takes eight bytes" {
  var directory = Directory.new(0), model = List<Listed>()
  for offset in 0..1000 { directory.add(edit model, 0, offset) }
  for _ in 0..1000 { _ = directory.drop(edit model, 0) }
  expect try memory_size(directory.spares) == try memory_size(List.filled(1000, u64(0)))
}

test "a slot goes out of use before its generation can wrap around" {
  var directory = Directory.new(0), model = List<Listed>()
  directory.add(edit model, 0, 0)
  first = directory.drop(edit model, 0)
  directory.spares[0].generation = last_generation
  directory.add(edit model, 0, 1)
  directory.relocate(edit model, 0, 0)
  expect directory.drop(edit model, 0).slot == first.slot
  directory.add(edit model, 0, 2)
  expect model[0].handle.slot != first.slot and directory.find(first) is none
}

// Returns the handles that the entries had.
fn Directory.drop_all(edit self, edit model: List<Listed>) -> List<Handle> {
  @clear()
  replace(edit model, []).map(listed => listed.handle)
}

test "a cleared directory has only the markers, and they have no credit" {
  var directory = Directory.new(100), model = List<Listed>()
  for offset in 0..each(0, 1, 200) { directory.add(edit model, offset, offset) }
  _ = directory.replace_credit(directory.start_marker(), 5)
  _ = directory.replace_credit(directory.end_marker(), 5)
  _ = directory.drop_all(edit model)
  expect_same(directory, [])
  expect directory.pages[0] == Directory.new(100).pages[0] and directory.page_count() == 1
}

test "cleared handles find nothing, and their slots and pages are used again" (seed: u8) {
  var rng = random.new(seed), directory = Directory.new(0), model = List<Listed>()
  var gone = List<Handle>(), most_entries = 0, most_pages = 1, most_kept = 1
  for _ in 0..6 {
    for offset in 0..rng.below(150) {
      directory.add(edit model, rng.below(model.size + 1), offset)
      most_entries = max(most_entries, model.size)
      most_pages = max(most_pages, directory.page_count())
      most_kept = max(most_kept, directory.kept_pages())
    }

    for _ in 0..rng.below(model.size + 1) { gone.push(directory.drop(edit model, 0)) }
    expect_same(directory, model)
    expect gone.all(handle => directory.find(handle) is none)
    gone.append(directory.drop_all(edit model))
    expect gone.all(handle => directory.find(handle) is none)
  }

  expect directory.slot_pages.size == marker_count + most_entries
  expect most_kept == most_pages
}

test "clearing twice in a row loses none of the first page's slots" {
  var directory = Directory.new(0), model = List<Listed>()
  for offset in 0..10 { directory.add(edit model, offset, offset) }
  gone = directory.drop_all(edit model)
  directory.clear()
  for offset in 0..10 { directory.add(edit model, offset, offset) }
  expect gone.all(handle => directory.find(handle) is none)
  expect directory.slot_pages.size == marker_count + 10
}

test "the standby page stays empty, so clearing never overwrites an entry" (seed: u16) {
  set_time_limit(120s)
  var rng = random.new(seed), directory = Directory.new(0), model = List<Listed>()
  for _ in 0..8 {
    directory.churn(edit model, edit rng)
    expect model.is_empty() or directory.links[standby_page] == Link {}
    expect not directory.unused_pages.has(standby_page)
  }
}

// Adds, removes or moves a run of entries, or clears them all.
fn Directory.churn(edit self, edit model: List<Listed>, edit rng: random.Rng) {
  (count, start) = (rng.below(model.size + 1), rng.below(model.size + 1))
  match rng.below(6) {
    0 => for offset in 0..rng.below(200) { @add(edit model, start + offset, offset) }
    1 => for offset in 0..rng.below(200) { @add(edit model, rng.below(model.size + 1), offset) }
    2 => for _ in start..min(start + count, model.size) { _ = @drop(edit model, start) }
    3 | 4 => for _ in 0..count {
      @relocate(edit model, min(start, model.size - 1), model.size - 1)
    }
    else => _ = @drop_all(edit model)
  }
}

// Each page that's taken up costs time on every later document, until one needs fewer.
test "after any past, a document takes up just the pages that it would in a new directory" (
  seed: u16,
  count: u8,
) {
  set_time_limit(120s)
  var rng = random.new(seed), reused = Directory.new(0), model = List<Listed>()
  for _ in 0..8 { reused.churn(edit model, edit rng) }
  for is_at_once in [true, false, true] {
    reused.clear()
    var new = Directory.new(0)
    reused.append(count, is_at_once)
    new.append(count, is_at_once)

    // An empty document issues no handle, so it leaves the standby page among the cleared ones.
    expect reused.links == (if count == 0 { new.links[..standby_page] } else { new.links[..] })
    expect reused.unused_pages == new.unused_pages
  }
}

fn Directory.append(edit self, count: Size, is_at_once: Bool) {
  span = Span { offset: 0, size: 0 }
  var at = @start_marker()
  if is_at_once {
    for handle in @issue_all(count) { at = @put_after(at, handle, span, 0) }
  } else {
    for _ in 0..count { _ = @insert_after(@previous(@end_marker()), span) }
  }
}

test "clearing never frees a slot that has run out of generations, on any page" {
  var directory = Directory.new(0), model = List<Listed>()
  for offset in 0..100 { directory.add(edit model, offset, offset) }
  position = each(0, 99)
  first = directory.drop(edit model, position)
  directory.spares[0].generation = last_generation
  directory.add(edit model, position, 0)
  last = directory.drop_all(edit model)[position]
  for offset in 0..100 { directory.add(edit model, offset, offset) }
  expect last.slot == first.slot and model.all(listed => listed.handle.slot != first.slot)
  expect directory.find(last) is none and directory.slot_pages.size == marker_count + 101
}

test "a span survives packing, however far out or long it is" {
  var directory = Directory.new(0)
  first = Span { offset: (1 << 48) - 1, size: each(0, long_size - 1, long_size, 1 << 40) }
  second = Span { offset: 1 << 32, size: each(0, long_size - 1, long_size, long_size + 1) }
  at = try directory.find(directory.insert_after(directory.start_marker(), first))
  expect directory.span(at) == first
  directory.set_span(at, second)
  expect directory.span(at) == second
  directory.set_offset(at, 7)
  expect directory.span(at) == Span { ..second, offset: 7 }
  expect directory.long_sizes.is_empty() == (max(first.size, second.size) < long_size)
}
