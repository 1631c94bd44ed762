import random

// The tests tell entries apart by their offsets, which mean nothing to a Directory.
data Listed { handle: Handle, label: Size }

fn Directory.add(edit self, edit model: List<Listed>, position: Size, label: Size) {
  left = if position == 0 { @start_marker() } else { @cursor_of(model[position - 1]) }
  handle = @insert_after(left, Span { offset: label, size: 0 })
  model.insert(position, Listed { handle, label })
}

fn Directory.cursor_of(self, listed: Listed) -> Cursor {
  @find(listed.handle) else panic("a listed handle wasn't found")
}

fn expect_same(directory: Directory, model: [Listed]) {
  var at = directory.start_marker()
  for listed in model {
    next = directory.next(at)
    expect directory.previous(next) == at
    expect directory.find(listed.handle) == next and directory.handle(next) == listed.handle
    expect directory.span(next).offset == listed.label
    at = next
  }

  expect directory.next(at) == directory.end_marker()
}

test "a new directory has only the markers, at the ends of the region" {
  directory = Directory.new(100)
  expect_same(directory, [])
  expect directory.span(directory.start_marker()) == Span { offset: 0, size: 0 }
  expect directory.span(directory.end_marker()) == Span { offset: 100, size: 0 }
  expect directory.handle(directory.start_marker()) is none
  expect directory.handle(directory.end_marker()) is none
}

test "a full page takes an entry at any position" {
  var directory = Directory.new(0), model = List<Listed>()
  for label in 0..page_size - marker_count { directory.add(edit model, label, label) }
  directory.add(edit model, each(0..=page_size - marker_count), 99)
  expect directory.pages.size == 2
  expect_same(directory, model)
}

test "entries keep their order over many pages" (seed: u8) {
  var rng = random.new(seed), directory = Directory.new(0), model = List<Listed>()
  for label in 0..300 { directory.add(edit model, rng.below(model.size + 1), label) }
  expect_same(directory, model)
}
