// A window that's half full, in a large region.
const load = Load { before: 100, needed: 100, after: 100 }
const width = 600
const capacity = 1 << 30

// Adds the load's bytes at an offset, by a respacing, and returns the room that it was given.
fn Runs.crowd(edit self, offset: Size, own_credit: u32 = 100) -> Extra {
  var credit = own_credit
  @earn(load.needed)
  @arrive(offset)
  extra = @buy_extra_room(edit credit, load, width, capacity)
  @settle(offset)
  extra
}

// Returns the room that the last edit was given.
fn Runs.pass(edit self, start: Size, stride: Int, edits: Size) -> Extra {
  for n in 0..edits - 1 { _ = @crowd(start + n * stride) }
  @crowd(start + (edits - 1) * stride)
}

test "a run gets room ahead of it once it has lasted, whichever way it goes" {
  var runs = Runs.new()
  stride = each(-200, 200)
  expect runs.pass(1_000_000, stride, warm_up) == Extra { size: 0 }
  expect runs.crowd(1_000_000 + warm_up * stride) == Extra { size: 225, lead: 16 * stride.sign() }
}

test "edits that jump about get no room" {
  var runs = Runs.new()
  for n in 1..200 { expect runs.crowd(n * n * 7919 % 1000 * 1_000_000).size == 0 }
}

test "a few runs can take turns, and more than that are forgotten" {
  var runs = Runs.new(), extra = Extra { size: 0 }
  count = each(2, run_count, run_count + 1)
  for n in 0..2 * warm_up {
    for run in 1..=count { extra = runs.crowd(run * 1_000_000 + n * 200) }
  }

  expect (extra.size > 0) == (count <= run_count)
}

test "a spot that's being typed at keeps its room beside it" {
  var runs = Runs.new()
  _ = runs.pass(0, 200, 100)
  expect runs.crowd(20_000, own_credit: 1000) == Extra { size: 225, lead: 0 }
}

test "a run that comes back to the same spot keeps its room there" {
  var runs = Runs.new()
  _ = runs.pass(0, 200, 101)
  expect runs.crowd(20_000) == Extra { size: 225, lead: 0 }
}

test "a spot pays for its own room, but not with the bytes that it's adding" {
  var runs = Runs.new(), credit: u32 = 110
  expect runs.buy_extra_room(edit credit, load, width, capacity).size == 40 and credit == 100
}

test "a run pays only for room that leaves its window too dense" {
  var runs = Runs.new(), credit: u32 = 100
  _ = runs.pass(0, 200, 100)
  had = runs.recent[0].credit
  expect runs.buy_extra_room(edit credit, load, 10_000, capacity).size == 9550
  expect runs.recent[0].credit == had
  expect runs.buy_extra_room(edit credit, load, 400, capacity).size == 75
  expect runs.recent[0].credit == had - 10 and credit == 100
}
