// A window that's half full, in a large region.
const load = Load { before: 100, needed: 100, after: 100 }
const width = 600
const capacity = 1 << 30

// Adds the load's bytes at an offset, by a respacing, and returns the room that it was given.
fn Ledger.crowd(edit self, offset: Size, own_credit: u32 = 0) -> Extra {
  var credit = @earn_by_growing(own_credit, load.needed), given = Extra { size: 0 }
  @with_extra_room(edit credit, offset, load, width, capacity, extra => {
    given = extra
    offset
  })

  given
}

// Returns the room that the last edit was given.
fn Ledger.pass(edit self, start: Size, stride: Int, edits: Size) -> Extra {
  for n in 0..edits - 1 { _ = @crowd(start + n * stride) }
  @crowd(start + (edits - 1) * stride)
}

test "a run gets room ahead of it once it has lasted, whichever way it goes" {
  var ledger = Ledger.new()
  stride = each(-200, 200)
  expect ledger.pass(1_000_000, stride, warm_up) == Extra { size: 0 }
  expect ledger.crowd(1_000_000 + warm_up * stride) == Extra { size: 225, lead: 16 * stride.sign() }
}

test "edits that jump about get no room" {
  var ledger = Ledger.new()
  for n in 1..200 {
    expect ledger.crowd(n * n * 7919 % 1000 * 1_000_000).size == 0
  }
}

test "a few runs can take turns, and more than that are forgotten" {
  var ledger = Ledger.new(), extra = Extra { size: 0 }
  count = each(2, run_count, run_count + 1)
  for n in 0..2 * warm_up {
    for run in 1..=count { extra = ledger.crowd(run * 1_000_000 + n * 200) }
  }

  expect (extra.size > 0) == (count <= run_count)
}

test "a spot that's being typed at keeps its room beside it" {
  var ledger = Ledger.new()
  _ = ledger.pass(0, 200, 100)
  expect ledger.crowd(20_000, own_credit: 900) == Extra { size: 225, lead: 0 }
}

test "a run that comes back to the same spot keeps its room there" {
  var ledger = Ledger.new()
  _ = ledger.pass(0, 200, 101)
  expect ledger.crowd(20_000) == Extra { size: 225, lead: 0 }
}

test "a spot pays for its own room, but not with the bytes that it's adding" {
  var ledger = Ledger.new(), credit: u32 = 110
  expect ledger.buy_extra_room(edit credit, load, width, capacity).size == 40 and credit == 100
}

test "a run pays only for room that leaves its window too dense" {
  var ledger = Ledger.new(), credit: u32 = 100
  _ = ledger.pass(0, 200, 100)
  had = ledger.runs[0].credit
  expect ledger.buy_extra_room(edit credit, load, 10_000, capacity).size == 9550
  expect ledger.runs[0].credit == had
  expect ledger.buy_extra_room(edit credit, load, 400, capacity).size == 75
  expect ledger.runs[0].credit == had - 10 and credit == 100
}

// Returns the extra room, and the credit that's left.
fn purchase(credit: u32, window_width: Size) -> (Size, Int) {
  small = Load { before: 40, needed: 20, after: 40 }
  extra = extra_room(credit, small, window_width)
  (extra, credit - price(extra, small))
}

test purchase {
  0, 200         => (0, 0)
  10, 200        => (40, 0)
  1000, 200      => (75, 981)
  1000, 10_000   => (4000, 975)

  // The rest of a window that's mostly gaps keeps just half its load.
  10_000, 10_000 => (9850, 9975)
}

test "growing earns for the spot and the run alike, up to what fits" {
  var ledger = Ledger.new()
  expect ledger.earn_by_growing(5, 7) == 12 and ledger.earned == 7
  expect ledger.earn_by_growing(5, 1 << 40) == u32.max_value() == ledger.earned
}

test "arrivals take over their neighbors' credit, and keep it where the next is expected" {
  (left_had, right_had, first, last) = each((6, 4, 0, 17), (4, 6, 17, 0), (5, 5, 8, 9))
  var ledger = Ledger.new(), directory = Directory.new(100)
  (left, right) = (directory.start_marker(), directory.end_marker())
  _ = directory.replace_credit(left, u32(left_had))
  _ = directory.replace_credit(right, u32(right_had))

  takeover = ledger.earn_by_arriving(edit directory, left, 7)
  expect directory.credit(left) == 0 and directory.credit(right) == 0 and ledger.earned == 7
  expect takeover.keeps_left() == (last > first)
  expect List.filled_by(3, n => Int(takeover.shares().at(n, 3))) == [first, 0, last]
  expect takeover.shares().at(0, 1) == 17
}
