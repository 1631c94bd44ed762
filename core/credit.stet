// Decides how much extra room a respacing sets aside for the edits to come. It only steers spacing.
//
// Edits tend to come where the last ones did, and an even spread would soon have that spot crowded
// again. So bytes that are added earn credit, and a respacing spends credit on extra room. A wrong
// guess then costs no more than adding a few times as many bytes would have.
//
// Credit is earned twice over, and whichever has more does the buying:
// - A spot's credit is kept in the directory's entries. It helps edits that come right beside it.
// - A run's credit is kept in the Ledger. Edits that fill slot after slot leave each spot's credit
//   behind, and would crowd each stretch of the page in turn, so a run carries its room along. It's
//   known just by where it last needed a respacing.
//
// An edit that adds bytes makes one of the Ledger's three `earn` calls. If it then needs a
// respacing, it does that inside `with_extra_room`. What's left of the spot's credit goes to the
// fragments that it wrote.

import ./density { Extra, Lead, Load, longest_lead }
import ./directory { Cursor, Directory }

const room_per_credit = 4

// How many runs can take turns without being forgotten.
const run_count = 4

// A run gets no room until it has needed this many respacings, since most bursts end sooner.
const warm_up = 32

// A run may go this far beyond its room for nothing, and pays a credit for each few bytes more. So
// edits that jump about the page never build up any.
const free_travel = 1024
const travel_per_credit = 8

// A run has to pay for room at each size of window that it outgrows, so its price is lower.
const discount = 2

// A spot with the credit of more edits than this is being typed at, so its room stays beside it.
const typing_edits = 8

// The latest run is first. `earned` is for the bytes that have been added since the last respacing,
// and goes to the run that needs the next.
pub type Ledger { runs: [Run; run_count], earned: u32 }

pub fn Ledger.new() -> Ledger { Ledger { runs: [Run {}; run_count], earned: 0 } }

// Credit that doesn't fit is simply not earned.
fn capped(credit: Int) -> u32 { u32(min(credit, u32.max_value())) }

// For a fragment that's rewritten where it stands. Only the run earns by that.
pub inline fn Ledger.earn_in_place(edit self, bytes: Size) { @earned = capped(@earned + bytes) }

// For a fragment that grows. Returns its spot's credit, given what it had.
pub inline fn Ledger.earn_by_growing(edit self, had: u32, bytes: Size) -> u32 {
  @earn_in_place(bytes)
  capped(had + bytes)
}

// For fragments that arrive after `left`. They take over both neighbors' credit, so that a spot's
// credit follows one insertion to the next.
pub inline fn Ledger.earn_by_arriving(
  edit self,
  edit directory: Directory,
  left: Cursor,
  bytes: Size,
) -> Takeover {
  proved require directory.holds(left) and directory.position(left) < directory.spans().size - 1

  left_had = directory.replace_credit(left, 0)
  right_had = directory.replace_credit(directory.next(left), 0)
  @earn_in_place(bytes)
  Takeover { credit: capped(Int(left_had) + right_had + bytes), left_had, right_had }
}

// The credit of a spot where fragments are arriving, and how much came from each neighbor. The next
// arrival is expected on the side away from the neighbor that had more.
pub type Takeover { pub credit: u32, left_had: u32, right_had: u32 }

// Whether the fragments should keep to the left of their gap, and leave the rest for the next.
pub fn Takeover.keeps_left(self) -> Bool { @left_had >= @right_had }

// The credit goes to the end where the next arrival is expected, or both if there's no telling.
pub fn Takeover.shares(self) -> Shares {
  first = if @left_had > @right_had {
    0
  } else if @left_had < @right_had {
    @credit
  } else {
    @credit / 2
  }

  Shares { first, last: @credit - first }
}

// The credit that the first and the last of several fragments get.
pub type Shares { first: u32, last: u32 }

pub fn Shares.at(self, n: Size, count: Size) -> u32 {
  capped(Int(if n == 0 { @first } else { 0 }) + if n == count - 1 { @last } else { 0 })
}

// Buys extra room in a window of `width` bytes, for the crowded spot that's at `offset` and has
// this credit. `respace` has to set that room aside, and return where the spot is afterward.
pub inline fn Ledger.with_extra_room(
  edit self,
  edit credit: u32,
  offset: Size,
  load: Load,
  width: Size,
  capacity: Size,
  respace: fn(Extra) -> Size,
) {
  // The run has to be found before it can buy, and the respacing then moves its spot.
  @arrive(offset)
  extra = @buy_extra_room(edit credit, load, width, capacity)
  @runs[0].offset = respace(extra)
}

// Charges the latest run or the spot, whichever has more credit. `credit` is the spot's.
inline fn Ledger.buy_extra_room(
  edit self,
  edit credit: u32,
  load: Load,
  width: Size,
  capacity: Size,
) -> Extra {
  require 1 <= load.needed, load.total() <= width <= capacity

  claim load.total() + result.size <= width
  claim credit <= old credit

  // One edit is no sign of more to come, so its own bytes buy the spot nothing until the next.
  earlier = u32(max(credit - load.needed, 0))
  edit run = @runs[0]
  extra = if run.respacings == warm_up and run.credit > earlier {
    size = run.buy_room(load, width, capacity)
    Extra { size, lead: if credit > typing_edits * load.needed { 0 } else { run.lead } }
  } else {
    size = extra_room(earlier, load, width)
    credit -= u32(price(size, load))
    Extra { size }
  }

  run.range = load.needed + extra.size
  extra
}

// Returns how much room the run has bought. It's free if the rest of the window is sparse enough
// without it, since carrying it then does no harm.
inline fn Run.buy_room(edit self, load: Load, width: Size, capacity: Size) -> Size {
  size = extra_room(@credit, load, width)
  if not density.is_sparse_enough(load.total(), width - size, capacity) {
    @credit -= u32(price(size, load).ceil_div(discount))
  }

  size
}

// How many of a window's free bytes this much credit can set aside.
inline fn extra_room(credit: u32, load: Load, width: Size) -> Size {
  require load.total() <= width

  // The rest of the window keeps a quarter of its free bytes, or else half as many as its load.
  claim 4 * result <= 3 * (width - load.total())
    or width - load.total() - result >= load.total() / 2
  claim price(result, load) <= credit

  free = width - load.total()
  min(room_per_credit * Int(credit), max(free * 3 / 4, free - load.total() / 2))
}

// The harm of extra room is in packing the other fragments closer, so it's limited by their weight.
fn price(extra: Size, load: Load) -> Size { min(extra, load.total()).ceil_div(room_per_credit) }

// `range` is how far from `offset` the run's room may reach. `lead` is the way that it's heading.
data Run {
  offset: Size = 0,
  range: Size = 0,
  credit: u32 = 0,
  respacings: Size = 0,
  lead: Lead = 0,
}

fn Run.distance_to(self, offset: Size) -> Size {
  max((offset - @offset).abs() - @range - free_travel, 0)
}

// Makes the run that has reached this crowded spot the latest. Most often it already is.
inline fn Ledger.arrive(edit self, offset: Size) {
  if @runs[0].distance_to(offset) > 0 and not @travel_to(offset) { return }
  edit run = @runs[0]
  run.credit = capped(run.credit + replace(edit @earned, 0))
  run.respacings = min(run.respacings + 1, warm_up)

  // If it has come back to the same spot, it was a mistake to put the room ahead.
  lead = (run.lead + (offset - run.offset).sign()).clamp(-longest_lead, longest_lead)
  run.lead = if offset == run.offset { 0 } else { lead }
}

// Brings the nearest run here, if it can pay to come. Otherwise it returns false, and a new one
// starts in place of the oldest.
inline fn Ledger.travel_to(edit self, offset: Size) -> Bool {
  var nearest = 0, distance = @runs[0].distance_to(offset)
  for n in 1..run_count {
    nearest = if @runs[n].distance_to(offset) < distance { n } else { nearest }
    distance = min(distance, @runs[n].distance_to(offset))
  }

  credit = capped(@runs[nearest].credit + replace(edit @earned, 0))
  fare = distance / travel_per_credit
  if fare > credit {
    @put_first(run_count - 1, Run {})
    return false
  }

  @put_first(nearest, Run { ..@runs[nearest], credit: u32(credit - fare) })
  true
}

inline fn Ledger.put_first(edit self, replaced: Size, run: Run) {
  for n in reverse 0..replaced { @runs[n + 1] = @runs[n] }
  @runs[0] = run
}
