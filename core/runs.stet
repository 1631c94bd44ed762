// Follows the runs of edits that are passing through the page, so that room can go along with them.
//
// A fragment's credit only helps edits that come right beside it. One that fills slot after slot
// leaves its credit behind, and would crowd each stretch of the page in turn. So a run has credit
// of its own, and each respacing carries its room forward. A run is known just by where it last
// needed one, and all of this only steers spacing.

import ./density { Extra, Lead, Load, longest_lead }

// How many runs can take turns without being forgotten.
const run_count = 4

// A run gets no room until it has needed this many respacings, since most bursts end sooner.
const warm_up = 32

// A run may go this far beyond its room for nothing, and pays a credit for each few bytes more. So
// edits that jump about the page never build up any.
const free_travel = 1024
const travel_per_credit = 8

// A run has to pay for room at each size of window that it outgrows, so its price is lower.
const discount = 2

// A spot with the credit of more edits than this is being typed at, so its room stays beside it.
const typing_edits = 8

// `range` is how far from `offset` the run's room may reach. `lead` is the way that it's heading.
data Run {
  offset: Size = 0,
  range: Size = 0,
  credit: u32 = 0,
  respacings: Size = 0,
  lead: Lead = 0,
}

fn Run.distance_to(self, offset: Size) -> Size {
  max((offset - @offset).abs() - @range - free_travel, 0)
}

// The latest run is first. `earned` is for the bytes that have been added since the last respacing.
pub type Runs { recent: [Run; run_count], earned: u32 }

pub fn Runs.new() -> Runs { Runs { recent: [Run {}; run_count], earned: 0 } }

pub inline fn Runs.earn(edit self, bytes: Size) { @earned = density.earn(@earned, bytes) }

// Makes the run that has reached this crowded spot the latest. Most often it already is.
pub inline fn Runs.arrive(edit self, offset: Size) {
  if @recent[0].distance_to(offset) > 0 and not @travel_to(offset) { return }
  edit run = @recent[0]
  run.credit = density.earn(run.credit, replace(edit @earned, 0))
  run.respacings = min(run.respacings + 1, warm_up)

  // If it has come back to the same spot, it was a mistake to put the room ahead.
  lead = (run.lead + (offset - run.offset).sign()).clamp(-longest_lead, longest_lead)
  run.lead = if offset == run.offset { 0 } else { lead }
}

// Brings the nearest run here, if it can pay to come. Otherwise it returns false, and a new one
// starts in place of the oldest.
inline fn Runs.travel_to(edit self, offset: Size) -> Bool {
  var nearest = 0, distance = @recent[0].distance_to(offset)
  for n in 1..run_count {
    nearest = if @recent[n].distance_to(offset) < distance { n } else { nearest }
    distance = min(distance, @recent[n].distance_to(offset))
  }

  credit = density.earn(@recent[nearest].credit, replace(edit @earned, 0))
  fare = distance / travel_per_credit
  if fare > credit {
    @put_first(run_count - 1, Run {})
    return false
  }

  @put_first(nearest, Run { ..@recent[nearest], credit: u32(credit - fare) })
  true
}

inline fn Runs.put_first(edit self, replaced: Size, run: Run) {
  for n in reverse 0..replaced { @recent[n + 1] = @recent[n] }
  @recent[0] = run
}

// Returns the room to set aside in the latest run's window, and charges the run or the spot for
// it, whichever has more credit. `credit` is the spot's.
pub inline fn Runs.buy_extra_room(
  edit self,
  edit credit: u32,
  load: Load,
  width: Size,
  capacity: Size,
) -> Extra {
  require 1 <= load.needed, load.total() <= width <= capacity

  claim load.total() + result.size <= width

  // One edit is no sign of more to come, so its own bytes buy the spot nothing until the next.
  earlier = u32(max(credit - load.needed, 0))
  edit run = @recent[0]
  is_runs_turn = run.respacings == warm_up and run.credit > earlier
  size = density.extra_room(if is_runs_turn { run.credit } else { earlier }, load, width)
  run.range = load.needed + size
  if not is_runs_turn {
    credit -= u32(density.price(size, load))
    return Extra { size }
  }

  // Carrying room does no harm if the rest of the window is sparse enough without it.
  if not density.is_sparse_enough(load.total(), width - size, capacity) {
    run.credit -= u32(density.price(size, load).ceil_div(discount))
  }

  Extra { size, lead: if credit > typing_edits * load.needed { 0 } else { run.lead } }
}

// Records where the respacing has left the latest run's spot.
pub inline fn Runs.settle(edit self, offset: Size) { @recent[0].offset = offset }
