// The arithmetic of spacing: when a window is sparse enough, and where its fragments then go.

// What a fragment adds to a window's load. An empty one counts as a byte, or any number of them
// could gather in a window that seemed cheap to respace.
pub fn weight(size: Size) -> Size {
  claim result >= size and result >= 1

  max(size, 1)
}

// Says whether a window can be respaced. The density that's allowed falls evenly with the logarithm
// of the load, from nearly 1 for a few bytes to 1/2 for a load on the scale of the whole region. So
// respacing a window leaves each smaller one inside it with room to fill before it's too dense.
pub fn is_sparse_enough(load: Size, width: Size, capacity: Size) -> Bool {
  require 1 <= load, width <= capacity

  claim result == meets_threshold(load, width, capacity)
  claim if result { load < width }
  claim if 2 * load <= width { result }

  levels = capacity.bit_width()
  level = min(load.bit_width(), levels)
  (load < width) & ((width - load) * 2 * levels >= width * level)
}

// The density, load / width, is less than 1, and at most 1 - level / (2 * levels).
pub spec fn meets_threshold(load: Int, width: Int, capacity: Size) -> Bool {
  opaque

  levels = capacity.bit_width()
  0 < load < width <= capacity
    and load * 2 * levels <= width * (2 * levels - min(load.bit_width(), levels))
}

// The capacity that a region grows to when even the window of all its fragments is too dense.
pub fn capacity_for(load: Size) -> Size { 3 * load }

// What a window has to hold: the weight of the fragments on each side of the crowded spot, and the
// bytes that are needed there.
pub data Load { before: Size, needed: Size, after: Size }

pub fn Load.total(self) -> Int { @before + @needed + @after }

// Edits tend to come where the last ones did, and an even spread would soon have that spot crowded
// again. So bytes that are added earn credit, which buys extra room at their spot. Credit is spent
// when it's used, so a wrong guess costs no more than adding a few times as many bytes would have.
const room_per_credit = 4

// Credit only steers spacing, so any that doesn't fit is simply not earned.
pub fn earn(credit: u32, bytes: Size) -> u32 { u32(min(credit + bytes, u32.max_value())) }

// Returns how many of a window's free bytes to set aside for the crowded spot, and charges for
// them.
pub fn buy_extra_room(edit credit: u32, load: Load, width: Size) -> Size {
  require load.total() <= width

  // The rest of the window keeps at least a quarter of its free bytes.
  claim 4 * result <= 3 * (width - load.total())
  claim credit <= old credit

  extra = min(room_per_credit * Int(credit), (width - load.total()) * 3 / 4)

  // The harm is in packing the other fragments closer, so it's limited by their weight.
  credit -= u32(min(extra, load.total()).ceil_div(room_per_credit))
  extra
}

// The number of fractional bits in a Spread's rate.
const rate_bits = 32

// A plan for sharing out a window's free bytes. Each fragment gets a share in proportion to its
// weight, half on each side. So do the bytes that are needed at the crowded spot, which also gets
// any extra room that has been set aside.
pub type Spread {
  load: Load,
  extra: Size,
  rate: i128,  // Free bytes for each byte of load.
}

pub inline fn Spread.new(load: Load, extra: Size, width: Size) -> Spread {
  require 1 <= load.needed, load.total() + extra <= width

  Spread { load, extra, rate: (i128(width - extra - load.total()) << rate_bits) / load.total() }
}

// Returns a fragment's offset in the window, given the weight of the fragments that come before it.
pub inline fn Spread.offset(self, preceding: Size, size: Size) -> Size {
  (filled, extra) = if preceding < @load.before {
    (preceding, 0)
  } else {
    (preceding + @load.needed, @extra)
  }

  filled + extra + Int((i128(2 * filled + weight(size)) * @rate) >> (rate_bits + 1))
}

// Each fragment ends before the next begins, and at the crowded spot the needed bytes fit between.
pub proof fn neighbors_stay_apart(
  load: Load,
  extra: Size,
  width: Size,
  preceding: Size,
  size: Size,
  next: Size,
) {
  require 1 <= load.needed, load.total() + extra <= width
  require preceding + weight(size) + weight(next) <= load.before + load.after

  spec spread = Spread.new(load, extra, width)
  spec through = preceding + weight(size)
  spec gap = if through == load.before { load.needed } else { 0 }

  claim spread.offset(preceding, size) + size + gap <= spread.offset(through, next)
}

// Each fragment lies inside the window, and the needed bytes fit if the spot is at either edge.
pub proof fn fragments_stay_inside(
  load: Load,
  extra: Size,
  width: Size,
  preceding: Size,
  size: Size,
) {
  require 1 <= load.needed, load.total() + extra <= width
  require preceding + weight(size) <= load.before + load.after

  spec offset = Spread.new(load, extra, width).offset(preceding, size)
  spec gap = if preceding + weight(size) == load.before { load.needed } else { 0 }

  claim offset + size + gap <= width
  claim if preceding == load.before { offset >= load.needed }
}

// The widest window that a NarrowSpread is for. It and a draft of it fit in a core's own cache.
pub const widest_narrow = 512 << 10

type NarrowSize = Int where 0 <= it <= widest_narrow

// Gives the same offsets as a Spread, in 64-bit arithmetic. Each byte of preceding weight adds
// `step` to an offset, and passing the crowded spot adds `jump`. Those have one more fractional bit
// than the rate.
pub type NarrowSpread { before: Size, rate: Int, step: Int, jump: Int }

pub inline fn NarrowSpread.new(load: Load, extra: NarrowSize, width: NarrowSize) -> NarrowSpread {
  require 1 <= load.needed, load.total() + extra <= width

  rate = ((width - extra - load.total()) << rate_bits) / load.total()
  step = (2 << rate_bits) + 2 * rate
  jump = load.needed * step + (extra << (rate_bits + 1))
  NarrowSpread { before: load.before, rate, step, jump }
}

pub inline fn NarrowSpread.offset(self, preceding: Int, size: Size) -> Int {
  jump = if preceding < @before { 0 } else { @jump }
  (preceding * @step + weight(size) * @rate + jump) >> (rate_bits + 1)
}

// So the two proofs about a Spread hold for a NarrowSpread too.
pub proof fn narrow_spread_agrees(
  load: Load,
  extra: NarrowSize,
  width: NarrowSize,
  preceding: Size,
  size: Size,
) {
  require 1 <= load.needed, load.total() + extra <= width
  require preceding + weight(size) <= load.before + load.after

  claim NarrowSpread.new(load, extra, width).offset(preceding, size)
    == Spread.new(load, extra, width).offset(preceding, size)
}
