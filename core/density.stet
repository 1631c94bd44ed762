// The arithmetic of spacing: when a window is sparse enough, and where its fragments then go.

// What a fragment adds to a window's load. An empty one counts as a byte, or any number of them
// could gather in a window that seemed cheap to respace.
pub fn weight(size: Size) -> Size {
  claim result >= size and result >= 1

  max(size, 1)
}

// Says whether a window can be respaced. The density that's allowed falls evenly with the logarithm
// of the load, from nearly 1 for a few bytes to 1/2 for a load on the scale of the whole region. So
// respacing a window leaves each smaller one inside it with room to fill before it's too dense.
pub fn is_sparse_enough(load: Size, width: Size, capacity: Size) -> Bool {
  require 1 <= load, width <= capacity

  claim if result { load < width }
  claim if 2 * load <= width { result }

  if load >= width { return false }
  levels = capacity.bit_width()
  level = min(load.bit_width(), levels)
  i128(width - load) * 2 * levels >= i128(width) * level
}

// The capacity that a region grows to when even the window of all its fragments is too dense.
pub fn capacity_for(load: Size) -> Size { 3 * load }

// What a window has to hold: the weight of the fragments on each side of the crowded spot, and the
// bytes that are needed there.
pub data Load { before: Size, needed: Size, after: Size }

pub fn Load.total(self) -> Int { @before + @needed + @after }

// The number of fractional bits in a Spread's rate.
const rate_bits = 32

// A plan for sharing out a window's free bytes. Each fragment gets a share in proportion to its
// weight, half on each side. So do the bytes that are needed at the crowded spot.
pub type Spread {
  load: Load,
  rate: i128,  // Free bytes for each byte of load.
}

pub fn Spread.new(load: Load, width: Size) -> Spread {
  require 1 <= load.needed, load.total() <= width

  Spread { load, rate: (i128(width - load.total()) << rate_bits) / load.total() }
}

// Returns a fragment's offset in the window, given the weight of the fragments that come before it.
pub fn Spread.offset(self, preceding: Size, size: Size) -> Size {
  filled = if preceding < @load.before { preceding } else { preceding + @load.needed }
  filled + Int((i128(2 * filled + weight(size)) * @rate) >> (rate_bits + 1))
}

// Each fragment ends before the next begins, and at the crowded spot the needed bytes fit between.
pub proof fn neighbors_stay_apart(
  load: Load,
  width: Size,
  preceding: Size,
  size: Size,
  next: Size,
) {
  require 1 <= load.needed, load.total() <= width
  require preceding + weight(size) + weight(next) <= load.before + load.after

  spec spread = Spread.new(load, width)
  spec through = preceding + weight(size)
  spec gap = if through == load.before { load.needed } else { 0 }

  claim spread.offset(preceding, size) + size + gap <= spread.offset(through, next)
}

// Each fragment lies inside the window, and the needed bytes fit if the spot is at either edge.
pub proof fn fragments_stay_inside(load: Load, width: Size, preceding: Size, size: Size) {
  require 1 <= load.needed, load.total() <= width
  require preceding + weight(size) <= load.before + load.after

  spec offset = Spread.new(load, width).offset(preceding, size)
  spec gap = if preceding + weight(size) == load.before { load.needed } else { 0 }

  claim offset + size + gap <= width
  claim if preceding == load.before { offset >= load.needed }
}
