// The arithmetic of spacing: when a window is sparse enough, and where its fragments then go.

// What a fragment adds to a window's load. An empty one counts as a byte, or any number of them
// could gather in a window that seemed cheap to respace.
pub fn weight(size: Size) -> Size {
  claim result == if size == 0 { 1 } else { size }

  max(size, 1)
}

// Says whether a window can be respaced. The density that's allowed falls evenly with the logarithm
// of the load, from nearly 1 for a few bytes to 1/2 for a load on the scale of the whole region. So
// respacing a window leaves each smaller one inside it with room to fill before it's too dense.
pub fn is_sparse_enough(load: Size, width: Size, capacity: Size) -> Bool {
  require 1 <= load, width <= capacity

  claim result == meets_threshold(load, width, capacity)
  claim if result { load < width }
  claim if 2 * load <= width { result }

  levels = capacity.bit_width()
  level = min(load.bit_width(), levels)
  (load < width) & ((width - load) * 2 * levels >= width * level)
}

// The density, load / width, is less than 1, and at most 1 - level / (2 * levels).
pub spec fn meets_threshold(load: Int, width: Int, capacity: Size) -> Bool {
  opaque

  levels = capacity.bit_width()
  0 < load < width <= capacity
    and load * 2 * levels <= width * (2 * levels - min(load.bit_width(), levels))
}

// The capacity that a region grows to when even the window of all its fragments is too dense.
pub fn capacity_for(load: Size) -> Size { 3 * load }

// What a window has to hold: the weight of the fragments on each side of the crowded spot, and the
// bytes that are needed there.
pub data Load { before: Size, needed: Size, after: Size }

pub fn Load.total(self) -> Int { @before + @needed + @after }

// How far past the crowded spot its extra room goes, in bytes of weight. If it's negative, the room
// goes before the spot.
pub type Lead = Int where -longest_lead <= it <= longest_lead

// The smallest window reaches this far, so the room is still in it if the next edit is nearer.
pub const longest_lead = 16

// Free bytes that are set aside, in one piece, for the edits to come.
pub data Extra { size: Size, lead: Lead = 0 }

// The number of fractional bits in a Spread's rate.
const rate_bits = 32

// A plan for sharing out a window's free bytes. Each fragment gets a share in proportion to its
// weight, half on each side. So do the bytes that are needed at the crowded spot. Any extra room is
// set aside first.
pub spec data Plan { load: Load, extra: Extra, width: Int }

pub spec fn Plan.fits(self) -> Bool { @load.needed >= 1 and @total() + @extra.size <= @width }

spec fn Plan.total(self) -> Int { @load.before + @load.needed + @load.after }

// Free bytes for each byte of load.
spec fn Plan.rate(self) -> Int {
  opaque

  claim result >= 0

  if @fits() { ((@width - @extra.size - @total()) << rate_bits) / @total() } else { 0 }
}

// A fragment's offset in the window, given the weight of the fragments that come before it.
pub spec fn Plan.offset(self, preceding: Int, size: Int) -> Int {
  opaque

  filled = preceding + if preceding >= @load.before { @load.needed } else { 0 }
  share = ((2 * filled + max(size, 1)) * @rate()) >> (rate_bits + 1)
  filled + share + if preceding >= @load.before + @extra.lead { @extra.size } else { 0 }
}

// Works out a plan's offsets, for a window of any width.
pub type Spread { load: Load, extra: Extra, rate: i128, pub readonly plan: ProofOnly<Plan> }
  claim @plan.width <= 1 << 56
  claim @load == @plan.load and @extra == @plan.extra and @rate == @plan.rate()

pub inline fn Spread.new(load: Load, extra: Extra, width: Size) -> Spread {
  require 1 <= load.needed, load.total() + extra.size <= width

  claim result.plan == Plan { load, extra, width }

  rate = (i128(width - extra.size - load.total()) << rate_bits) / load.total()
  Spread { load, extra, rate, plan: proof_only(Plan { load, extra, width }) }
}

pub inline fn Spread.offset(self, preceding: Size, size: Size) -> Size {
  proved require @plan.fits()
    and 0 <= preceding <= @plan.load.before + @plan.load.after - weight(size)
  claim never panics
  claim result == @plan.offset(preceding, size)

  proof fragments_stay_inside(@plan, preceding, size)
  filled = preceding + if preceding < @load.before { 0 } else { @load.needed }
  extra = if preceding < @load.before + @extra.lead { 0 } else { @extra.size }
  filled + extra + Int((i128(2 * filled + weight(size)) * @rate) >> (rate_bits + 1))
}

// Each fragment ends before the next begins, and at the crowded spot the needed bytes fit between.
pub proof fn neighbors_stay_apart(plan: Plan, preceding: Size, size: Size, next: Size) {
  require plan.fits()

  spec through = preceding + weight(size)
  spec gap = if through == plan.load.before { plan.load.needed } else { 0 }

  claim plan.offset(preceding, size) + size + gap <= plan.offset(through, next)
}

// Each fragment lies inside the window, and the needed bytes fit if the spot is at either edge.
pub proof fn fragments_stay_inside(plan: Plan, preceding: Size, size: Size) {
  require plan.fits(), preceding + weight(size) <= plan.load.before + plan.load.after

  spec offset = plan.offset(preceding, size)
  spec gap = if preceding + weight(size) == plan.load.before { plan.load.needed } else { 0 }

  claim 0 <= offset and offset + size + gap <= plan.width
  claim if preceding == plan.load.before { offset >= plan.load.needed }
}

// The widest window that a NarrowSpread is for. It and a draft of it fit in a core's own cache.
pub const widest_narrow = 256 << 10

type NarrowSize = Int where 0 <= it <= widest_narrow

// Gives the same offsets as a Spread, in 64-bit arithmetic. Each byte of preceding weight adds
// `step` to an offset, passing the crowded spot adds `jump`, and passing the extra room adds
// `leap`. Those have one more fractional bit than the rate.
pub type NarrowSpread {
  before: Size,
  before_extra: Int,
  rate: Int,
  step: Int,
  jump: Int,
  leap: Int,
  pub readonly plan: ProofOnly<Plan>,
}
  claim @plan.fits() and @plan.width <= widest_narrow
  claim @before == @plan.load.before and @rate == @plan.rate()
  claim @step == (2 << rate_bits) + 2 * @rate
  claim @jump == @plan.load.needed * @step
  claim @before_extra == @before + @plan.extra.lead and @leap == @plan.extra.size << (rate_bits + 1)

pub inline fn NarrowSpread.new(load: Load, extra: Extra, width: NarrowSize) -> NarrowSpread {
  require 1 <= load.needed, load.total() + extra.size <= width

  claim result.plan == Plan { load, extra, width }

  rate = ((width - extra.size - load.total()) << rate_bits) / load.total()
  step = (2 << rate_bits) + 2 * rate
  NarrowSpread {
    before: load.before,
    before_extra: load.before + extra.lead,
    rate,
    step,
    jump: load.needed * step,
    leap: extra.size << (rate_bits + 1),
    plan: proof_only(Plan { load, extra, width }),
  }
}

pub inline fn NarrowSpread.offset(self, preceding: Int, size: Size) -> Int {
  claim result == @plan.offset(preceding, size)

  past_spot = if preceding < @before { 0 } else { @jump }
  jump = past_spot + if preceding < @before_extra { 0 } else { @leap }
  prove (preceding * @step + max(size, 1) * @rate + jump) >> (rate_bits + 1)
    == @plan.offset(preceding, size)
  prove max(size, 1) * @rate >= 0 and jump >= 0 and (preceding < 0 or preceding * @step >= 0)
  (preceding * @step + weight(size) * @rate + jump) >> (rate_bits + 1)
}

// A window gets the same layout, whichever way it's respaced.
pub proof fn narrow_spread_agrees(
  load: Load,
  extra: Extra,
  width: NarrowSize,
  preceding: Size,
  size: Size,
) {
  require 1 <= load.needed, load.total() + extra.size <= width
  require preceding + weight(size) <= load.before + load.after

  claim NarrowSpread.new(load, extra, width).offset(preceding, size)
    == Spread.new(load, extra, width).offset(preceding, size)
}
