// A page of the directory, which has a column for each part of an entry. A sweep then reads only
// the spans, and a search only the slots.
//
// Whole columns are searched and shifted, with vector instructions. That's quicker than doing just
// the part that matters, whose length the processor can't predict.

import masks
import ./cache { cache_line }

pub const page_size = 32

const spans_per_line = cache_line / 8
const slots_per_line = cache_line / 4

pub type Index = Int where 0 <= it < page_size

// The credit is for bytes that were added here lately (see credit.stet).
pub data Entry { span: u64, slot: u32, generation: u32 = 0, credit: u32 = 0 }

// Rows that aren't in use have slot 0, which no handle has.
pub data Page {
  spans: [u64; page_size] = [0; page_size],
  slots: [u32; page_size] = [0; page_size],
  generations: [u32; page_size] = [0; page_size],
  credits: [u32; page_size] = [0; page_size],
}

pub inline fn Page.find(self, slot: u32, generation: u32) -> Index? {
  claim if result is some(row) { @slots[row] == slot and @generations[row] == generation }
  claim every row in 0..page_size {
    is_first = @slots[row] == slot and every earlier in 0..row { @slots[earlier] != slot }
    if is_first and @generations[row] == generation { result is not none }
  }

  matches = masks.bitmask_x32(index => @slots[index] == slot)
  if matches == 0 { return none }
  index = matches.trailing_zeros()
  if @generations[index] == generation { index } else { none }
}

pub inline fn Page.prefetch_spans(self) {
  for line in 0..page_size / spans_per_line { @spans.prefetch(line * spans_per_line) }
}

pub inline fn Page.prefetch(self) {
  for line in 0..page_size / slots_per_line {
    index = line * slots_per_line
    @slots.prefetch(index)
    @generations.prefetch(index)
    @credits.prefetch(index)
  }

  @prefetch_spans()
}

pub fn Page.get(self, index: Index) -> Entry {
  Entry {
    span: @spans[index],
    slot: @slots[index],
    generation: @generations[index],
    credit: @credits[index],
  }
}

pub fn Page.set(edit self, index: Index, entry: Entry) {
  @spans[index] = entry.span
  @slots[index] = entry.slot
  @generations[index] = entry.generation
  @credits[index] = entry.credit
}

// The last row has to be unused.
pub inline fn Page.insert(edit self, index: Index, entry: Entry) {
  claim every k in 0..page_size {
    @get(k)
      == if k == index {
        entry
      } else {
        (old self).get(if k < index { k } else { k - 1 })
      }
  }

  shift_in(edit @spans, index, entry.span)
  shift_in(edit @slots, index, entry.slot)
  shift_in(edit @generations, index, entry.generation)
  shift_in(edit @credits, index, entry.credit)
}

pub inline fn Page.remove(edit self, index: Index) {
  claim every k in 0..page_size - 1 {
    @get(k) == (old self).get(if k < index { k } else { k + 1 })
  }

  claim @slots[page_size - 1] == 0

  shift_out(edit @spans, index, 0)
  shift_out(edit @slots, index, 0)
  shift_out(edit @generations, index, 0)
  shift_out(edit @credits, index, 0)
}

inline fn shift_in<T: Plain>(edit column: [T; page_size], index: Index, added: T) {
  claim every k in 0..index { identical(column[k], (old column)[k]) }
  claim identical(column[index], added)
  claim every k in index + 1..page_size { identical(column[k], (old column)[k - 1]) }

  var before = [added; page_size], shifted = [added; page_size]
  for k in 0..page_size { before[k] = column[k] }
  for k in 0..page_size { shifted[k] = before[(k + page_size - 1) % page_size] }
  for k in 0..page_size {
    column[k] = if k < index { before[k] } else if k == index { added } else { shifted[k] }
  }
}

inline fn shift_out<T: Plain>(edit column: [T; page_size], index: Index, unused: T) {
  claim every k in 0..index { identical(column[k], (old column)[k]) }
  claim every k in index..page_size - 1 { identical(column[k], (old column)[k + 1]) }
  claim identical(column[page_size - 1], unused)

  var before = [unused; page_size], shifted = [unused; page_size]
  for k in 0..page_size { before[k] = column[k] }
  for k in 0..page_size {
    shifted[k] = if k + 1 < page_size { before[k + 1] } else { unused }
  }

  for k in 0..page_size {
    column[k] = if k < index { before[k] } else { shifted[k] }
  }
}
