// Where each fragment is in the region, and how an entry packs that into one word.

part of directory

// The bytes that a fragment occupies.
pub data Span { offset: Size, size: Size }

pub fn Span.end(self) -> Int { @offset + @size }

// An entry packs its span into one word, with the size in the low 16 bits.
const size_bits = 16

// In an entry, this stands for any size that's at least as big.
const long_size = (1 << size_bits) - 1

pub fn Directory.offset(self, at: Cursor) -> Size {
  proved require @holds(at)
  claim result == @spans()[@position(at)].offset

  Int(@pages[at.page].spans[at.index] >> size_bits)
}

pub inline fn Directory.size(self, at: Cursor) -> Size {
  proved require @holds(at)
  claim result == @spans()[@position(at)].size

  @span(at).size
}

pub inline fn Directory.span(self, at: Cursor) -> Span {
  proved require @holds(at)
  claim result == @spans()[@position(at)]

  @unpack(@pages[at.page].spans[at.index], at)
}

inline fn Directory.unpack(self, packed: u64, at: Cursor) -> Span {
  proved require @holds(at) and packed == @pages[at.page].spans[at.index]
  claim result == @spans()[@position(at)]

  size = Int(packed & long_size)
  Span {
    offset: Int(packed >> size_bits),
    size: if size < long_size { size } else { @long_sizes[@slot(at)] },
  }
}

// The bytes from the end of one entry to the start of a later one.
pub inline fn Directory.between(self, left: Cursor, right: Cursor) -> Span {
  proved require @holds(left) and @holds(right)
  proved require @position(left) < @position(right) and layout.is_ordered(@spans())
  claim never panics
  claim result.offset == @spans()[@position(left)].end()
  claim result.offset + result.size == @spans()[@position(right)].offset

  offset = @span(left).end()
  Span { offset, size: @offset(right) - offset }
}

pub fn Directory.set_offset(edit self, at: Cursor, offset: Size) {
  proved require @holds(at)
  proved require offset <= limits.max_capacity
  claim never panics
  claim @keeps_pages(old self)
  claim @spans() == with_offset((old self).spans(), (old self).position(at), offset)

  edit packed = @pages[at.page].spans[at.index]
  packed = (u64(offset) << size_bits) | (packed & long_size)

  spec k = @position(at)
  @model = proof_only(@model.with_span(k, Span { offset, size: @list()[k].span.size }))
}

pub inline fn Directory.set_span(edit self, at: Cursor, span: Span) {
  proved require @holds(at)
  proved require span.offset <= limits.max_capacity
  claim never panics
  claim @keeps_pages(old self)
  claim @spans() == (old self).spans().with_item_at((old self).position(at), span)

  packed = @pack(span, @slot(at))
  @pages[at.page].spans[at.index] = packed
  @model = proof_only(@model.with_span(@position(at), span))
}

inline fn Directory.pack(edit self, span: Span, slot: u32) -> u64 {
  claim result == packed_span(span)

  if span.size >= long_size {
    @long_sizes.grow_to(Int(slot) + 1, 0)
    @long_sizes[slot] = span.size
  }

  (u64(span.offset) << size_bits) | u64(min(span.size, long_size))
}

// The spans that a walk has finished with, by which a closure's proof knows how far it has got.
pub type Visited = ProofOnly<List<Span>>

// Gives each entry between two others, in order, the offset that `place` returns for its span.
pub inline fn Directory.move_each(
  edit self,
  left: Cursor,
  right: Cursor,
  edit done: Visited,
  place: fn(Span) -> Int,
) {
  spec before = (old self).spans()
  spec stop = (old self).position(right)
  proved require @holds(left) and @holds(right) and @position(left) < stop
  proved require done == before[..@position(left) + 1]

  var id = left.page, first = left.index + 1
  loop {
    invariant @keeps_pages(old self) and @is_in_ring(id) and 0 <= first <= @links[id].count
    invariant done.size == @model.starts[id] + first <= stop
    invariant @spans() == done + before[done.size..]
    decreases @list().size - @model.starts[id]

    proof pages_are_apart(self, -1, id)
    end = if id == right.page { right.index } else { Int(@links[id].count) }
    prove first <= end and @model.starts[id] + end <= stop
    for index in first..end {
      invariant @keeps_pages(old self) and done.size == @model.starts[id] + index
      invariant @spans() == done + before[done.size..]

      at = Cursor { page: id, index }
      @set_offset(at, place(@span(at)))
      done = proof_only(done + [@spans()[done.size]])
    }

    if id == right.page { return }
    (id, first) = (@links[id].next, 0)
  }
}
