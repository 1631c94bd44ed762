// Passes over the entries in order, a page at a time, for output. The ring can be divided into
// stretches, so that several cores can each sweep their own.

part of directory

// A run of pages, from `first` up to but not including `end`, which is 0 at the end of the ring.
pub type Stretch { first: u32, end: u32 }

pub fn Stretch.whole() -> Stretch { Stretch { first: 0, end: 0 } }

// Divides the ring into stretches of `page_count` pages. The last may have fewer.
pub fn Directory.stretches(self, page_count: Size) -> List<Stretch> {
  proved require @is_valid() and page_count > 0
  claim @has_chain(result) and result.last() is some(last) and @end(last) == @spans().size - 1

  var stretches = List<Stretch>(), first: u32 = 0, id: u32 = 0, length = 0
  loop {
    invariant @is_in_ring(first) and @is_in_ring(id) and @model.starts[first] <= @model.starts[id]

    // The stretches so far cover the ring up to `first`.
    invariant @has_chain(stretches) and 0 <= length < page_count
    invariant if stretches.last() is some(last) {
      last.end == first and first != 0
    } else {
      first == 0
    }

    decreases @list().size - @model.starts[id]

    id = @links[id].next
    length += 1
    if id == 0 or length == page_count {
      stretches.push(Stretch { first, end: id })
      (first, length) = (id, 0)
    }

    if id == 0 { return stretches }
  }
}

pub fn Directory.total_size(self, stretch: Stretch) -> Int {
  proved require @has_stretch(stretch) and layout.is_ordered(@spans())
  claim result == size_of(@spans(), @start(stretch), @end(stretch))

  // With so little to do for each entry, going a page at a time is quicker than `advance`.
  var total = 0, sweep = @sweep(stretch)
  loop {
    invariant @is_sweeping(stretch, sweep)
    invariant total == size_of(@spans(), @start(stretch), @progress(sweep))
    decreases @list().size - @model.starts[sweep.page]

    for index in sweep.index..sweep.end {
      invariant total == size_of(@spans(), @start(stretch), @model.starts[sweep.page] + index)

      proof layout.sizes_fit(@spans(), @start(stretch), @model.starts[sweep.page] + index + 1)
      total += @size(Cursor { page: sweep.page, index })
    }

    sweep = @turn_page(sweep) else return total
  }
}

// How many pages ahead of a sweep are fetched into the cache.
const pages_ahead = 6

// A pass over a stretch. It has rows `index..end` of its page left, and has fetched up to `ahead`.
pub type Sweep { stretch: Stretch, page: u32, index: Int, end: Int, ahead: u32 }

pub inline fn Directory.sweep(self, stretch: Stretch) -> Sweep {
  proved require @has_stretch(stretch)
  claim @is_sweeping(stretch, result) and @progress(result) == @start(stretch)

  var ahead = stretch.first
  for _ in 0..=pages_ahead { ahead = @links[ahead].next }
  @enter_page(stretch, stretch.first, ahead)
}

inline fn Directory.enter_page(self, stretch: Stretch, id: u32, ahead: u32) -> Sweep {
  @prefetch_spans(ahead)

  // The rows leave out the markers.
  link = @links[id]
  Sweep { stretch, page: id, index: Int(id == 0), end: link.count - Int(link.next == 0), ahead }
}

// Returns none after the stretch's last page.
inline fn Directory.turn_page(self, sweep: Sweep) -> Sweep? {
  proved require @is_sweeping(sweep.stretch, sweep)

  spec start = @model.starts[sweep.page]

  claim if result is some(turned) {
    @is_sweeping(sweep.stretch, turned)
      and @progress(turned) == start + sweep.end
      and @model.starts[turned.page] > start
  } else {
    @end(sweep.stretch) == start + sweep.end
  }

  proof pages_are_apart(self, -1, sweep.page)
  next = @links[sweep.page].next
  if next == sweep.stretch.end { return none }
  @enter_page(sweep.stretch, next, @links[sweep.ahead].next)
}

// Returns the span of the stretch's next fragment, if it has any left.
pub inline fn Directory.advance(self, edit sweep: Sweep) -> Span? {
  spec stretch = old sweep.stretch
  spec k = @progress(old sweep)
  proved require @is_sweeping(stretch, sweep)

  claim @is_sweeping(stretch, sweep)
  claim if k < @end(stretch) {
    result == @spans()[k] and @progress(sweep) == k + 1
  } else {
    result is none and @progress(sweep) == k
  }

  while sweep.index >= sweep.end {
    invariant @is_sweeping(stretch, sweep) and @progress(sweep) == k
    decreases @list().size - @model.starts[sweep.page]

    sweep = try @turn_page(sweep)
  }

  proof pages_are_apart(self, -1, sweep.page)
  sweep.index += 1
  @span(Cursor { page: sweep.page, index: sweep.index - 1 })
}
