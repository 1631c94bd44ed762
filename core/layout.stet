// The words that claims use for a region's layout. None of this is compiled.
//
// A layout is a list of spans in document order. The first and the last are markers of no size, at
// the two ends of the region, and the rest are fragments.

import ./directory { Span }

pub spec fn inserted<T: Exact>(items: [T], k: Int, item: T) -> [T] {
  require 0 <= k <= items.size

  items[..k] + [item] + items[k..]
}

pub spec fn with_offset(spans: [Span], k: Int, offset: Size) -> [Span] {
  require 0 <= k < spans.size

  spans.with_item_at(k, Span { offset, size: spans[k].size })
}
