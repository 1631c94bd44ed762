// A plain version of Region, which the tuned one has to agree with, down to each offset. It shares
// no code with the package. Fragments are in a linked list, and each keeps its own bytes.

pub data Fragment { offset: Int, contents: List<u8>, credit: Int, previous: Size, next: Size }

// A fragment's id is its index, which is never reused. These two mark the ends of the region.
pub const start_marker = 0
pub const end_marker = 1

pub type PlainRegion {
  pub readonly fragments: List<Fragment>,
  pub readonly bytes_moved: Int = 0,
  pub readonly bytes_copied: Int = 0,
  pub readonly last_window: (Int, Int)? = none,

  // The latest run is first, and `added` counts the bytes since the last respacing.
  runs: List<Run> = List.filled(4, Run {}),
  added: Int = 0,
}

data Run { offset: Int = 0, range: Int = 0, credit: Int = 0, respacings: Int = 0, lead: Int = 0 }

// The walls are the fragments just outside it, and the rest are weights.
data Window { left_wall: Size, right_wall: Size, before: Int, needed: Int, after: Int }

fn Window.load(self) -> Int { @before + @needed + @after }

fn Fragment.end(self) -> Int { @offset + @contents.size }

fn Fragment.weight(self) -> Int { max(@contents.size, 1) }

pub fn PlainRegion.new(capacity: Size) -> PlainRegion {
  marker = Fragment { offset: 0, contents: [], credit: 0, previous: start_marker, next: end_marker }
  PlainRegion { fragments: [marker, Fragment { ..marker, offset: capacity }] }
}

pub fn PlainRegion.capacity(self) -> Int { @fragments[end_marker].offset }

pub fn PlainRegion.insert_after(edit self, left: Size, contents: [u8]) -> Size {
  right = @fragments[left].next
  left_credit = replace(edit @fragments[left].credit, 0)
  right_credit = replace(edit @fragments[right].credit, 0)
  @added += contents.size
  credit = @make_room(left, contents.size, left_credit + right_credit + contents.size)
  offset = @place(left, right, contents.size, keep_left: left_credit >= right_credit)
  id = @fragments.size
  @fragments.push(Fragment { offset, contents, credit, previous: left, next: right })
  @fragments[left].next = id
  @fragments[right].previous = id
  id
}

pub fn PlainRegion.resize(edit self, id: Size, size: Size) {
  growth = size - @fragments[id].contents.size
  if growth > 0 {
    @added += growth
    credit = @make_room(id, growth, @fragments[id].credit + growth)
    @fragments[id].credit = credit
  }

  @fragments[id].contents.truncate(size)
  @fragments[id].contents.grow_to(size, 0)
}

pub fn PlainRegion.replace(edit self, id: Size, contents: [u8]) {
  (left, right) = (@fragments[id].previous, @fragments[id].next)
  growth = contents.size - @fragments[id].contents.size
  @added += max(growth, 0)
  if growth > @distance(id, right) {
    @fragments[id].contents.clear()
    @fragments[id].offset = @fragments[left].end()
    credit = @make_room(id, contents.size, @fragments[id].credit + growth)
    @fragments[id].credit = credit
    @fragments[id].offset = @place(left, right, contents.size, keep_left: true)
  }

  @fragments[id].contents = contents
}

pub fn PlainRegion.remove(edit self, id: Size) {
  @unlink(id)
  @fragments[id].contents = []
}

fn PlainRegion.unlink(edit self, id: Size) {
  (left, right) = (@fragments[id].previous, @fragments[id].next)
  @fragments[left].next = right
  @fragments[right].previous = left
}

pub fn PlainRegion.insert_all_after(edit self, left: Size, all_contents: [[u8]]) {
  var ids = List<Size>()
  for contents in all_contents {
    ids.push(@fragments.size)
    @fragments.push(Fragment { offset: 0, contents, credit: 0, previous: left, next: left })
  }

  @link_after(left, ids)
}

// `ids` are a section's fragments, and `left` is outside it.
pub fn PlainRegion.move_after(edit self, left: Size, ids: [Size]) {
  if @fragments[left].next == ids[0] { return }
  for id in ids { @unlink(id) }
  @link_after(left, ids)
}

fn PlainRegion.link_after(edit self, left: Size, ids: [Size]) {
  right = @fragments[left].next
  size = ids.sum(id => @fragments[id].contents.size)
  weight = ids.sum(id => @fragments[id].weight())
  left_credit = replace(edit @fragments[left].credit, 0)
  right_credit = replace(edit @fragments[right].credit, 0)
  needed = if @distance(left, right) >= size { size } else { weight }
  @added += size
  credit = @make_room(left, needed, left_credit + right_credit + size)

  spare = @distance(left, right) - size
  padding = min(spare, weight / 2)
  start = @fragments[left].end() + if left_credit >= right_credit { 0 } else { spare - padding }
  var previous = left, filled = 0, preceding = 0
  for id in ids {
    @fragments[previous].next = id
    @fragments[right].previous = id
    edit fragment = @fragments[id]
    fragment.offset = start + filled + padding * (2 * preceding + fragment.weight()) / (2 * weight)
    (fragment.credit, fragment.previous, fragment.next) = (0, previous, right)
    filled += fragment.contents.size
    preceding += fragment.weight()
    previous = id
  }

  if left_credit == right_credit {
    @fragments[ids[0]].credit = credit / 2
    @fragments[previous].credit += credit - credit / 2
  } else {
    @fragments[if left_credit > right_credit { previous } else { ids[0] }].credit = credit
  }
}

fn PlainRegion.distance(self, left: Size, right: Size) -> Int {
  @fragments[right].offset - @fragments[left].end()
}

fn PlainRegion.place(self, left: Size, right: Size, size: Int, keep_left: Bool) -> Int {
  spare = @distance(left, right) - size
  margin = min(spare, size) / 2
  @fragments[left].end() + if keep_left { margin } else { spare - margin }
}

// Returns the credit that's left.
fn PlainRegion.make_room(edit self, left: Size, needed: Int, earned: Int) -> Int {
  credit = min(earned, 0xffff_ffff)
  if @distance(left, @fragments[left].next) >= needed { return credit }

  window = @window_around(left, needed)
  if not @is_sparse_enough(window) { @fragments[end_marker].offset = 3 * window.load() }
  right = @fragments[left].next
  var run = @take_run(@fragments[right].offset)
  own = max(credit - needed, 0)
  run_pays = run.respacings >= 32 and run.credit > own
  free = @distance(window.left_wall, window.right_wall) - window.load()
  kept = min(free.ceil_div(4), window.load() / 2)
  extra = min(4 * if run_pays { run.credit } else { own }, free - kept)
  price = min(extra, window.load()).ceil_div(4)
  if run_pays and not @is_sparse_enough(window, extra) { run.credit -= price.ceil_div(2) }
  @respace(window, extra, lead: if run_pays and credit <= 8 * needed { run.lead } else { 0 })
  @runs.insert(0, Run { ..run, offset: @fragments[right].offset, range: needed + extra })
  if run_pays { credit } else { credit - price }
}

// Takes the run that has got to this offset off the list, or else drops the oldest for a new one.
fn PlainRegion.take_run(edit self, offset: Int) -> Run {
  distances = @runs.map(run => max((offset - run.offset).abs() - run.range - 1024, 0))
  nearest = distances.find_min_by(distance => distance) else panic("there are always four runs")
  credit = min(@runs[nearest].credit + replace(edit @added, 0), 0xffff_ffff)
  fare = distances[nearest] / 8
  if fare > credit {
    @runs.pop()
    return Run {}
  }

  run = @runs.remove(nearest)
  var lead = 0
  if offset < run.offset { lead = max(run.lead - 1, -16) }
  if offset > run.offset { lead = min(run.lead + 1, 16) }
  Run { credit: credit - fare, respacings: run.respacings + 1, lead }
}

fn PlainRegion.window_around(self, left: Size, needed: Int) -> Window {
  var left_wall = left, right_wall = @fragments[left].next, before = 0, after = 0, reach = 16
  loop {
    while left_wall != start_marker and before + @fragments[left_wall].weight() <= reach {
      before += @fragments[left_wall].weight()
      left_wall = @fragments[left_wall].previous
    }

    while right_wall != end_marker and after + @fragments[right_wall].weight() <= reach {
      after += @fragments[right_wall].weight()
      right_wall = @fragments[right_wall].next
    }

    window = Window { left_wall, right_wall, before, needed, after }
    is_whole = left_wall == start_marker and right_wall == end_marker
    if is_whole or @is_sparse_enough(window) { return window }
    reach *= 2
  }
}

fn PlainRegion.is_sparse_enough(self, window: Window, set_aside: Int = 0) -> Bool {
  (load, width) = (window.load(), @distance(window.left_wall, window.right_wall) - set_aside)
  levels = @capacity().bit_width()
  load < width and load * 2 * levels <= width * (2 * levels - load.bit_width())
}

fn PlainRegion.respace(edit self, window: Window, extra: Int, lead: Int) {
  start = @fragments[window.left_wall].end()
  width = @distance(window.left_wall, window.right_wall)
  rate = (i128(width - extra - window.load()) << 32) / window.load()
  var id = @fragments[window.left_wall].next, preceding = 0, moved = 0
  while id != window.right_wall {
    edit fragment = @fragments[id]
    filled = preceding + if preceding >= window.before { window.needed } else { 0 }
    share = Int((i128(2 * filled + fragment.weight()) * rate) >> 33)
    offset = start + filled + share + if preceding >= window.before + lead { extra } else { 0 }
    if offset != fragment.offset { moved += fragment.contents.size }
    fragment.offset = offset
    preceding += fragment.weight()
    id = fragment.next
  }

  // A narrow window that isn't mostly gaps goes through a draft, unless it's at the region's end.
  is_drafted =
    width <= min(4 * (window.load() + 96), 256 << 10) and start + width + 96 <= @capacity()
  @bytes_moved += moved
  @bytes_copied += if is_drafted { preceding + width } else { moved }
  @last_window = (start, width)
}
