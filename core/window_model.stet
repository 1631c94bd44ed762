// What a window stands for, where respacing it puts each fragment, and why that's a sound layout.
// None of this is compiled.

part of window

pub spec fn Window.is_in(self, directory: Directory) -> Bool {
  directory.is_valid()
    and is_ordered(directory.spans())
    and 0
      <= directory.position(@left_wall)
      < directory.position(@right_wall)
      < directory.spans().size
}

// The window is around the spot, and its load is what it has on each side of it.
pub spec fn Window.is_around(self, directory: Directory, spot: Int) -> Bool {
  (left, right) = (directory.position(@left_wall), directory.position(@right_wall))
  directory.is_valid()
    and 0 <= left <= spot < right < directory.spans().size
    and @load.before == weight_of(directory.spans(), left + 1, spot + 1)
    and @load.after == weight_of(directory.spans(), spot + 1, right)
}

// A side's weights are right for its wall, and it hasn't gone beyond the reach.
spec fn Side.is_left_of(self, directory: Directory, spot: Int, reach: Int) -> Bool {
  (spans, wall) = (directory.spans(), directory.position(@wall))
  0 <= wall <= spot < spans.size
    and @wall_span == spans[wall]
    and @weight == weight_of(spans, wall + 1, spot + 1) <= reach
    and if wall == 0 {
      @with_wall == out_of_reach
    } else {
      @with_wall == weight_of(spans, wall, spot + 1) < out_of_reach
    }
}

spec fn Side.is_right_of(self, directory: Directory, spot: Int, reach: Int) -> Bool {
  (spans, wall) = (directory.spans(), directory.position(@wall))
  0 <= spot < wall < spans.size
    and @wall_span == spans[wall]
    and @weight == weight_of(spans, spot + 1, wall) <= reach
    and if wall == spans.size - 1 {
      @with_wall == out_of_reach
    } else {
      @with_wall == weight_of(spans, spot + 1, wall + 1) < out_of_reach
    }
}

// A plan for the spans between two positions in a layout.
spec data Respacing { spans: List<Span>, left: Int, right: Int, plan: Plan }

spec fn Window.respacing(self, directory: Directory, extra: Extra, width: Int) -> Respacing {
  Respacing {
    spans: directory.spans(),
    left: directory.position(@left_wall),
    right: directory.position(@right_wall),
    plan: Plan { load: @load, extra, width },
  }
}

spec fn Respacing.is_sound(self) -> Bool {
  0 <= @left < @right < @spans.size
    and is_ordered(@spans)
    and @plan.fits()
    and @plan.width == distance(@spans, @left, @right)
    and @plan.load.before + @plan.load.after == @preceding(@right)
}

spec fn Respacing.preceding(self, k: Int) -> Int { weight_of(@spans, @left + 1, k) }

spec fn Respacing.target(self, k: Int) -> Int {
  require 0 <= @left < k < @spans.size

  end_of(@spans[@left]) + @plan.offset(@preceding(k), @spans[k].size)
}

// Where the span at position `k` ends up.
spec fn Respacing.goal(self, k: Int) -> Span {
  opaque

  require @is_sound(), 0 <= k < @spans.size

  claim result.size == @spans[k].size
  claim if @left < k < @right {
    result.offset == @target(k)
      and end_of(@spans[@left]) <= result.offset
      and end_of(result) <= @spans[@right].offset
  } else {
    result == @spans[k]
  }

  if not @left < k < @right { return @spans[k] }
  proof @target_is_inside(k)
  Span { offset: @target(k), size: @spans[k].size }
}

spec fn Respacing.gives(self, spans: [Span]) -> Bool {
  @is_sound() and spans.size == @spans.size and every k, span in spans { span == @goal(k) }
}

proof fn Respacing.target_is_inside(self, k: Int) {
  require @is_sound(), @left < k < @right

  claim end_of(@spans[@left]) + @room_before(k) <= @target(k)
  claim @target(k) + @spans[k].size + @room_before(k + 1) <= @spans[@right].offset

  density.fragments_stay_inside(@plan, @preceding(k), @spans[k].size)
}

// The gap that has to be left before position `k`.
spec fn Respacing.room_before(self, k: Int) -> Int {
  if @preceding(k) == @plan.load.before { @plan.load.needed } else { 0 }
}

proof fn Respacing.leaves_room(self, k: Int) {
  require @is_sound(), @left <= k < @right

  claim end_of(@goal(k)) + @room_before(k + 1) <= @goal(k + 1).offset

  // At the right wall, the room comes from staying inside the window.
  if @left < k { @target_is_inside(k) }

  // Away from the walls, the room comes from the formula.
  if @left < k {
    density.neighbors_stay_apart(@plan, @preceding(k), @spans[k].size, @spans[k + 1].size)
  }
}

proof fn Respacing.keeps_order(self, j: Int, k: Int) {
  require @is_sound(), 0 <= j < k < @spans.size
  decreases k

  about @goal(j), @goal(k)

  claim end_of(@goal(j)) <= @goal(k).offset

  // Neighbors stay apart, and the rest follows by induction.
  if @left < k <= @right { @leaves_room(k - 1) }
  if j < k - 1 { @keeps_order(j, k - 1) }
}

// The draft has the window's fragments up to position `end`, each where it will be in the window.
spec fn Respacing.is_drafted(self, end: Int, bytes: [u8], draft: [u8]) -> Bool {
  require @is_sound(), end <= @right

  every k in @left + 1..end {
    drafted = Span { offset: @goal(k).offset - end_of(@spans[@left]), size: @spans[k].size }
    end_of(drafted) <= draft.size and bytes_at(draft, drafted) == bytes_at(bytes, @spans[k])
  }
}

// Partway through moving in place. Of the fragments before position `passed`, those that go left
// have gone. From `settled` on, they all have.
spec fn Respacing.has_reached(self, passed: Int, settled: Int, spans: [Span]) -> Bool {
  @is_sound() and spans.size == @spans.size and every k, span in spans {
    has_moved = k >= settled or (k < passed and @goal(k).offset < @spans[k].offset)
    span == if has_moved { @goal(k) } else { @spans[k] }
  }
}

proof fn Respacing.stays_ordered(self, passed: Int, settled: Int, spans: [Span]) {
  require @has_reached(passed, settled, spans), passed == @right or settled == @right

  claim is_ordered(spans)
}

// The size of the fragments before position `end` that go left.
spec fn Respacing.going_left(self, end: Int) -> Int {
  require @is_sound(), @left < end <= @right
  decreases end

  claim result <= @preceding(end)

  k = end - 1
  if k == @left { return 0 }
  proof weight_of_one(@spans, k)
  @going_left(k) + if @goal(k).offset < @spans[k].offset { @spans[k].size } else { 0 }
}
