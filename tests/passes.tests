// Checks the cost of edits that work steadily through a page, on pages of many shapes. It counts
// work and not time, and sees only what a user of the package does.

import fragments { Handle, Place, Region, Span }
import ../bench/filling/template { Filling, Method, Order, Template }

// Moving a fragment takes about as long as copying this many bytes does. `bytes_copied` alone gives
// no sign of a window that's full of empty ones.
const fragment_cost = 64

type Meter { window: Span? = none, copied: Int = 0, work: Int = 0 }

fn Meter.new(page: Region) -> Meter {
  Meter { window: page.last_window, copied: page.bytes_copied }
}

// Adds the cost of the edit that has just written this fragment.
fn Meter.count(edit self, page: Region, written: Handle) {
  @work += fragment_cost + page.bytes_copied - @copied
  if page.last_window != @window and page.last_window is some(window) {
    var left = written, right = written
    while page.previous(left) is some(next) and is_in(window, page, next) {
      left = next
      @work += fragment_cost
    }

    while page.next(right) is some(next) and is_in(window, page, next) {
      right = next
      @work += fragment_cost
    }
  }

  (@window, @copied) = (page.last_window, page.bytes_copied)
}

fn is_in(window: Span, page: Region, handle: Handle) -> Bool {
  page.span(handle) is some(span) and window.offset <= span.offset and span.end() <= window.end()
}

fn work_of_filling(template: Template, order: Order, method: Method) -> Int {
  var filling = Filling.new(template), meter = Meter.new(filling.page)
  for number in order.numbers(template.slots) {
    written = filling.fill(number, method)
    meter.count(filling.page, written)
  }

  expect filling.page.to_bytes() == template.document(method)
  meter.work
}

type Short = Int where 0 <= it <= 40
type FewShort = List<Short> where it.size <= 3
type Growth = Int where 16 <= it <= 500

test "a steady pass is never much more work than scattered edits that add as much" (
  markup_sizes: FewShort,
  slot_size: Short,
  growth: Growth,
  method: Method,
) {
  set_time_limit(120s)
  markup = markup_sizes.map(size => "m".repeat(size))
  template = Template { slots: 1000, markup, slot_size, filled_size: slot_size + growth }
  scattered = work_of_filling(template, :scattered, method)
  for order in [Order.forward, Order.backward] {
    expect work_of_filling(template, order, method) <= 5 * scattered
  }
}

test "typing single bytes is cheap, even at the end of a pass" {
  var filling = Filling.new(Template { slots: 1000, slot_size: 5, filled_size: 40 })
  written = List.filled_by(990, number => filling.fill(number, :insert))
  var page = filling.page
  place: Place = each(:before(written[989]), :after(written[989]))
  copied = page.bytes_copied
  for _ in 0..20_000 { _ = page.insert(place, "x") }
  expect page.bytes_copied - copied <= 8 * 20_000
}

test "more passes than the region can follow still fill each slot in its place" {
  set_time_limit(120s)
  var page = Region.new(), buffer = List.filled(1_000_000, u8('?'))
  slots = List.filled_by(50_000, _ => page.insert(:last, ""))
  for step in 0..10_000 {
    for number in step..50_000 by 10_000 { page.replace(slots[number], number.zero_pad(8)) }
  }

  page.copy_into(edit buffer)
  expect buffer.size == 400_000
  expect buffer == List.filled_by(50_000, number => number.zero_pad(8)).join("").bytes
}

type End = top | bottom

// Each turn adds some tags at one end of the page, and then writes on the far side of them all.
test "writing inside new tags copies only a few bytes for each one added" (
  first_tag: Short,
  other_tags: FewShort,
  size: Growth,
  end: End,
) {
  set_time_limit(120s)
  var page = Region.new()
  outside: Place = if end is :top { :first } else { :last }
  for _ in 0..2000 {
    tag = page.insert(outside, "t".repeat(first_tag))
    for tag_size in other_tags { _ = page.insert(outside, "t".repeat(tag_size)) }
    _ = page.insert(if end is :top { :after(tag) } else { :before(tag) }, "x".repeat(size))
  }

  expect page.bytes_copied <= 16 * (page.size + page.count)
}
