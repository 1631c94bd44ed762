// Checks that edits which work steadily through a large page aren't much slower than others.

import fragments { Region }
import ../../bench/filling/template { Filling, Method, Order, Template }
import ../checks { best_times, check }

const turns = 2

fn time_filling(template: Template, order: Order, method: Method, document: [u8]) -> Duration {
  [best] = best_times(turns, () => {
    var filling = Filling.new(template)
    taken = filling.fill_all(order, method)
    check(filling.page.to_bytes() == document, "a slot's text isn't in its place")
    [taken]
  })

  best
}

fn check_filling(template: Template, method: Method, orders: [Order], size: Size) {
  document = template.document(method)
  check(document.size == size, "the page has {document.size} bytes")
  scattered = time_filling(template, :scattered, method, document)
  for order in orders {
    steady = time_filling(template, order, method, document)
    check(
      steady <= scattered * 5,
      "filling {template} {order.name} by {method.name} took {steady}, against {scattered}",
    )
  }
}

const cell_count = 1_000_000
const cell = "0123456789abcdef0123456789abcdef"

fn time_cells(tag: Str, is_closed_first: Bool) -> Duration {
  var page = Region.new()
  started = Clock.monotonic()
  for _ in 0..cell_count {
    if is_closed_first {
      _ = page.insert(:before(page.insert(:last, tag)), cell)
    } else {
      _ = page.insert(:last, cell)
      _ = page.insert(:last, tag)
    }
  }

  taken = Clock.monotonic() - started
  check(page.to_bytes() == "{cell}{tag}".repeat(cell_count).bytes, "the cells are wrong")
  taken
}

fn check_writing_inside(tag: Str) {
  [inside, appending] = best_times(2 * turns, () => {
    [time_cells(tag, is_closed_first: true), time_cells(tag, is_closed_first: false)]
  })

  check(inside <= appending * 5, "writing before \"{tag}\" took {inside}, against {appending}")
}

fn main() {
  for slot_size in [0, 8] {
    cells = Template { slots: 100_000, markup: ["</td><td>"], slot_size, filled_size: 300 }
    check_filling(cells, :replace, [:forward, :backward, :two_passes], 30_900_000)
  }

  for method in [Method.replace, Method.resize] {
    slots = Template { slots: 1_000_000, filled_size: 200 }
    check_filling(slots, method, [:forward, :backward], 200_000_000)
  }

  check_writing_inside("</td>")
  check_writing_inside("")
}
