// Times filling a page's slots in each order, and counts what it copies.

import ../columns { Columns }
import ./template { Filling, Method, Order, Template }

fn main() {
  columns = Columns { name_width: 44, cell_width: 18 }
  columns.print_row("ns/edit (copies/byte)", Order.all.map(order => "{order.name}"))
  for template in [
    Template { slots: 1_000_000, filled_size: 200 },
    Template { slots: 1_000_000, slot_size: 32, filled_size: 100 },
    Template { slots: 100_000, filled_size: 1000 },
    Template { slots: 100_000, markup: ["</td><td>"], filled_size: 300 },
    Template { slots: 100_000, markup: ["</td><td>"], slot_size: 8, filled_size: 300 },
  ] {
    markup = template.markup.join("")
    for method in Method.all {
      columns.print_row(
        "{template.slots} {markup}[{template.slot_size} to {template.filled_size}] {method.name}",
        Order.all.map(order => measure(template, order, method)),
      )
    }
  }
}

fn measure(template: Template, order: Order, method: Method) -> Text {
  var filling = Filling.new(template)
  (size, copied) = (filling.page.size, filling.page.bytes_copied)
  nanoseconds = filling.fill_all(order, method).float_seconds() * 1e9 / F64(template.slots)
  copies = F64(filling.page.bytes_copied - copied) / F64(filling.page.size - size)
  "{nanoseconds.to_fixed(0)} ({copies.to_fixed(1)})"
}
