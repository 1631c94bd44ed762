// Times each pattern of edits, and counts what it copies. The argument is the number of edits.

import ./columns { Columns }
import ./patterns { Pattern, Session }

const default_edits = 1_000_000

fn edits_wanted() -> Size? {
  match Env.args() {
    [] => default_edits
    [number] if number.to_int() is some(edits) and edits >= 1 => Size.of(edits)
    else => none
  }
}

fn main() -> u8 {
  edits = edits_wanted() else {
    Log.line("usage: bench [EDITS]")
    return 2
  }

  columns = Columns { name_width: 16, cell_width: 14 }
  columns.print_row("pattern", ["moves/byte", "copies/byte", "ns/edit", "fragments", "sweep MB/s"])
  for pattern in Pattern.all {
    var session = Session.new()
    started = Clock.monotonic()
    session.run(pattern, edits)
    edited = Clock.monotonic()
    document = session.region.to_bytes()
    swept = Clock.monotonic()

    columns.print_row(pattern.name, [
      session.moves_per_byte().to_fixed(1),
      session.copies_per_byte().to_fixed(1),
      ((edited - started).float_seconds() * 1e9 / F64(edits)).to_fixed(0),
      session.region.count.with_commas(),
      (F64(document.size) / 1e6 / (swept - edited).float_seconds()).to_fixed(0),
    ])
  }

  0
}
