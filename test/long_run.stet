// Checks that the renderer's long run ends as it did before the package was tuned.

import ../bench/long_run/renderer { Renderer, full_run }

const expected =
  "697209 fragments, 42518432 bytes in a region of 104746419, 776020922 moved, CRC 1219244134"

fn main() -> u8 {
  var renderer = Renderer.new(1)
  renderer.run(full_run)
  if renderer.summary() == expected { return 0 }
  Log.line("the run ended with {renderer.summary()}")
  1
}
