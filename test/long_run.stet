// Checks that the renderer's long run ends with the document that it always has, and with the
// capacity and the copying that README.md's figures come from.

import ../bench/long_run/renderer { Method, Renderer, full_run }

const expected =
  "697209 fragments, 42518432 bytes in a region of 101063181, 655062346 moved, CRC 1219244134"

fn main() -> u8 {
  for method in Method.all {
    var renderer = Renderer.new(method)
    renderer.run(full_run)
    if renderer.summary() != expected {
      Log.line("with {method.name}, the run ended with {renderer.summary()}")
      return 1
    }
  }

  0
}
