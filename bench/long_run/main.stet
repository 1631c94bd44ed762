// Times a renderer's long run over one large page. The argument is a seed.

import ./renderer { Renderer, full_run }

fn main() -> u8 {
  seed = match Env.args() {
    [] => 1
    [number] if number.to_int() is some(given) => given
    else => {
      Log.line("usage: long_run [SEED]")
      return 2
    }
  }

  var renderer = Renderer.new(seed)
  started = Clock.monotonic()
  renderer.run(full_run)
  editing = Clock.monotonic() - started - renderer.time_sweeping
  Console.print(renderer.summary())
  Log.line("{editing.ms()} ms editing, {renderer.time_sweeping.ms()} ms sweeping")
  0
}
