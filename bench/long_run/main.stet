// Times a renderer's long run over one large page.

import ./renderer { Method, Renderer, full_run }

fn main() -> u8 {
  method = match Env.args() {
    [] => Method.sweep
    [name] if Method.from_name(name) is some(named) => named
    else => {
      Log.line("usage: long_run [sweep | copy_into]")
      return 2
    }
  }

  var renderer = Renderer.new(method)
  started = Clock.monotonic()
  renderer.run(full_run)
  editing = Clock.monotonic() - started - renderer.time_sweeping
  Console.print(renderer.summary())
  Log.line("{editing.ms()} ms editing, {renderer.time_sweeping.ms()} ms sweeping")
  0
}
