// Times moving a row in one call, and by removing and inserting its fragments one by one.

import ./rotation { Method, Rotation }

const moves = 100_000

fn main() {
  for method in Method.all {
    var rotation = Rotation.new()
    nanoseconds = rotation.run(method, moves).float_seconds() * 1e9 / F64(moves)
    Console.print("{method.name.pad_end(12)} {nanoseconds.to_fixed(0)} ns for each row")
  }
}
