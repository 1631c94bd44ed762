import random
import ./directory { Span }

test "stretches of any length join up into the document" (seed: u8, count: u8) {
  var rng = random.new(seed), directory = Directory.new(0)
  var bytes = List<u8>(), document = List<u8>()
  for _ in 0..count {
    bytes.grow_by(rng.below(20), '.')
    contents = rng.bytes(rng.below(2 * block_size))
    span = Span { offset: bytes.size, size: contents.size }
    _ = directory.insert_after(directory.previous(directory.end_marker()), span)
    bytes.extend(contents)
    document.extend(contents)
  }

  for page_count in [1, 2, 3, pages_per_stretch] {
    var output = List.filled(document.size, u8('?'))
    join_in_parallel(directory, page_count, bytes, edit output)
    expect output == document
  }
}
