// Copies fragments with fewer branches on their sizes than `copy_from` takes. Sizes vary at random,
// and a mispredicted branch costs more than copying a short fragment does.

// A fragment up to this size is copied by a fixed number of vector instructions.
pub const block_size = 96

const piece_size = 16

// Does what `target.copy_from(source)` does, in pieces that overlap as much as they have to.
pub inline fn write(edit target: [u8], source: [u8]) {
  require target.size == source.size

  claim target == source

  if not piece_size <= source.size <= block_size { return target.copy_from(source) }
  for piece in 0..block_size / piece_size {
    at = min(piece * piece_size, source.size - piece_size)
    target[at..at + piece_size].copy_from(source[at..at + piece_size])
  }
}

// Copies `size` bytes, or a whole block if that's more. Both sides need room for that.
pub inline fn spill(edit target: [u8], to: Size, source: [u8], from: Size, size: Size) {
  claim target[to..to + size] == source[from..from + size]
  claim target[..to] == (old target)[..to]

  if size <= block_size {
    var block = [u8(0); block_size]
    block.copy_from(source[from..from + block_size])
    target[to..to + block_size].copy_from(block)
  } else {
    target[to..to + size].copy_from(source[from..from + size])
  }
}
