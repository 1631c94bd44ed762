// The limits of a region's numbers. Passing one is the only way for an edit to panic.

// An entry has 48 bits for an offset, which is as many as an address has.
pub const max_capacity = (1 << 48) - 1

// Each has its own message, since a release doesn't fill in a panic's values.
fn too_many_bytes() -> never { panic("a region can't have 2^48 bytes") }

fn too_many_fragments() -> never { panic("a region can't have 2^32 fragments") }

fn too_much_copying() -> never { panic("a region can't copy 2^63 bytes in its life") }

pub inline fn capacity(bytes: Int) -> Size {
  require bytes >= 0

  claim before too_many_bytes() { bytes >= 1 << 48 }

  if bytes <= max_capacity { bytes } else { too_many_bytes() }
}

// The number for a new slot or page, given how many there are.
pub inline fn next_id(count: Size) -> u32 {
  claim before too_many_fragments() { count >= 1 << 32 }

  u32.of(count) else too_many_fragments()
}

// Adds to a count of bytes that have been copied. A busy region would fill a Size in months, and an
// Int lasts it decades.
pub inline fn add(edit total: Int, bytes: Size) {
  claim before too_much_copying() { old total + bytes >= 1 << 63 }
  claim total == old total + bytes

  total = total.checked_add(bytes) else too_much_copying()
}
