// The limits of a region's numbers. Passing one is the only way for an edit to panic.

// An entry has 48 bits for an offset, which is as many as an address has.
pub const max_capacity = (1 << 48) - 1

pub fn exceeded(what: Str) -> never { panic("a region can't have that many {what}") }

pub inline fn capacity(bytes: Int) -> Size {
  require bytes >= 0

  if bytes <= max_capacity { bytes } else { exceeded("bytes") }
}

// The number for a new slot or page, given how many there are.
pub inline fn next_id(count: Size) -> u32 { u32.of(count) else exceeded("fragments") }

// Adds to a count of bytes that have been copied. A busy region would fill a Size in months, and an
// Int lasts it decades.
pub inline fn add(edit total: Int, bytes: Size) {
  claim before exceeded(_) { old total + bytes >= 1 << 63 }
  claim total == old total + bytes

  total = total.checked_add(bytes) else exceeded("bytes copied")
}
