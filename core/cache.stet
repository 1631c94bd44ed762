// Fetches a region's bytes into the processor's cache before they're needed.

pub const cache_line = 64

const bytes_ahead = 4096

// Starts fetching the bytes that a sweep will reach soon after this offset.
pub inline fn prefetch_past(offset: Size, bytes: [u8]) {
  for line in 0..3 { bytes.prefetch(offset + bytes_ahead + line * cache_line) }
}
