// A page of a million fragments of 32 bytes, whose first three keep going to its end.

import fragments { Handle, Region, Section }

pub const fragment_count = 1_000_000
pub const row_length = 3

// `handles` is indexed by the number that a fragment holds.
pub type Rotation { pub readonly page: Region, pub readonly handles: List<Handle>, front: Size = 0 }

pub fn contents_of(number: Int) -> Text { number.zero_pad(32) }

pub fn Rotation.new() -> Rotation {
  var page = Region.new()
  handles = List.filled_by(fragment_count, number => page.insert(:last, contents_of(number)))
  Rotation { page, handles }
}

pub type Method = in_one_call | one_by_one

// Returns how long the moves took.
pub fn Rotation.run(edit self, method: Method, moves: Size) -> Duration {
  started = Clock.monotonic()
  var carried = List<u8>()
  for _ in 0..moves {
    match method {
      :in_one_call => {
        row = Section { first: @handles[@front], last: @handles[@front + row_length - 1] }
        @page.move_section(row, :last)
      }
      :one_by_one => for edit handle in @handles[@front..@front + row_length] {
        carried.clear()
        carried.extend(@page.get(handle) else panic("a fragment was lost"))
        @page.remove(handle)
        handle = @page.insert(:last, carried)
      }
    }

    @front += row_length
  }

  Clock.monotonic() - started
}
