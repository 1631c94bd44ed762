// Edits a small page, and draws its region after each edit. A dot is a free byte.

import fragments { Region }

fn show(action: Str, region: Region) {
  var picture = List.filled(region.capacity(), u8('.')), next = region.first()
  while next is some(handle) {
    if region.span(handle) is some(span) and region.get(handle) is some(bytes) {
      picture[span.offset..span.end()].copy_from(bytes)
    }

    next = region.next(handle)
  }

  Console.print("{action.pad_end(8)} {picture.utf8_lossy()} {region.bytes_moved} moved so far")
}

fn main() {
  var page = Region.new(64)
  _ = page.insert(:last, "<p>")
  _ = page.insert(:last, "The_")
  animal = page.insert(:last, "fox_")
  verb = page.insert(:last, "jumps")
  _ = page.insert(:last, "</p>")
  show("append", page)

  adjective = page.insert(:before(animal), "quick_")
  show("insert", page)

  _ = page.insert(:after(verb), "!")
  show("insert", page)

  page.replace(animal, "hare_")
  show("replace", page)

  page.resize(verb, 4)
  show("resize", page)

  page.remove(adjective)
  show("remove", page)

  page.sweep(fragment => Stdout.write(fragment))
  Stdout.write("\n")

  page.clear()
  show("clear", page)

  _ = page.insert(:last, "<p>Bye</p>")
  show("insert", page)
}
