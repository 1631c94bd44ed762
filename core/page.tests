fn numbered(n: u32) -> Entry {
  Entry { span: u64(n) << 32, slot: n, generation: n + 100, credit: n + 200 }
}

fn expect_holds(page: Page, entries: [Entry]) {
  for index, entry in entries {
    expect page.get(index) == entry and page.find(entry.slot, entry.generation) == index
    expect page.find(entry.slot, entry.generation + 1) is none
  }

  expect page.slots[entries.size..].all(slot => slot == 0)
}

test "a page shifts its entries as a list does, at any index" {
  var page = Page {}, entries = List.filled_by(page_size - 1, n => numbered(u32(n + 1)))
  for index, entry in entries { page.set(index, entry) }
  index = each(0..page_size)
  page.insert(index, numbered(99))
  entries.insert(index, numbered(99))
  expect_holds(page, entries)

  page.remove(page_size - 1 - index)
  entries.remove(page_size - 1 - index)
  expect_holds(page, entries)
}
