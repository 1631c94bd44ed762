// A page that's laid out with slots, which are then filled in some order.

import fragments { Handle, Region }
import random

// Each slot follows its own copy of the markup.
pub data Template { slots: Size, markup: List<Text> = [], slot_size: Size = 0, filled_size: Size }

// How a slot is filled. The last two leave it as it is, and add a fragment after it.
pub type Method = replace | resize | insert | insert_all

// `two_passes` goes forward through both halves of the page, and takes turns between them.
pub type Order = scattered | forward | backward | two_passes

pub fn Order.numbers(self, count: Size) -> List<Int> {
  var numbers = List.filled_by(count, n => match self {
    :scattered | :forward => n
    :backward => count - 1 - n
    :two_passes => n / 2 + n % 2 * count.ceil_div(2)
  })

  var rng = random.new(1)
  if self is :scattered { rng.shuffle(edit numbers) }
  numbers
}

// Each slot's text is cut from this, starting somewhere in its first 251 bytes.
const source = List.filled_by(4096, i => u8(1 + i % 251))

pub type Filling { pub readonly page: Region, template: Template, slots: List<Handle> }

pub fn Filling.new(template: Template) -> Filling {
  var page = Region.new()
  slots = List.filled_by(template.slots, _ => {
    for markup in template.markup { _ = page.insert(:last, markup) }
    page.insert(:last, source[..template.slot_size])
  })

  Filling { page, template, slots }
}

fn text_of(number: Int, size: Size) -> [u8] { source[number % 251..][..size] }

// Returns the fragment that it wrote.
pub fn Filling.fill(edit self, number: Int, method: Method) -> Handle {
  (slot, text) = (@slots[number], text_of(number, @template.filled_size))
  match method {
    :replace => @page.replace(slot, text)
    :resize => @page.resize(slot, text.size)
    :insert => return @page.insert(:after(slot), text[@template.slot_size..])
    :insert_all => return @page.insert_all(:after(slot), [text[@template.slot_size..]])[0]
  }

  slot
}

// Returns how long it took.
pub fn Filling.fill_all(edit self, order: Order, method: Method) -> Duration {
  numbers = order.numbers(@slots.size)
  started = Clock.monotonic()
  for number in numbers { _ = @fill(number, method) }
  Clock.monotonic() - started
}

// What the page should come to, once every slot has been filled.
pub fn Template.document(self, method: Method) -> List<u8> {
  var document = List<u8>()
  for number in 0..@slots {
    for markup in @markup { document.extend(markup) }
    text = text_of(number, @filled_size)
    document.extend(if method is :replace { text[..@slot_size] } else { source[..@slot_size] })
    if method is :resize {
      document.grow_by(@filled_size - @slot_size, 0)
    } else {
      document.extend(text[@slot_size..])
    }
  }

  document
}
