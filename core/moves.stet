// Moving one item in an arrangement. Nothing here knows about pointers or time.
import ./arrangement { Arrangement, Capacity, Item, Slot }

// Returns the arrangement in which the item at `from` has moved to `to`, or none if there's no such
// item or it can't go there.
pub fn moved(before: Arrangement, from: Slot, to: Slot, capacity: Capacity) -> Arrangement? {
  var after = before
  item = try take_out(edit after, from)
  if put(edit after, item, to, capacity) { after } else { none }
}

fn take_out(edit arrangement: Arrangement, from: Slot) -> Item? {
  if arrangement.get(from) is none { return none }
  match from.area {
    :page(number) => arrangement.pages[number].remove(from.index)
    :dock => arrangement.dock.remove(from.index)
  }
}

// Returns false if the item can't go there. The page after the last one is added when it's needed.
fn put(edit arrangement: Arrangement, take item: Item, to: Slot, capacity: Capacity) -> Bool {
  if to.index > arrangement.items(to.area).size { return false }
  match to.area {
    :page(number) => {
      if number > arrangement.pages.size or to.index >= capacity.page { return false }
      insert_and_spill(edit arrangement.pages, item, number, to.index, capacity)
    }
    :dock => {
      if arrangement.dock.size >= capacity.dock { return false }
      arrangement.dock.insert(to.index, item)
    }
  }

  true
}

// A page that overflows passes its last item to the front of the next, until one has room.
fn insert_and_spill(
  edit pages: List<List<Item>>,
  take item: Item,
  first_page: Size,
  index: Size,
  capacity: Capacity,
) {
  var carried = item
  for number in first_page..pages.size {
    edit page = pages[number]
    page.insert(if number == first_page { index } else { 0 }, carried)
    if page.size <= capacity.page { return }
    carried = page.remove(page.size - 1)
  }

  pages.push([carried])
}
