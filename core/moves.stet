// Moving one item in an arrangement. Nothing here knows about pointers or time.
import ./arrangement {
  Area, Arrangement, Capacity, Icon, Item, Place, Slot, as_folder, copies_in, copies_on_pages,
  filed_on_pages, pages_fit,
}
import ./order { keeps_the_rest, rest_of, rest_on_pages }

// Returns the arrangement in which the item at `from` has moved to `to`, or none if there's no such
// item or it can't go there. `to` is where it ends up, once the hole that it left has closed.
// Moving an icon inside another icon makes a folder of the two.
pub fn moved(before: Arrangement, from: Place, to: Place, capacity: Capacity) -> Arrangement? {
  claim if result is some(after) { after.is_rearranged(before, capacity) }
  claim if result is some(after) and not is_grouping(from, to) { after.groups_nothing_new(before) }
  claim if result is some(after) and before.item_at(from) is some(held) {
    keeps_the_rest(after, before, held) and after.item_at(to) == held
  }

  // It never lands beyond a hole.
  claim if result is not none and to.in_folder is none and to.slot.index > 0 {
    closed_up(before, from, to.slot.area, to.slot.index - 1) is not none
  }

  // Where it lands, the other items move along to make room.
  claim if result is some(after) and to.in_folder is none {
    every index, item in after.items(to.slot.area) {
      settled = if index > to.slot.index { index - 1 } else { index }
      index == to.slot.index
        or is_inside(from, Slot { area: to.slot.area, index: settled })
        or closed_up(before, from, to.slot.area, settled) == item
    }
  }

  // An icon can always go last in another item that has room for it.
  claim if before.item_at(from) is some(held)
      and not is_inside(from, to.slot)
      and closed_up(before, from, to.slot.area, to.slot.index) is some(target)
      and can_group(held, target, capacity)
      and to.in_folder == target.icons().size {
    result is some(after) and after.get(to.slot) is some(made) and made.is_joining(target, held)
  }

  var after = before
  if from.slot == to.slot and from.in_folder is some(old_index) and to.in_folder is some(index) {
    // Taking the icon out and putting it back would dissolve a folder of two, and lose its name.
    return if reorder_folder(edit after, to.slot, old_index, index) { after } else { none }
  }

  item = try take_out(edit after, from)
  fits = match to.in_folder {
    some(index) => put_in_folder(edit after, item, to.slot, index, capacity)
    none => put_in_slot(edit after, item, to.slot, capacity)
  }

  if fits { after } else { none }
}

// Folders hold only icons, and a full one takes no more.
pub fn can_group(item: Item, target: Item, capacity: Capacity) -> Bool {
  item is :icon(_) and target.icons().size < capacity.folder
}

pub fn items_to_edit(arrangement: Arrangement, area: Area) -> edit List<Item> {
  match area {
    :page(number) => arrangement.pages[number]
    :dock => arrangement.dock
  }
}

fn take_out(edit arrangement: Arrangement, from: Place) -> Item? {
  claim result == (old arrangement).item_at(from)
  claim every slot: Slot {
    if result is not none and not is_inside(from, slot) {
      arrangement.get(slot) == closed_up(old arrangement, from, slot.area, slot.index)
    }
  }

  claim if result is some(item) { keeps_the_rest(arrangement, old arrangement, item) }
  claim if result is some(item) {
    every icon: Icon {
      arrangement.filed(icon) + item.filed(icon) <= (old arrangement).filed(icon)
    }
  }

  claim if result is some(item) {
    every icon: Icon {
      arrangement.copies(icon) + item.copies(icon) == (old arrangement).copies(icon)
    }
  }

  claim every capacity: Capacity {
    if result is some(item) and (old arrangement).fits(capacity) {
      arrangement.fits(capacity) and item.fits(capacity)
    }
  }

  if arrangement.get(from.slot) is none { return none }
  edit items = items_to_edit(edit arrangement, from.slot.area)
  index = from.in_folder else {
    item = items.remove(from.slot.index)
    proof order.slot_emptied(arrangement, old arrangement, from.slot, item)
    return item
  }

  :folder(folder) = items[from.slot.index] else return none
  icon = try folder.icons.get(index)
  proof order.icon_left(folder, index)
  items[from.slot.index] = folder.without(index)
  proof order.slot_changed(arrangement, old arrangement, from.slot, :icon(icon))
  :icon(icon)
}

// This and the next two functions return false if the move isn't possible.
fn reorder_folder(edit arrangement: Arrangement, slot: Slot, from: Size, to: Size) -> Bool {
  claim if (old arrangement).item_at(Place { slot, in_folder: from }) is some(held) {
    keeps_the_rest(arrangement, old arrangement, held)
  }

  claim if result {
    arrangement.item_at(Place { slot, in_folder: to })
      == (old arrangement).item_at(Place { slot, in_folder: from })
  }

  claim every icon: Icon { arrangement.filed(icon) == (old arrangement).filed(icon) }
  claim every icon: Icon { arrangement.copies(icon) == (old arrangement).copies(icon) }
  claim every capacity: Capacity {
    if (old arrangement).fits(capacity) { arrangement.fits(capacity) }
  }

  if arrangement.get(slot) is none { return false }
  if edit items_to_edit(edit arrangement, slot.area)[slot.index] is :folder(folder)
      and max(from, to) < folder.icons.size {
    proof order.icon_left(folder, from)
    spec before = folder
    spec held = Item.icon(folder.icons[from])
    icon = folder.icons.remove(from)
    spec others = folder.icons
    folder.icons.insert(to, icon)
    prove folder.icons.without(to) == others
    prove every each: Icon { folder.icons.count_of(each) == before.icons.count_of(each) }
    proof order.icon_left(folder, to)
    proof order.slot_changed(arrangement, old arrangement, slot, held)

    // This is slow to prove without the step, which takes the sums one level at a time.
    prove every each: Icon {
      copies_in(arrangement.items(slot.area), each)
        == copies_in((old arrangement).items(slot.area), each)
    }

    return true
  }

  false
}

fn put_in_folder(
  edit arrangement: Arrangement,
  item: Item,
  slot: Slot,
  index: Size,
  capacity: Capacity,
) -> Bool {
  claim keeps_the_rest(arrangement, old arrangement, item)
  claim if result {
    arrangement.item_at(Place { slot, in_folder: index }) == item
  }

  claim if (old arrangement).get(slot) is some(target)
      and can_group(item, target, capacity)
      and index == target.icons().size {
    result and arrangement.get(slot) is some(made) and made.is_joining(target, item)
  }

  claim if result {
    every icon: Icon {
      arrangement.copies(icon) == (old arrangement).copies(icon) + item.copies(icon)
    }
  }

  claim if (old arrangement).fits(capacity) { arrangement.fits(capacity) }

  if arrangement.get(slot) is none { return false }
  :icon(icon) = item else return false
  edit target = items_to_edit(edit arrangement, slot.area)[slot.index]
  var folder = as_folder(target)
  if index > folder.icons.size or not can_group(item, target, capacity) { return false }
  folder.icons.insert(index, icon)
  prove folder.icons.without(index) == as_folder(target).icons
  proof order.icon_left(folder, index)
  target = :folder(folder)
  proof order.slot_changed(arrangement, old arrangement, slot, item)
  true
}

// The page after the last one is added when it's needed.
fn put_in_slot(
  edit arrangement: Arrangement,
  take item: Item,
  to: Slot,
  capacity: Capacity,
) -> Bool {
  claim keeps_the_rest(arrangement, old arrangement, old item)
  claim if result { arrangement.get(to) == old item }
  claim if result {
    has_made_room(arrangement.items(to.area), (old arrangement).items(to.area), to.index)
  }

  claim if result {
    every icon: Icon {
      arrangement.filed(icon) == (old arrangement).filed(icon) + (old item).filed(icon)
    }
  }

  claim if result {
    every icon: Icon {
      arrangement.copies(icon) == (old arrangement).copies(icon) + (old item).copies(icon)
    }
  }

  claim if (old arrangement).fits(capacity) and (old item).fits(capacity) {
    arrangement.fits(capacity)
  }

  if to.index > arrangement.items(to.area).size { return false }
  match to.area {
    :page(number) => {
      if number > arrangement.pages.size or to.index >= capacity.page { return false }
      insert_and_spill(edit arrangement.pages, item, number, to.index, capacity)
    }
    :dock => {
      if arrangement.dock.size >= capacity.dock { return false }
      arrangement.dock.insert(to.index, item)
      proof order.slot_emptied(old arrangement, arrangement, to, old item)
    }
  }

  true
}

// A page that overflows passes its last item to the front of the next, until one has room.
fn insert_and_spill(
  edit pages: List<List<Item>>,
  take item: Item,
  first_page: Size,
  index: Size,
  capacity: Capacity,
) {
  require first_page <= pages.size and index < capacity.page
  require index <= (pages.get(first_page)?.size else 0)
  claim pages.get(first_page)?.get(index) == old item
  claim has_made_room(pages[first_page], (old pages).get(first_page) else [], index)
  claim rest_on_pages(pages, old item) == rest_on_pages(old pages, old item)
  claim every icon: Icon {
    filed_on_pages(pages, icon) == filed_on_pages(old pages, icon) + (old item).filed(icon)
  }

  claim every icon: Icon {
    copies_on_pages(pages, icon) == copies_on_pages(old pages, icon) + (old item).copies(icon)
  }

  claim if pages_fit(old pages, capacity) and (old item).fits(capacity) {
    pages_fit(pages, capacity)
  }

  var carried = item
  for number in first_page..pages.size {
    invariant if number == first_page {
      carried == old item and pages == old pages
    } else {
      pages[first_page].get(index) == old item
        and has_made_room(pages[first_page], (old pages)[first_page], index)
    }

    invariant rest_on_pages(pages[..number], old item)
        + rest_of(carried, old item)
        + rest_on_pages(pages[number..], old item)
      == rest_on_pages(old pages, old item)
    invariant every icon: Icon {
      filed_on_pages(pages, icon) + carried.filed(icon)
        == filed_on_pages(old pages, icon) + (old item).filed(icon)
    }

    invariant every icon: Icon {
      copies_on_pages(pages, icon) + carried.copies(icon)
        == copies_on_pages(old pages, icon) + (old item).copies(icon)
    }

    invariant if pages_fit(old pages, capacity) and (old item).fits(capacity) {
      pages_fit(pages, capacity) and carried.fits(capacity)
    }

    spec before = pages
    edit page = pages[number]
    page.insert(if number == first_page { index } else { 0 }, carried)
    proof order.item_inserted(
      page,
      before[number],
      if number == first_page { index } else { 0 },
      old item,
    )
    proof order.around_page(before[number..], 0, old item)
    prove before[number..][1..] == before[number + 1..]
    proof order.around_page(pages, number, old item)
    prove pages[..number] == before[..number] and pages[number + 1..] == before[number + 1..]
    prove rest_on_pages(pages, old item) == rest_on_pages(old pages, old item)
    if page.size <= capacity.page { return }
    proof order.around_item(page, page.size - 1, old item)
    carried = page.remove(page.size - 1)
    proof order.around_page(pages[..number + 1], number, old item)
    prove pages[..number + 1][..number] == before[..number]
      and pages[number + 1..] == before[number + 1..]
  }

  pages.push([carried])
  proof order.around_page(pages, pages.size - 1, old item)
  proof order.around_item(pages[pages.size - 1], 0, old item)
}

// Whether a move puts an icon inside anything but the folder that it's already in.
pub spec fn is_grouping(from: Place, to: Place) -> Bool {
  to.in_folder is not none and (from.in_folder is none or from.slot != to.slot)
}

// Whether a place is inside the folder that a slot holds.
pub spec fn is_inside(place: Place, slot: Slot) -> Bool {
  place.in_folder is not none and place.slot == slot
}

// The item that's at an index once the hole that's left at `from` has closed.
pub spec fn closed_up(before: Arrangement, from: Place, area: Area, index: Int) -> Item? {
  has_moved_up = from.in_folder is none and from.slot.area == area and from.slot.index <= index
  before.items(area).get(if has_moved_up { index + 1 } else { index })
}

// Apart from the one at `at`, each item is one of `before`'s, which has moved along if it's later.
spec fn has_made_room(items: [Item], before: [Item], at: Int) -> Bool {
  every index in 0..items.size {
    index == at or before.get(if index > at { index - 1 } else { index }) == items[index]
  }
}
