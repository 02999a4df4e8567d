// A plain model of the changes. It handles one icon at a time, and calls none of the package's
// code.
import springboard { Arrangement, ChangeError, Destination, Folder, Item, Layout, Place, Slot }
import ./model { all_icons, icons_in, items_in, place_of, replaced, without }
import ./model_pointer { area_rects, rects }

pub type Request = add(List<Text>, Destination) | remove(List<Text>) | rename(Slot, Text)

pub fn refusal(start: Arrangement, request: Request, layout: Layout) -> ChangeError? {
  (icons, to) = match request {
    :add(icons, to) => (icons, to)
    :remove(icons) => (icons, Destination.first_room)
    :rename(slot, _) => (List<Text>(), Destination.folder(slot))
  }

  for at, icon in icons {
    if icons[..at].has(icon) { return :listed_twice(icon) }
  }

  for icon in icons {
    is_there = all_icons(start).has(icon)
    if request is :add(_, _) and is_there { return :already_there(icon) }
    if request is :remove(_) and not is_there { return :not_there(icon) }
  }

  :slot(slot) | :folder(slot) = to else return none
  if slot.area is :page(number) and number >= start.pages.size { return :no_such_page(number) }
  items = items_in(start, slot.area)
  if to is :slot(_) {
    is_short = slot.area is :dock and items.size + icons.size > area_rects(layout, :dock).size
    return if is_short { :no_room_in_dock } else { none }
  }

  some(:folder(folder)) = items.get(slot.index) else return :not_a_folder
  if folder.icons.size + icons.size > rects(layout.folder).size { :no_room_in_folder } else { none }
}

// The arrangement after a request that isn't refused.
pub fn granted(start: Arrangement, request: Request, layout: Layout) -> Arrangement {
  var after = copy start
  page_size = rects(layout.page).size
  match request {
    :add(icons, :first_room) => for icon in icons {
      if after.pages.all(page => page.size == page_size) { after.pages.push([]) }
      number = after.pages.find_where(page => page.size < page_size) else panic("one has room")
      after.pages[number].push(:icon(icon))
    }
    :add(icons, :slot(slot)) => for icon in icons.reversed() {
      index = min(slot.index, items_in(start, slot.area).size)
      insert(edit after, :icon(icon), Slot { ..slot, index }, page_size)
    }
    :add(icons, :folder(slot)) => {
      folder = folder_at(start, slot)
      after = replaced(start, :folder(folder), [
        :folder(Folder { ..folder, icons: folder.icons + icons }),
      ])
    }
    :rename(slot, name) => {
      folder = folder_at(start, slot)
      after = replaced(start, :folder(folder), [:folder(Folder { ..folder, name })])
    }
    :remove(icons) => {
      for icon in icons { after = without(after, :icon(icon)) }
      for number in reverse 0..start.pages.size {
        if is_emptied(start, request, number) and after.pages.size > 1 {
          _ = after.pages.remove(number)
        }
      }
    }
  }

  after
}

fn folder_at(arrangement: Arrangement, slot: Slot) -> Folder {
  :folder(folder) = items_in(arrangement, slot.area)[slot.index] else panic("it was refused")
  folder
}

fn insert(edit arrangement: Arrangement, item: Item, slot: Slot, page_size: Int) {
  :page(number) = slot.area else return arrangement.dock.insert(slot.index, item)
  if number == arrangement.pages.size { arrangement.pages.push([]) }
  arrangement.pages[number].insert(slot.index, item)
  if arrangement.pages[number].size > page_size {
    extra = arrangement.pages[number].remove(page_size)
    insert(edit arrangement, extra, Slot { area: :page(number + 1), index: 0 }, page_size)
  }
}

fn is_emptied(start: Arrangement, request: Request, page: Size) -> Bool {
  :remove(gone) = request else return false
  icons = items_in(start, :page(page)).flat_map(item => icons_in(item))
  not icons.is_empty() and icons.all(icon => gone.has(icon))
}

// The page that shows after a request, and whether it's the one that was showing. The others are
// removed first, so that it's the one that remains if all are emptied.
pub fn page_after(start: Arrangement, request: Request, page: Size) -> (Size, Bool) {
  left = List
    .filled_by(max(start.pages.size, page + 1), number => number)
    .filter(number => number == page or not is_emptied(start, request, number))
  at = left.find(page) else panic("it was kept")
  if not is_emptied(start, request, page) or left.size == 1 { return (at, true) }
  (if at == left.size - 1 { at - 1 } else { at }, false)
}

// What has become of an item, and where that is.
pub fn traced(after: Arrangement, item: Item) -> (Item, Place)? {
  icon = try icons_in(item).first_where(icon => all_icons(after).has(icon))
  place = place_of(after, :icon(icon))
  if item is :icon(_) { return (item, place) }
  (items_in(after, place.slot.area)[place.slot.index], Place { slot: place.slot })
}
