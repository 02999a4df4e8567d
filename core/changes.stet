// Adding, removing and renaming in an arrangement. Nothing here knows about drags or the screen.
import ./arrangement { Area, Arrangement, Capacity, Folder, Icon, Item, Place, Slot }
import ./moves { items_to_edit }

// Where added icons go.
pub type Destination =
  // Each goes last on the first page that has room, or else on a new last page.
  | first_room
  // They go in from this slot, or just after the last item if the slot is beyond that.
  | slot(Slot)
  // They go last in the folder that this slot holds.
  | folder(Slot)

// Why a change was refused.
pub type ChangeError =
  | listed_twice(Icon)
  | already_there(Icon)
  | not_there(Icon)
  | no_room_in_dock
  | no_room_in_folder
  | no_such_page(Size)
  | not_a_folder

ChangeError is Shown {
  fn text(self) -> Text {
    match self {
      :listed_twice(icon) => "the icon {icon} is listed twice"
      :already_there(icon) => "the icon {icon} is already there"
      :not_there(icon) => "the icon {icon} isn't there to remove"
      :no_room_in_dock => "the dock lacks room"
      :no_room_in_folder => "the folder lacks room"
      :no_such_page(page) => "page {page} doesn't exist"
      :not_a_folder => "the slot holds no folder"
    }
  }
}

// The arrangement after a change, and whether each of the pages from before it is still there.
pub data Change { after: Arrangement, kept_pages: List<Bool> }

pub fn added(before: Arrangement, icons: [Icon], to: Destination, capacity: Capacity) -> Change
    fails ChangeError {
  present = found_among(before, distinct(icons))
  for icon in icons {
    if present.has(icon) { fail :already_there(icon) }
  }

  var after = before
  match to {
    :first_room => fill_pages(edit after.pages, loose(icons), capacity)
    :slot(slot) => insert_from(edit after, loose(icons), slot, capacity)
    :folder(slot) => {
      var folder = folder_in(before, slot)
      if folder.icons.size + icons.size > capacity.folder { fail :no_room_in_folder }
      folder.icons.extend(icons)
      items_to_edit(edit after, slot.area)[slot.index] = :folder(folder)
    }
  }

  Change { after, kept_pages: List.filled(before.pages.size, true) }
}

pub fn removed(before: Arrangement, icons: [Icon]) -> Change fails ChangeError {
  present = found_among(before, distinct(icons))
  for icon in icons {
    if not present.has(icon) { fail :not_there(icon) }
  }

  var pages = List<List<Item>>(), kept_pages = List<Bool>()
  for page in before.pages {
    rest = items_without(page, present)
    is_kept = page.is_empty() or not rest.is_empty()
    kept_pages.push(is_kept)
    if is_kept { pages.push(rest) }
  }

  if pages.is_empty() { pages.push([]) }
  Change { after: Arrangement { pages, dock: items_without(before.dock, present) }, kept_pages }
}

pub fn renamed(before: Arrangement, slot: Slot, name: Str) -> Change fails ChangeError {
  folder = folder_in(before, slot)
  var after = before
  items_to_edit(edit after, slot.area)[slot.index] = :folder(Folder { ..folder, name })
  Change { after, kept_pages: List.filled(before.pages.size, true) }
}

// The number that a page has now. If it was removed, that's the next one's, or else the last one's.
// The new page that a drag can turn to comes after all that were kept.
pub fn Change.page_after(self, page: Size) -> Size {
  number = @kept_pages[..page].count(is_kept => is_kept)
  if page < @kept_pages.size { min(number, @after.pages.size - 1) } else { number }
}

// If every page was emptied, the one that remains stands for each of them.
pub fn Change.has_removed(self, page: Size) -> Bool {
  @kept_pages.get(page) == false and @kept_pages.has(true)
}

// Where the item that was at a place is now, or none if it's gone. A folder is wherever its
// remaining icons are, even if it has dissolved.
pub fn Change.place_after(self, item: Item, was: Place) -> Place? {
  if @after.item_at(was)?.icons() == item.icons() { return was }
  place = try find_any(@after, Set.of(item.icons()))
  if item is :folder(_) { Place { slot: place.slot } } else { place }
}

fn find_any(arrangement: Arrangement, icons: Set<Icon>) -> Place? {
  for number in 0..arrangement.pages.size {
    if find_in(arrangement, :page(number), icons) is some(place) { return place }
  }

  find_in(arrangement, :dock, icons)
}

fn find_in(arrangement: Arrangement, area: Area, icons: Set<Icon>) -> Place? {
  for index, item in arrangement.items(area) {
    slot = Slot { area, index }
    match item {
      :icon(icon) => if icons.has(icon) { return Place { slot } }
      :folder(folder) => if folder.icons.find_where(icon => icons.has(icon)) is some(position) {
        return Place { slot, in_folder: position }
      }
    }
  }

  none
}

fn distinct(icons: [Icon]) -> Set<Icon> fails ChangeError {
  var listed = Set<Icon>()
  for icon in icons {
    if listed.has(icon) { fail :listed_twice(icon) }
    listed.add(icon)
  }

  listed
}

// Those of the listed icons that are in the arrangement.
fn found_among(arrangement: Arrangement, listed: Set<Icon>) -> Set<Icon> {
  var found = Set<Icon>()
  for page in arrangement.pages { add_found(page, listed, edit found) }
  add_found(arrangement.dock, listed, edit found)
  found
}

fn add_found(items: [Item], listed: Set<Icon>, edit found: Set<Icon>) {
  for item in items {
    for icon in item.icons() {
      if listed.has(icon) { found.add(icon) }
    }
  }
}

fn folder_in(arrangement: Arrangement, slot: Slot) -> Folder fails ChangeError {
  if slot.area is :page(number) and number >= arrangement.pages.size { fail :no_such_page(number) }
  some(:folder(folder)) = arrangement.get(slot) else fail :not_a_folder
  folder
}

fn items_without(items: [Item], gone: Set<Icon>) -> List<Item> {
  var rest = List<Item>()
  for item in items {
    if item_without(item, gone) is some(left) { rest.push(left) }
  }

  rest
}

// A folder's last icon stands on its own.
fn item_without(item: Item, gone: Set<Icon>) -> Item? {
  match item {
    :icon(icon) => if gone.has(icon) { none } else { item }
    :folder(folder) => {
      icons = folder.icons.filter(icon => not gone.has(icon))
      match icons {
        [] => none
        [last] => :icon(last)
        else => :folder(Folder { name: folder.name, icons })
      }
    }
  }
}

fn loose(icons: [Icon]) -> List<Item> { icons.map(icon => Item.icon(icon)) }

fn fill_pages(edit pages: List<List<Item>>, items: [Item], capacity: Capacity) {
  var placed = 0
  for edit page in pages {
    end = min(placed + capacity.page - page.size, items.size)
    page.extend(items[placed..end])
    placed = end
  }

  add_pages(edit pages, items[placed..], capacity)
}

fn insert_from(
  edit arrangement: Arrangement,
  take items: List<Item>,
  slot: Slot,
  capacity: Capacity,
) fails ChangeError {
  at = min(slot.index, arrangement.items(slot.area).size)
  match slot.area {
    :page(number) => {
      if number >= arrangement.pages.size { fail :no_such_page(number) }
      arrangement.pages[number].replace_range(at, at, items)
      arrangement.pages = spilled(arrangement.pages, capacity)
    }
    :dock => {
      if arrangement.dock.size + items.size > capacity.dock { fail :no_room_in_dock }
      arrangement.dock.replace_range(at, at, items)
    }
  }
}

// Each page passes what it can't hold to the front of the next. The items wait in one queue, since
// handing a long overflow from page to page would take quadratic time.
fn spilled(pages: [List<Item>], capacity: Capacity) -> List<List<Item>> {
  var after = List<List<Item>>(), queue = List<Item>(), placed = 0
  for page in pages {
    queue.extend(page)
    end = min(placed + capacity.page, queue.size)
    after.push(copy queue[placed..end])
    placed = end
  }

  add_pages(edit after, queue[placed..], capacity)
  after
}

fn add_pages(edit pages: List<List<Item>>, items: [Item], capacity: Capacity) {
  var placed = 0
  while placed < items.size {
    end = min(placed + capacity.page, items.size)
    pages.push(copy items[placed..end])
    placed = end
  }
}
