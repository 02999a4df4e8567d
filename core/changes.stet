// Adding, removing and renaming in an arrangement. Nothing here knows about drags or the screen.
import ./arrangement {
  Area, Arrangement, Capacity, Folder, Icon, Item, Place, Slot, copies_in, copies_on_pages,
  pages_fit,
}
import ./moves { items_to_edit }

// Where added icons go.
pub type Destination =
  // Each goes last on the first page that has room, or else on a new last page.
  | first_room
  // They go in from this slot, or just after the last item if the slot is beyond that.
  | slot(Slot)
  // They go last in the folder that this slot holds.
  | folder(Slot)

// Why a change was refused.
pub type ChangeError =
  | listed_twice(Icon)
  | already_there(Icon)
  | not_there(Icon)
  | no_room_in_dock
  | no_room_in_folder
  | no_such_page(Size)
  | not_a_folder

ChangeError is Shown {
  fn text(self) -> Text {
    match self {
      :listed_twice(icon) => "the icon {icon} is listed twice"
      :already_there(icon) => "the icon {icon} is already there"
      :not_there(icon) => "the icon {icon} isn't there to remove"
      :no_room_in_dock => "the dock lacks room"
      :no_room_in_folder => "the folder lacks room"
      :no_such_page(page) => "page {page} doesn't exist"
      :not_a_folder => "the slot holds no folder"
    }
  }
}

pub type Change {
  pub readonly after: Arrangement,
  // Whether each of the pages from before the change is still there.
  pub readonly kept_pages: List<Bool>,
  // If it's a rename, the folder's slot.
  pub readonly renamed: Slot? = none,
}
  claim @kept_pages.count(is_kept => is_kept) <= @after.pages.size
  claim @kept_pages.is_empty() or not @after.pages.is_empty()

pub fn added(before: Arrangement, icons: [Icon], to: Destination, capacity: Capacity) -> Change
    fails ChangeError {
  require before.pages.all(page => page.size <= capacity.page)
  claim succeeds
    == (has_room(before, icons.size, to, capacity) and every icon: Icon {
      icons.count_of(icon) == 0 or before.copies(icon) + icons.count_of(icon) == 1
    })

  claim if succeeds {
    every icon: Icon {
      result.after.copies(icon) == before.copies(icon) + icons.count_of(icon)
    }
  }

  claim if succeeds and before.fits(capacity) { result.after.fits(capacity) }
  claim if succeeds { result.kept_pages.size == before.pages.size }

  present = found_among(before, distinct(icons))
  for icon in icons {
    if present.has(icon) { fail :already_there(icon) }
  }

  var after = before
  match to {
    :first_room => fill_pages(edit after.pages, loose(icons), capacity)
    :slot(slot) => insert_from(edit after, loose(icons), slot, capacity)
    :folder(slot) => {
      var folder = folder_in(before, slot)
      if folder.icons.size + icons.size > capacity.folder { fail :no_room_in_folder }
      folder.icons.extend(icons)
      items_to_edit(edit after, slot.area)[slot.index] = :folder(folder)
    }
  }

  Change { after, kept_pages: List.filled(before.pages.size, true) }
}

pub fn removed(before: Arrangement, icons: [Icon]) -> Change fails ChangeError {
  claim succeeds == every icon: Icon { icons.count_of(icon) <= min(before.copies(icon), 1) }
  claim if succeeds {
    every icon: Icon {
      result.after.copies(icon) == if icons.has(icon) { 0 } else { before.copies(icon) }
    }
  }

  claim every capacity: Capacity {
    if succeeds and before.fits(capacity) { result.after.fits(capacity) }
  }

  claim if succeeds { result.kept_pages.size == before.pages.size }

  present = found_among(before, distinct(icons))
  for icon in icons {
    if not present.has(icon) { fail :not_there(icon) }
  }

  var pages = List<List<Item>>(), kept_pages = List<Bool>()
  for done, page in before.pages {
    invariant kept_pages.size == done and kept_pages.count(is_kept => is_kept) == pages.size
    invariant every icon: Icon {
      copies_on_pages(pages, icon)
        == if present.has(icon) { 0 } else { copies_on_pages(before.pages[..done], icon) }
    }

    invariant every capacity: Capacity {
      if pages_fit(before.pages, capacity) { pages_fit(pages, capacity) }
    }

    rest = items_without(page, present)
    is_kept = page.is_empty() or not rest.is_empty()
    kept_pages.push(is_kept)
    if is_kept { pages.push(rest) }
  }

  if pages.is_empty() { pages.push([]) }
  Change { after: Arrangement { pages, dock: items_without(before.dock, present) }, kept_pages }
}

pub fn renamed(before: Arrangement, slot: Slot, name: Str) -> Change fails ChangeError {
  claim succeeds == (before.get(slot) is some(:folder(_)))
  claim if succeeds and before.get(slot) is some(:folder(was)) {
    result.after.get(slot) is some(:folder(folder))
      and folder.name == name
      and folder.icons == was.icons
  }

  claim if succeeds {
    every other: Slot {
      other == slot or result.after.get(other) == before.get(other)
    }
  }

  claim if succeeds {
    every icon: Icon { result.after.copies(icon) == before.copies(icon) }
  }

  claim every capacity: Capacity {
    if succeeds and before.fits(capacity) { result.after.fits(capacity) }
  }

  claim if succeeds {
    result.kept_pages.size == before.pages.size and every is_kept in result.kept_pages { is_kept }
  }

  folder = folder_in(before, slot)
  var after = before
  items_to_edit(edit after, slot.area)[slot.index] = :folder(Folder { ..folder, name })
  Change { after, kept_pages: List.filled(before.pages.size, true), renamed: slot }
}

// The number that a page has now. If it was removed, that's the next one's, or else the last one's.
// The new page that a drag can turn to comes after all that were kept.
pub fn Change.page_after(self, page: Size) -> Size {
  require page <= @kept_pages.size
  claim result <= @after.pages.size and (page == @kept_pages.size or result < @after.pages.size)
  claim if every is_kept in @kept_pages { is_kept } { result == page }

  number = @kept_pages[..page].count(is_kept => is_kept)
  if page < @kept_pages.size { min(number, @after.pages.size - 1) } else { number }
}

// If every page was emptied, the one that remains stands for each of them.
pub fn Change.has_removed(self, page: Size) -> Bool {
  @kept_pages.get(page) == false and @kept_pages.has(true)
}

// Where the item that was at a place is now, or none if it's gone. A folder is wherever its
// remaining icons are, even if it has dissolved.
pub fn Change.place_after(self, item: Item, was: Place) -> Place? {
  claim if result is some(place) {
    @after.item_at(place) is some(found) and is_what_became_of(found, item)
  }

  claim if result is none {
    every icon: Icon { item.copies(icon) == 0 or @after.copies(icon) == 0 }
  }

  if @after.item_at(was) is some(there) and is_same_but_for_name(there, item) { return was }
  place = try find_any(@after, Set.of(item.icons()))
  if item is :folder(_) { Place { slot: place.slot } } else { place }
}

fn is_same_but_for_name(a: Item, b: Item) -> Bool {
  if (a, b) is (:folder(first), :folder(second)) { first.icons == second.icons } else { a == b }
}

fn find_any(arrangement: Arrangement, icons: Set<Icon>) -> Place? {
  claim if result is some(place) {
    arrangement.item_at(place) is some(:icon(icon)) and icons.has(icon)
  }

  claim if result is none {
    every icon: Icon { not icons.has(icon) or arrangement.copies(icon) == 0 }
  }

  for number in 0..arrangement.pages.size {
    invariant every icon: Icon {
      not icons.has(icon) or copies_on_pages(arrangement.pages[..number], icon) == 0
    }

    if find_in(arrangement, :page(number), icons) is some(place) { return place }
  }

  find_in(arrangement, :dock, icons)
}

fn find_in(arrangement: Arrangement, area: Area, icons: Set<Icon>) -> Place? {
  claim if result is some(place) {
    arrangement.item_at(place) is some(:icon(icon)) and icons.has(icon)
  }

  claim if result is none {
    every icon: Icon {
      not icons.has(icon) or copies_in(arrangement.items(area), icon) == 0
    }
  }

  for index, item in arrangement.items(area) {
    slot = Slot { area, index }
    match item {
      :icon(icon) => if icons.has(icon) { return Place { slot } }
      :folder(folder) => if folder.icons.find_where(icon => icons.has(icon)) is some(position) {
        return Place { slot, in_folder: position }
      }
    }
  }

  none
}

fn distinct(icons: [Icon]) -> Set<Icon> fails ChangeError {
  claim succeeds == every icon: Icon { icons.count_of(icon) <= 1 }
  claim if succeeds {
    every icon: Icon { result.has(icon) == icons.has(icon) }
  }

  var listed = Set<Icon>()
  for done, next in icons {
    invariant every icon: Icon {
      icons[..done].count_of(icon) == if listed.has(icon) { 1 } else { 0 }
    }

    if listed.has(next) { fail :listed_twice(next) }
    listed.add(next)
  }

  listed
}

// Those of the listed icons that are in the arrangement.
fn found_among(arrangement: Arrangement, listed: Set<Icon>) -> Set<Icon> {
  claim every icon: Icon {
    result.has(icon) == (listed.has(icon) and arrangement.copies(icon) > 0)
  }

  var found = Set<Icon>()
  for done, page in arrangement.pages {
    invariant every icon: Icon {
      found.has(icon) == (listed.has(icon) and copies_on_pages(arrangement.pages[..done], icon) > 0)
    }

    add_found(page, listed, edit found)
  }

  add_found(arrangement.dock, listed, edit found)
  found
}

fn add_found(items: [Item], listed: Set<Icon>, edit found: Set<Icon>) {
  claim every icon: Icon {
    found.has(icon) == ((old found).has(icon) or (listed.has(icon) and copies_in(items, icon) > 0))
  }

  for item in items {
    icons = item.icons()
    spec before = found
    for seen, next in icons {
      invariant every icon: Icon {
        found.has(icon)
          == (before.has(icon) or (listed.has(icon) and icons[..seen].count_of(icon) > 0))
      }

      if listed.has(next) { found.add(next) }
    }
  }
}

fn folder_in(arrangement: Arrangement, slot: Slot) -> Folder fails ChangeError {
  if slot.area is :page(number) and number >= arrangement.pages.size { fail :no_such_page(number) }
  some(:folder(folder)) = arrangement.get(slot) else fail :not_a_folder
  folder
}

fn items_without(items: [Item], gone: Set<Icon>) -> List<Item> {
  claim every icon: Icon {
    copies_in(result, icon) == if gone.has(icon) { 0 } else { copies_in(items, icon) }
  }

  claim result.size <= items.size
  claim every capacity: Capacity {
    if all_fit(items, capacity) { all_fit(result, capacity) }
  }

  var rest = List<Item>()
  for item in items {
    if item_without(item, gone) is some(left) { rest.push(left) }
  }

  rest
}

// A folder's last icon stands on its own.
fn item_without(item: Item, gone: Set<Icon>) -> Item? {
  claim every icon: Icon {
    (result?.copies(icon) else 0) == if gone.has(icon) { 0 } else { item.copies(icon) }
  }

  claim every capacity: Capacity {
    if item.fits(capacity) and result is some(left) { left.fits(capacity) }
  }

  match item {
    :icon(icon) => if gone.has(icon) { none } else { item }
    :folder(folder) => {
      icons = folder.icons.filter(icon => not gone.has(icon))
      match icons {
        [] => none
        [last] => :icon(last)
        else => :folder(Folder { name: folder.name, icons })
      }
    }
  }
}

fn loose(icons: [Icon]) -> List<Item> {
  claim every icon: Icon { copies_in(result, icon) == icons.count_of(icon) }
  claim result.size == icons.size and every item in result { item is :icon(_) }

  icons.map(icon => Item.icon(icon))
}

fn fill_pages(edit pages: List<List<Item>>, items: [Item], capacity: Capacity) {
  require pages.all(page => page.size <= capacity.page)
  claim every icon: Icon {
    copies_on_pages(pages, icon) == copies_on_pages(old pages, icon) + copies_in(items, icon)
  }

  claim if pages_fit(old pages, capacity) and all_fit(items, capacity) {
    pages_fit(pages, capacity)
  }

  claim pages.size >= (old pages).size

  var placed = 0
  for number in 0..pages.size {
    invariant 0 <= placed <= items.size and pages.size == (old pages).size
    invariant every page in pages { page.size <= capacity.page }
    invariant every icon: Icon {
      copies_on_pages(pages, icon)
        == copies_on_pages(old pages, icon) + copies_in(items[..placed], icon)
    }

    invariant if pages_fit(old pages, capacity) and all_fit(items, capacity) {
      pages_fit(pages, capacity)
    }

    edit page = pages[number]
    end = min(placed + capacity.page - page.size, items.size)
    page.extend(items[placed..end])
    placed = end
  }

  add_pages(edit pages, items[placed..], capacity)
}

fn insert_from(
  edit arrangement: Arrangement,
  take items: List<Item>,
  slot: Slot,
  capacity: Capacity,
) fails ChangeError {
  claim succeeds == has_room(old arrangement, (old items).size, :slot(slot), capacity)
  claim if succeeds {
    every icon: Icon {
      arrangement.copies(icon) == (old arrangement).copies(icon) + copies_in(old items, icon)
    }
  }

  claim if succeeds and (old arrangement).fits(capacity) and all_fit(old items, capacity) {
    arrangement.fits(capacity)
  }

  claim arrangement.pages.size >= (old arrangement).pages.size

  at = min(slot.index, arrangement.items(slot.area).size)
  match slot.area {
    :page(number) => {
      if number >= arrangement.pages.size { fail :no_such_page(number) }
      arrangement.pages[number].replace_range(at, at, items)
      arrangement.pages = spilled(arrangement.pages, capacity)
    }
    :dock => {
      if arrangement.dock.size + items.size > capacity.dock { fail :no_room_in_dock }
      arrangement.dock.replace_range(at, at, items)
    }
  }
}

// Each page passes what it can't hold to the front of the next. The items wait in one queue, since
// handing a long overflow from page to page would take quadratic time.
fn spilled(pages: [List<Item>], capacity: Capacity) -> List<List<Item>> {
  spec do_items_fit = every page in pages { all_fit(page, capacity) }

  claim every icon: Icon {
    copies_on_pages(result, icon) == copies_on_pages(pages, icon)
  }

  claim if do_items_fit { pages_fit(result, capacity) }
  claim result.size >= pages.size

  var after = List<List<Item>>(), queue = List<Item>(), placed = 0
  for done, page in pages {
    invariant 0 <= placed <= queue.size and after.size == done
    invariant every icon: Icon {
      copies_on_pages(after, icon) == copies_in(queue[..placed], icon)
    }

    invariant every icon: Icon {
      copies_in(queue, icon) == copies_on_pages(pages[..done], icon)
    }

    invariant if do_items_fit { pages_fit(after, capacity) and all_fit(queue, capacity) }

    queue.extend(page)
    end = min(placed + capacity.page, queue.size)
    after.push(copy queue[placed..end])
    placed = end
  }

  add_pages(edit after, queue[placed..], capacity)
  after
}

fn add_pages(edit pages: List<List<Item>>, items: [Item], capacity: Capacity) {
  claim every icon: Icon {
    copies_on_pages(pages, icon) == copies_on_pages(old pages, icon) + copies_in(items, icon)
  }

  claim if pages_fit(old pages, capacity) and all_fit(items, capacity) {
    pages_fit(pages, capacity)
  }

  claim pages.size >= (old pages).size

  var placed = 0
  while placed < items.size {
    end = min(placed + capacity.page, items.size)
    pages.push(copy items[placed..end])
    placed = end
  }
}

// The claims are written in these terms, which are never compiled.

// The destination exists, and can take this many icons.
pub spec fn has_room(before: Arrangement, count: Int, to: Destination, capacity: Capacity) -> Bool {
  match to {
    :first_room => true
    :slot(slot) => match slot.area {
      :page(number) => number < before.pages.size
      :dock => before.dock.size + count <= capacity.dock
    }
    :folder(slot) =>
      before.get(slot) is some(:folder(folder)) and folder.icons.size + count <= capacity.folder
  }
}

// An icon is still itself, and a folder is still a folder with one of its icons, or just that icon.
pub spec fn is_what_became_of(item: Item, was: Item) -> Bool {
  :folder(folder) = was else return item == was
  folder.icons.is_empty() or any icon in folder.icons { item.copies(icon) > 0 }
}

spec fn all_fit(items: [Item], capacity: Capacity) -> Bool {
  every item in items { item.fits(capacity) }
}
