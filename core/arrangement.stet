// What is on the pages, in the folders and in the dock, and the rules that it has to keep.

// The caller's own name for an icon, such as an app's id or a sticker's file.
pub type Icon = Text

// A folder that a drag makes has an empty name.
pub data Folder { name: Text = "", icons: List<Icon> }

// What one slot holds.
pub type Item = icon(Icon) | folder(Folder)

// Items fill their page or the dock from its first slot, with no holes.
pub data Arrangement { pages: List<List<Item>>, dock: List<Item> = [] }

// Pages are numbered from 0.
pub type Area = page(Size) | dock

// Slots are numbered from 0, along each row and then down.
pub data Slot { area: Area, index: Size }

// A slot, or a position in the folder that the slot holds.
pub data Place { slot: Slot, in_folder: Size? = none }

// The number of slots on a page, in the dock and in a folder.
pub data Capacity { page: Size, dock: Size, folder: Size } where page >= 1

// Why an arrangement was refused.
pub type ArrangementError =
  | repeated_icon(Icon)
  | page_too_full(Size)
  | dock_too_full
  | folder_too_full(Folder)
  | folder_too_small(Folder)

ArrangementError is Shown {
  fn text(self) -> Text {
    match self {
      :repeated_icon(icon) => "the icon {icon} appears more than once"
      :page_too_full(page) => "page {page} has more items than slots"
      :dock_too_full => "the dock has more items than slots"
      :folder_too_full(folder) => "the folder \"{folder.name}\" has more icons than slots"
      :folder_too_small(folder) => "the folder \"{folder.name}\" has fewer than two icons"
    }
  }
}

// The same slot on another page. The dock is the same whichever page is showing.
pub fn Slot.on_page(self, number: Size) -> Slot {
  if @area is :dock { self } else { Slot { area: :page(number), index: @index } }
}

pub fn Item.icons(self) -> List<Icon> {
  claim every icon: Icon { result.count_of(icon) == @copies(icon) }

  match self {
    :icon(icon) => [icon]
    :folder(folder) => folder.icons
  }
}

// The folder that another icon would join. For an icon, that's a new one.
pub fn as_folder(item: Item) -> Folder {
  match item {
    :icon(icon) => Folder { icons: [icon] }
    :folder(folder) => folder
  }
}

// What's left of a folder when one of its icons leaves. A last icon stands on its own.
pub fn Folder.without(self, index: Size) -> Item {
  require index < @icons.size
  claim (result is :icon(_)) == (@icons.size == 2)
  claim every icon: Icon { result.copies(icon) == @icons.without(index).count_of(icon) }

  var rest = self
  _ = rest.icons.remove(index)
  if rest.icons is [last] { :icon(last) } else { :folder(rest) }
}

// A page past the last one is empty.
pub fn Arrangement.items(self, area: Area) -> [Item] {
  match area {
    :page(number) => if number < @pages.size { @pages[number] } else { [] }
    :dock => @dock
  }
}

pub fn Arrangement.get(self, slot: Slot) -> read Item? { @items(slot.area).get(slot.index) }

pub fn Arrangement.item_at(self, place: Place) -> Item? {
  item = try @get(place.slot)
  index = place.in_folder else return item
  :folder(folder) = item else return none
  :icon(try folder.icons.get(index))
}

// Fails unless everything fits, every folder has at least two icons, and no icon is repeated.
pub fn check(arrangement: Arrangement, capacity: Capacity) fails ArrangementError {
  claim succeeds
    == (arrangement.fits(capacity) and every icon: Icon { arrangement.copies(icon) <= 1 })

  var seen = Set<Icon>()
  for number, page in arrangement.pages {
    invariant every icon: Icon {
      tally(seen, icon) == copies_on_pages(arrangement.pages[..number], icon)
    }

    if page.size > capacity.page { fail :page_too_full(number) }
    check_items(page, capacity, edit seen)
  }

  if arrangement.dock.size > capacity.dock { fail :dock_too_full }
  check_items(arrangement.dock, capacity, edit seen)
}

fn check_items(items: [Item], capacity: Capacity, edit seen: Set<Icon>) fails ArrangementError {
  claim if succeeds {
    every item in items { item.fits(capacity) }
  }

  claim if succeeds {
    every icon: Icon {
      tally(seen, icon) == tally(old seen, icon) + copies_in(items, icon)
    }
  }

  claim if fails {
    (any item in items { not item.fits(capacity) })
      or any icon: Icon { tally(old seen, icon) + copies_in(items, icon) > 1 }
  }

  for done, item in items {
    invariant every icon: Icon {
      tally(seen, icon) == tally(old seen, icon) + copies_in(items[..done], icon)
    }

    if item is :folder(folder) {
      if folder.icons.size < 2 { fail :folder_too_small(folder) }
      if folder.icons.size > capacity.folder { fail :folder_too_full(folder) }
    }

    add_unseen(item.icons(), edit seen)
  }
}

fn add_unseen(icons: [Icon], edit seen: Set<Icon>) fails ArrangementError {
  claim if succeeds {
    every icon: Icon {
      tally(seen, icon) == tally(old seen, icon) + icons.count_of(icon)
    }
  }

  claim if fails {
    any icon: Icon { tally(old seen, icon) + icons.count_of(icon) > 1 }
  }

  for done, next in icons {
    invariant every icon: Icon {
      tally(seen, icon) == tally(old seen, icon) + icons[..done].count_of(icon)
    }

    if seen.has(next) { fail :repeated_icon(next) }
    seen.add(next)
  }
}

spec fn tally(seen: Set<Icon>, icon: Icon) -> Int {
  if seen.has(icon) { 1 } else { 0 }
}

// The claims are written in these terms, which are never compiled.

// How many times an icon appears, on its own or in a folder.
pub spec fn Arrangement.copies(self, icon: Icon) -> Int {
  copies_on_pages(@pages, icon) + copies_in(@dock, icon)
}

pub spec fn copies_on_pages(pages: [List<Item>], icon: Icon) -> Int {
  pages.sum(page => copies_in(page, icon))
}

pub spec fn copies_in(items: [Item], icon: Icon) -> Int { items.sum(item => item.copies(icon)) }

pub spec fn Item.copies(self, icon: Icon) -> Int {
  match self {
    :icon(own) => if own == icon { 1 } else { 0 }
    :folder(folder) => folder.icons.count_of(icon)
  }
}

// No page, folder or dock is over its capacity, and every folder has at least two icons.
pub spec fn Arrangement.fits(self, capacity: Capacity) -> Bool {
  pages_fit(@pages, capacity) and items_fit(@dock, capacity.dock, capacity)
}

pub spec fn pages_fit(pages: [List<Item>], capacity: Capacity) -> Bool {
  every page in pages { items_fit(page, capacity.page, capacity) }
}

pub spec fn items_fit(items: [Item], slots: Int, capacity: Capacity) -> Bool {
  items.size <= slots and every item in items { item.fits(capacity) }
}

pub spec fn Item.fits(self, capacity: Capacity) -> Bool {
  match self {
    :icon(_) => true
    :folder(folder) => 2 <= folder.icons.size <= capacity.folder
  }
}

// How many times an icon appears inside a folder.
pub spec fn Arrangement.filed(self, icon: Icon) -> Int {
  filed_on_pages(@pages, icon) + filed_in(@dock, icon)
}

pub spec fn filed_on_pages(pages: [List<Item>], icon: Icon) -> Int {
  pages.sum(page => filed_in(page, icon))
}

spec fn filed_in(items: [Item], icon: Icon) -> Int { items.sum(item => item.filed(icon)) }

pub spec fn Item.filed(self, icon: Icon) -> Int {
  if self is :folder(_) { @copies(icon) } else { 0 }
}

// This is a folder of the target's icons and then the held one. If the target was a folder, it has
// kept its name.
pub spec fn Item.is_joining(self, target: Item, held: Item) -> Bool {
  :folder(folder) = self else return false
  :icon(added) = held else return false
  match target {
    :icon(first) => folder.name == "" and folder.icons == [first, added]
    :folder(before) => folder.name == before.name and folder.icons == before.icons + [added]
  }
}

// It has exactly the icons that `before` had, and it fits if that did.
pub spec fn Arrangement.is_rearranged(self, before: Arrangement, capacity: Capacity) -> Bool {
  (every icon: Icon { @copies(icon) == before.copies(icon) })
    and (@fits(capacity) or not before.fits(capacity))
}

// No icon is in a folder unless it was in one before.
pub spec fn Arrangement.groups_nothing_new(self, before: Arrangement) -> Bool {
  every icon: Icon { @filed(icon) <= before.filed(icon) }
}
