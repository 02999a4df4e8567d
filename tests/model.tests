// Slow, plain versions of the rules, which call none of the package's code.
import springboard { Area, Arrangement, Folder, Item, Place, Slot }

// Stands for the held item.
pub const marker = Item.icon("held")

pub fn icons_in(item: Item) -> List<Text> {
  match item {
    :icon(icon) => [icon]
    :folder(folder) => folder.icons
  }
}

pub fn items_in(arrangement: Arrangement, area: Area) -> List<Item> {
  match area {
    :page(number) => arrangement.pages.get(number) else []
    :dock => arrangement.dock
  }
}

pub fn all_items(arrangement: Arrangement) -> List<Item> {
  arrangement.pages.flat_map(page => page) + arrangement.dock
}

pub fn all_icons(arrangement: Arrangement) -> List<Text> {
  all_items(arrangement).flat_map(item => icons_in(item)).sorted()
}

// Replaces every item with any number of items.
fn rewritten(arrangement: Arrangement, rewrite: fn(Item) -> List<Item>) -> Arrangement {
  Arrangement {
    pages: arrangement.pages.map(page => page.flat_map(item => rewrite(item))),
    dock: arrangement.dock.flat_map(item => rewrite(item)),
  }
}

pub fn replaced(arrangement: Arrangement, target: Item, items: List<Item>) -> Arrangement {
  rewritten(arrangement, item => if item == target { items } else { [item] })
}

pub fn without(arrangement: Arrangement, held: Item) -> Arrangement {
  rewritten(arrangement, item => {
    rest = icons_in(item).filter(icon => not icons_in(held).has(icon))
    if item is :folder(folder) and rest.size > 1 {
      return [:folder(Folder { ..folder, icons: rest })]
    }

    rest.map(icon => Item.icon(icon))
  })
}

// The arrangement with a marker in the given slot, in place of the held item.
pub fn marked(start: Arrangement, held: Item, place: Place, page_size: Int) -> Arrangement {
  var after = without(start, held)
  after.pages.push([])
  match place.slot.area {
    :page(number) => after.pages[number].insert(place.slot.index, marker)
    :dock => after.dock.insert(place.slot.index, marker)
  }

  for number in 0..after.pages.size {
    if after.pages[number].size > page_size {
      extra = after.pages[number].remove(page_size)
      after.pages[number + 1].insert(0, extra)
    }
  }

  if after.pages[start.pages.size].is_empty() { _ = after.pages.pop() }
  after
}

// Leaves out a page that was emptied, unless it's the only one.
pub fn tidied(after: Arrangement, start: Arrangement) -> Arrangement {
  var pages = List<List<Item>>()
  for number, page in after.pages {
    if after.pages.size == 1 or not page.is_empty() or start.pages[number].is_empty() {
      pages.push(page)
    }
  }

  Arrangement { ..after, pages }
}

// Searches every slot and folder for an item.
pub fn place_of(arrangement: Arrangement, wanted: Item) -> Place {
  for area in List.filled_by(arrangement.pages.size, page => Area.page(page)) + [Area.dock] {
    for index, item in items_in(arrangement, area) {
      slot = Slot { area, index }
      if item == wanted { return Place { slot } }
      if wanted is :icon(icon) and icons_in(item).find(icon) is some(position) {
        return Place { slot, in_folder: position }
      }
    }
  }

  panic("the item is lost")
}
