// What a drag has to leave alone, in terms for claims to use. None of this is compiled.
import ./arrangement { Area, Arrangement, Folder, Icon, Item, Slot }

// With the held item's icons left out, the two have the same items in the same order, in the dock
// and from the first page to the last. A folder has the same name, and the same icons in order.
pub spec fn keeps_the_rest(after: Arrangement, before: Arrangement, held: Item) -> Bool {
  rest_on_pages(after.pages, held) == rest_on_pages(before.pages, held)
    and rest_in(after.dock, held) == rest_in(before.dock, held)
}

pub spec fn rest_on_pages(pages: [List<Item>], held: Item) -> [Remnant] {
  opaque
  pages.flat_map(page => rest_in(page, held))
}

pub spec fn rest_in(items: [Item], held: Item) -> [Remnant] {
  opaque
  items.flat_map(item => rest_of(item, held))
}

// What's left in a slot. An icon on its own has no folder, and so no name.
pub spec data Remnant { name: Text, icons: List<Icon> }

pub spec fn rest_of(item: Item, held: Item) -> [Remnant] {
  opaque
  match item {
    :icon(icon) => remnant("", others([icon], held))
    :folder(folder) => remnant(folder.name, others(folder.icons, held))
  }
}

pub spec fn others(icons: [Icon], held: Item) -> [Icon] {
  icons.filter(icon => held.copies(icon) == 0)
}

spec fn remnant(name: Text, icons: [Icon]) -> [Remnant] {
  if icons.size == 0 {
    []
  } else {
    [Remnant { name: if icons.size == 1 { "" } else { name }, icons }]
  }
}

// The rest of this file is lemmas, for the proofs in moves.stet, draft.stet and drag/landing.stet.

pub proof fn around_item(items: [Item], at: Int, held: Item) {
  require 0 <= at < items.size
  claim rest_in(items, held)
    == rest_in(items[..at], held) + rest_of(items[at], held) + rest_in(items[at + 1..], held)
  claim rest_in(items.without(at), held)
    == rest_in(items[..at], held) + rest_in(items[at + 1..], held)
}

pub proof fn around_page(pages: [List<Item>], at: Int, held: Item) {
  require 0 <= at < pages.size
  claim rest_on_pages(pages, held)
    == rest_on_pages(pages[..at], held)
      + rest_in(pages[at], held)
      + rest_on_pages(pages[at + 1..], held)
  claim rest_on_pages(pages.without(at), held)
    == rest_on_pages(pages[..at], held) + rest_on_pages(pages[at + 1..], held)
}

pub proof fn nothing_is_left_of(held: Item) { claim rest_of(held, held).size == 0 }

// A folder is the same with the held icon as without it.
pub proof fn icon_left(folder: Folder, at: Int) {
  require 0 <= at < folder.icons.size
  claim others(folder.icons.without(at), :icon(folder.icons[at]))
    == others(folder.icons, :icon(folder.icons[at]))
}

// The two differ only in one page, or only in the dock.
pub spec fn differs_only_in(after: Arrangement, before: Arrangement, area: Area) -> Bool {
  match area {
    :page(number) => number < before.pages.size
      and after.dock == before.dock
      and after.pages.size == before.pages.size
      and after.pages == before.pages.with_item_at(number, after.pages[number])
    :dock => after.pages == before.pages
  }
}

proof fn area_changed(after: Arrangement, before: Arrangement, area: Area, held: Item) {
  require differs_only_in(after, before, area)
  require rest_in(after.items(area), held) == rest_in(before.items(area), held)
  claim keeps_the_rest(after, before, held)

  if area is :page(number) {
    flat_map_same(
      after.pages,
      page => rest_in(page, held),
      before.pages,
      page => rest_in(page, held),
    )
  }
}

// Taking the held item out of a slot keeps the rest, and so does putting it in.
pub proof fn slot_emptied(after: Arrangement, before: Arrangement, slot: Slot, held: Item) {
  require differs_only_in(after, before, slot.area) and before.get(slot) == held
  require after.items(slot.area) == before.items(slot.area).without(slot.index)
  claim keeps_the_rest(after, before, held)

  nothing_is_left_of(held)
  area_changed(after, before, slot.area, held)
}

pub proof fn slot_changed(after: Arrangement, before: Arrangement, slot: Slot, held: Item) {
  require differs_only_in(after, before, slot.area)
  require before.get(slot) is some(was)
    and after.get(slot) is some(item)
    and rest_of(item, held) == rest_of(was, held)
    and after.items(slot.area) == before.items(slot.area).with_item_at(slot.index, item)
  claim keeps_the_rest(after, before, held)

  flat_map_same(
    after.items(slot.area),
    each => rest_of(each, held),
    before.items(slot.area),
    each => rest_of(each, held),
  )
  area_changed(after, before, slot.area, held)
}

// One page of a spill takes an item at its front, or takes the held item anywhere.
pub proof fn item_inserted(after: [Item], before: [Item], at: Int, held: Item) {
  require 0 <= at < after.size and after.without(at) == before
  require at == 0 or after[at] == held
  claim rest_in(after, held) == rest_of(after[at], held) + rest_in(before, held)

  nothing_is_left_of(held)
}

// An empty page makes no difference to the rest.
pub proof fn empty_page(pages: [List<Item>], at: Int, held: Item) {
  require 0 <= at < pages.size and pages[at].is_empty()
  claim rest_on_pages(pages.without(at), held) == rest_on_pages(pages, held)

  around_page(pages, at, held)
}
