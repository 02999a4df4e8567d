// What to draw. Positions are where things belong now, and the caller animates toward them.
import ./arrangement { Area, Arrangement, Folder, Item, Place, Slot, as_folder }
import ./drag { Drag }
import ./layout { Layout, Rect, rect_of }
import ./view { View }

pub data Tile { item: Item, place: Place, rect: Rect }

// A folder that's open in front of the page, with a tile for each icon that isn't held.
pub data OpenFolder { slot: Slot, name: Text, tiles: List<Tile> }

// The folder that a drop would leave, with the held icon in it, and the slot to draw it over.
pub data FolderPreview { folder: Folder, rect: Rect }

pub data Scene {
  page: Size,
  // During a drag, this includes a page that's only there for a spill, or that was turned to.
  page_count: Size,
  tiles: List<Tile>,
  dock: List<Tile>,
  open_folder: OpenFolder?,
  held: Held? = none,
  folder_preview: FolderPreview? = none,
}

// The item that follows the pointer, and the slot that's kept free for it, if that's on the screen.
pub data Held { item: Item, rect: Rect, gap: Rect? }

pub fn at_rest(arrangement: Arrangement, view: View, layout: Layout) -> Scene {
  backdrop(arrangement, view, layout, none)
}

pub fn during(drag: Drag) -> Scene {
  gap = drag.draft.gap
  held = Held {
    item: drag.draft.held,
    rect: drag.held_rect(),
    gap: if is_on_screen(gap, drag.view) { rect_of(drag.layout, gap) } else { none },
  }

  Scene {
    ..backdrop(drag.draft.shown, drag.view, drag.layout, gap),
    held,
    folder_preview: folder_preview(drag),
  }
}

// The tiles of a page or the dock, apart from the item that's in the gap.
pub fn tiles(
  shown: Arrangement,
  area: Area,
  view: View,
  layout: Layout,
  gap: Place?,
) -> List<Tile> {
  var found = List<Tile>()
  for index, item in shown.items(area) {
    place = Place { slot: Slot { area, index } }
    if place == gap { continue }
    var tile = Tile { item, place, rect: rect_of(layout, place) }

    // A folder keeps a position for an icon that has been dragged out, but is drawn without it.
    if gap is some(Place { slot, in_folder: some(position) })
        and slot == place.slot
        and view.open_folder != slot {
      tile.item = as_folder(item).without(position)
    }

    found.push(tile)
  }

  found
}

fn backdrop(shown: Arrangement, view: View, layout: Layout, gap: Place?) -> Scene {
  Scene {
    page: view.page,
    page_count: max(shown.pages.size, view.page + 1),
    tiles: tiles(shown, :page(view.page), view, layout, gap),
    dock: tiles(shown, :dock, view, layout, gap),
    open_folder: view.open_folder.map(slot => open_folder(shown, slot, layout, gap)),
  }
}

fn open_folder(shown: Arrangement, slot: Slot, layout: Layout, gap: Place?) -> OpenFolder {
  folder = as_folder(shown.items(slot.area)[slot.index])
  var found = List<Tile>()
  for index, icon in folder.icons {
    place = Place { slot, in_folder: index }
    if place != gap {
      found.push(Tile { item: :icon(icon), place, rect: rect_of(layout, place) })
    }
  }

  OpenFolder { slot, name: folder.name, tiles: found }
}

fn folder_preview(drag: Drag) -> FolderPreview? {
  slot = try drag.gesture.paused_center()
  FolderPreview { folder: (try drag.offer()).folder, rect: rect_of(drag.layout, Place { slot }) }
}

fn is_on_screen(place: Place, view: View) -> Bool {
  if place.in_folder is not none { return view.open_folder == place.slot }
  place.slot.area is :dock or place.slot.area == :page(view.page)
}
