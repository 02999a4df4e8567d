// Which page and folder are showing, and what can be reached through them.
import ./arrangement { Arrangement, Place, Slot }
import ./changes { Change }
import ./layout { Layout, Point, slot_at }

// The part of an arrangement that's on the screen.
pub data View { page: Size = 0, open_folder: Slot? = none }

// The place of the item under a point. While a folder is open, only its icons can be reached.
pub fn View.place_at(self, arrangement: Arrangement, layout: Layout, point: Point) -> Place? {
  place = match @open_folder {
    some(slot) => Place { slot, in_folder: try layout.folder.index_at(point) }
    none => Place { slot: try slot_at(layout, point, @page) }
  }

  if arrangement.item_at(place) is none { none } else { place }
}

// The same page stays showing after a change, and a folder stays open for as long as it's a folder.
pub fn View.after(self, change: Change, before: Arrangement) -> View {
  var view = View { page: change.page_after(@page) }
  if @open_folder is some(slot)
      and before.get(slot) is some(folder)
      and change.place_after(folder, Place { slot }) is some(place)
      and change.after.get(place.slot) is some(:folder(_)) {
    view.open_folder = place.slot
  }

  view
}

// Its page exists, and so does any folder that it has open.
pub spec fn View.is_of(self, arrangement: Arrangement) -> Bool {
  @page < arrangement.pages.size and @has_folder_in(arrangement)
}

pub spec fn View.has_folder_in(self, arrangement: Arrangement) -> Bool {
  if @open_folder is some(slot) { arrangement.get(slot) is some(:folder(_)) } else { true }
}
