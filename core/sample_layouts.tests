// The layouts that the tests share.
import ./layout { Grid, Layout, Point, Rect }

// The layout of README.md's example.
pub const launcher = Layout {
  page: Grid { columns: 4, rows: 6, slot_width: 90, slot_height: 100 },
  dock: Grid { top: 640, columns: 4, slot_width: 90, slot_height: 100 },
  folder: Grid { left: 45, top: 150, columns: 3, rows: 3, slot_width: 90, slot_height: 100 },
}

// A page is one row of four slots, the dock has two, and a folder has three.
pub const strip = Layout {
  page: Grid { columns: 4, slot_width: 90, slot_height: 100 },
  dock: Grid { top: 640, columns: 2, slot_width: 90, slot_height: 100 },
  folder: Grid { left: 45, top: 150, columns: 3, slot_width: 90, slot_height: 100 },
}

// Slots are 100 by 100. The page has two rows of three from (0, 0), the dock has two from (0, 300),
// and an open folder has two rows of two from (50, 0).
pub const phone = Layout {
  page: Grid { columns: 3, rows: 2, slot_width: 100, slot_height: 100 },
  dock: Grid { top: 300, columns: 2, slot_width: 100, slot_height: 100 },
  folder: Grid { left: 50, columns: 2, rows: 2, slot_width: 100, slot_height: 100 },
}

// In each of these layouts, every slot is the size of the page's.
pub fn tile_at(layout: Layout, left: Int, top: Int) -> Rect {
  Rect { left, top, width: layout.page.slot_width, height: layout.page.slot_height }
}

// The rest of this file is points on the phone.

pub const nowhere = Point(150, 250)
pub const left_edge = Point(0, 50)
pub const right_edge = Point(299, 50)

pub fn center(index: Size) -> Point { phone.page.slot_center(index) }
pub fn folder_center(index: Size) -> Point { phone.folder.slot_center(index) }
pub fn dock_center(index: Size) -> Point { Point(50 + 100 * index, 350) }

// Just inside the top of a slot.
pub fn rim(index: Size) -> Point { Point(center(index).x, center(index).y - 45) }
