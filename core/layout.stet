// Where the slots are on the screen, and what lies under a point. Lengths are in the caller's
// units, x runs to the right and y runs down.
import ./arrangement { Area, Capacity, Place, Slot }

// Within this range, the square of any distance fits in an Int.
const max_coordinate = 1_000_000_000

pub type Coordinate = Int where -max_coordinate <= it <= max_coordinate
pub type Extent = Int where 1 <= it <= max_coordinate
pub type Percent = Int where 1 <= it <= 100

// A number of rows or columns. The limit keeps their product within a Size.
pub type LineCount = Int where 1 <= it <= 1 << 28

pub data Point { x: Coordinate, y: Coordinate }
pub data Rect { left: Int, top: Int, width: Int, height: Int }

// Slots of one size that touch each other, so a slot includes the padding around its icon.
pub data Grid {
  left: Coordinate = 0,
  top: Coordinate = 0,
  columns: LineCount,
  rows: LineCount = 1,
  slot_width: Extent,
  slot_height: Extent,
} where left + columns * slot_width <= max_coordinate and top + rows * slot_height <= max_coordinate

// Each grid's number of slots is the capacity of what it shows.
pub data Layout {
  page: Grid,
  dock: Grid? = none,
  // Where an open folder shows its icons, in front of the page.
  folder: Grid,
  // The edges that turn pages are all that's left or right of the page, and this much of it. A drag
  // does nothing until the pointer has been more than half of this from the grab.
  edge_width: Size = 16,
  // How much of a slot's width and height counts as its center.
  center_percent: Percent = 60,
}

pub type Side = left | right

// What a dragged item is over. A slot's rim is the part around its center.
pub type Zone = center(Slot) | rim(Slot) | edge(Side) | outside

pub fn Zone.slot(self) -> Slot? {
  match self {
    :center(slot) | :rim(slot) => slot
    :edge(_) | :outside => none
  }
}

// The same part of the screen, while another page is showing.
pub fn Zone.on_page(self, number: Size) -> Zone {
  match self {
    :center(slot) => :center(slot.on_page(number))
    :rim(slot) => :rim(slot.on_page(number))
    :edge(_) | :outside => self
  }
}

pub fn Point.new(x: Coordinate, y: Coordinate) -> Point { Point { x, y } }

pub fn squared_distance(a: Point, b: Point) -> Int {
  claim result >= 0

  (a.x - b.x) * (a.x - b.x) + (a.y - b.y) * (a.y - b.y)
}

pub fn Grid.slot_count(self) -> Int { @columns * @rows }

pub fn Grid.slot_rect(self, index: Size) -> Rect {
  require index < @slot_count()

  Rect {
    left: @left + index % @columns * @slot_width,
    top: @top + index / @columns * @slot_height,
    width: @slot_width,
    height: @slot_height,
  }
}

pub fn Grid.slot_center(self, index: Size) -> Point {
  require index < @slot_count()

  rect = @slot_rect(index)
  Point(rect.left + rect.width / 2, rect.top + rect.height / 2)
}

pub fn Grid.index_at(self, point: Point) -> Size? {
  claim if result is some(index) { @has_in_slot(index, point) }

  if point.x < @left or point.y < @top { return none }
  column = (point.x - @left) / @slot_width
  row = (point.y - @top) / @slot_height
  if column < @columns and row < @rows { row * @columns + column } else { none }
}

// The slot that's under a point, or else the one that's closest to it.
pub fn nearest_index(grid: Grid, point: Point) -> Size {
  column = ((point.x - grid.left) / grid.slot_width).clamp(0, grid.columns - 1)
  row = ((point.y - grid.top) / grid.slot_height).clamp(0, grid.rows - 1)
  row * grid.columns + column
}

pub fn Layout.capacity(self) -> Capacity {
  claim result.page == @page.rows * @page.columns
    and result.folder == @folder.rows * @folder.columns
  claim result.dock == if @dock is some(dock) { dock.rows * dock.columns } else { 0 }

  Capacity {
    page: @page.slot_count(),
    dock: if @dock is some(dock) { dock.slot_count() } else { 0 },
    folder: @folder.slot_count(),
  }
}

pub fn grid_of(layout: Layout, area: Area) -> Grid {
  match area {
    :page(_) => layout.page
    :dock => layout.dock else panic("only a layout with a dock has slots there")
  }
}

pub fn rect_of(layout: Layout, place: Place) -> Rect {
  match place.in_folder {
    some(index) => layout.folder.slot_rect(index)
    none => grid_of(layout, place.slot.area).slot_rect(place.slot.index)
  }
}

// Each page has its own rows, and so does the dock.
pub fn share_a_row(layout: Layout, a: Slot, b: Slot) -> Bool {
  columns = grid_of(layout, a.area).columns
  a.area == b.area and a.index / columns == b.index / columns
}

// The slot under a point while the given page is showing. The dock is in front of the page.
pub fn slot_at(layout: Layout, point: Point, page: Size) -> Slot? {
  claim if result is some(slot) { has_slot(layout, slot) }

  if layout.dock?.index_at(point) is some(index) { return Slot { area: :dock, index } }
  Slot { area: :page(page), index: try layout.page.index_at(point) }
}

// An edge never covers the dock or a slot's center, so every icon can be paused over.
pub fn zone_at(layout: Layout, point: Point, page: Size) -> Zone {
  claim if result.slot() is some(slot) { has_slot(layout, slot) }
  claim if result is :center(slot) {
    is_in_center_spec(layout, slot, point) and (slot.area is :dock or slot.area == :page(page))
  }

  claim if slot_at(layout, point, page) is some(slot) and is_in_center_spec(layout, slot, point) {
    result == :center(slot)
  }

  match (slot_at(layout, point, page), edge_at(layout, point)) {
    (some(slot), _) if is_in_center(layout, slot, point) => :center(slot)
    (some(slot), _) if slot.area is :dock => :rim(slot)
    (_, some(side)) => :edge(side)
    (some(slot), none) => :rim(slot)
    (none, none) => :outside
  }
}

fn is_in_center(layout: Layout, slot: Slot, point: Point) -> Bool {
  grid = grid_of(layout, slot.area)
  center = grid.slot_center(slot.index)
  (point.x - center.x).abs() * 200 <= grid.slot_width * layout.center_percent
    and (point.y - center.y).abs() * 200 <= grid.slot_height * layout.center_percent
}

// Whether all of a slot's center is between the point and a gap in its row. Height doesn't count.
pub fn is_past_center(layout: Layout, slot: Slot, gap: Slot, point: Point) -> Bool {
  claim result == is_past_center_spec(layout, slot, gap, point)

  grid = grid_of(layout, slot.area)
  middle = grid.slot_center(slot.index).x
  reach = grid.slot_width * layout.center_percent / 200
  if slot.index < gap.index { return point.x < middle - reach }

  // A center that fills its slot stops where the next slot starts.
  point.x > middle + reach or point.x >= grid.slot_rect(slot.index).left + grid.slot_width
}

fn edge_at(layout: Layout, point: Point) -> Side? {
  page = layout.page
  if not (page.top <= point.y < page.top + page.rows * page.slot_height) { return none }
  if point.x < page.left + layout.edge_width { return :left }
  right = page.left + page.columns * page.slot_width
  if point.x >= right - layout.edge_width { :right } else { none }
}

// The claims are written in these terms, which share no code with the functions above. One whose
// name ends in `_spec` checks the function that has the rest of that name.

pub spec fn has_slot(layout: Layout, slot: Slot) -> Bool {
  grid = (if slot.area is :dock { layout.dock } else { some(layout.page) }) else return false
  slot.index < grid.columns * grid.rows
}

// The point is in the slot, and within the middle `center_percent` of its width and of its height.
pub spec fn is_in_center_spec(layout: Layout, slot: Slot, point: Point) -> Bool {
  grid = (if slot.area is :dock { layout.dock } else { some(layout.page) }) else return false
  (x, y) = grid.offset_in_slot(slot.index, point)
  grid.has_in_slot(slot.index, point)
    and is_in_middle(x, grid.slot_width, layout.center_percent)
    and is_in_middle(y, grid.slot_height, layout.center_percent)
}

// The place is a slot in the same row as this one, on the same page or in the dock.
pub spec fn share_a_row_spec(layout: Layout, slot: Slot, place: Place) -> Bool {
  columns = if slot.area is :dock { layout.dock?.columns else 1 } else { layout.page.columns }
  place.in_folder is none
    and place.slot.area == slot.area
    and place.slot.index / columns == slot.index / columns
}

// The point is left or right of the slot's whole center, and the gap is on the other side.
pub spec fn is_past_center_spec(layout: Layout, slot: Slot, gap: Slot, point: Point) -> Bool {
  grid = (if slot.area is :dock { layout.dock } else { some(layout.page) }) else return false
  (x, _) = grid.offset_in_slot(slot.index, point)
  if 0 <= x < grid.slot_width and is_in_middle(x, grid.slot_width, layout.center_percent) {
    return false
  }

  (x < grid.slot_width / 2) == (slot.index < gap.index)
}

spec fn is_in_middle(offset: Int, extent: Int, percent: Int) -> Bool {
  -extent * percent <= 200 * (offset - extent / 2) <= extent * percent
}

pub spec fn Grid.has_in_slot(self, index: Int, point: Point) -> Bool {
  (x, y) = @offset_in_slot(index, point)
  0 <= index < @columns * @rows and 0 <= x < @slot_width and 0 <= y < @slot_height
}

// How far a point is from a slot's top left corner.
spec fn Grid.offset_in_slot(self, index: Int, point: Point) -> (Int, Int) {
  (
    point.x - @left - index % @columns * @slot_width,
    point.y - @top - index / @columns * @slot_height,
  )
}
