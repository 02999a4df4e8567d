// A plain model of what the pointer is over, and whether it has paused. It searches every slot and
// keeps the whole path, and calls none of the package's code.
import springboard { Area, Grid, Layout, Place, Point, Rect, Slot, Timing }

// An edge holds the way that it turns pages, and `in_folder` a position in the open folder.
pub type Spot = center(Slot) | rim(Slot) | edge(Int) | in_folder(Size) | nothing

pub fn slot_of(spot: Spot) -> Slot? {
  if spot is :center(slot) | :rim(slot) { slot } else { none }
}

// The waits start again when the pointer sets off, and at a sample that a change adds at the same
// point.
pub data Sample { point: Point, time: Duration, spot: Spot, is_restart: Bool = false }

pub fn rects(grid: Grid) -> List<Rect> {
  var found = List<Rect>()
  (width, height) = (grid.slot_width, grid.slot_height)
  for row in 0..grid.rows {
    for column in 0..grid.columns {
      found.push(Rect {
        left: grid.left + column * width,
        top: grid.top + row * height,
        width,
        height,
      })
    }
  }

  found
}

pub fn area_rects(layout: Layout, area: Area) -> List<Rect> {
  match area {
    :page(_) => rects(layout.page)
    :dock => layout.dock.map(grid => rects(grid)) else []
  }
}

pub fn rect_at(layout: Layout, place: Place) -> Rect {
  match place.in_folder {
    some(index) => rects(layout.folder)[index]
    none => area_rects(layout, place.slot.area)[place.slot.index]
  }
}

pub fn middle(rect: Rect) -> Point {
  Point { x: rect.left + rect.width / 2, y: rect.top + rect.height / 2 }
}

pub fn covers(rect: Rect, point: Point) -> Bool {
  0 <= point.x - rect.left < rect.width and 0 <= point.y - rect.top < rect.height
}

pub fn slot_under(layout: Layout, page: Size, point: Point) -> Slot? {
  for area in [Area.dock, :page(page)] {
    if area_rects(layout, area).find_where(rect => covers(rect, point)) is some(index) {
      return Slot { area, index }
    }
  }

  none
}

// The page's slot that's closest to a point.
pub fn nearest_slot(layout: Layout, page: Size, point: Point) -> Slot {
  index = rects(layout.page).find_min_by(rect => squared(point, Point {
    x: point.x.clamp(rect.left, rect.left + rect.width - 1),
    y: point.y.clamp(rect.top, rect.top + rect.height - 1),
  }))

  Slot { area: :page(page), index: index else panic("a page has slots") }
}

// From front to back, there's an open folder, the dock, the centers, the edges and the rims.
pub fn spot_at(layout: Layout, page: Size, is_folder_open: Bool, point: Point) -> Spot {
  if is_folder_open and rects(layout.folder).find_where(rect => covers(rect, point)) is some(at) {
    return :in_folder(at)
  }

  under = slot_under(layout, page, point)
  if under is some(slot) {
    rect = rect_at(layout, Place { slot })
    is_central = (point.x - middle(rect).x).abs() <= rect.width * layout.center_percent / 100 / 2
      and (point.y - middle(rect).y).abs() <= rect.height * layout.center_percent / 100 / 2
    if is_central { return :center(slot) }
    if slot.area is :dock { return :rim(slot) }
  }

  slots = rects(layout.page)
  if slots.any(rect => 0 <= point.y - rect.top < rect.height) {
    if slots.all(rect => point.x - layout.edge_width < rect.left) { return :edge(-1) }
    if slots.all(rect => point.x + layout.edge_width >= rect.left + rect.width) { return :edge(1) }
  }

  if under is some(slot) { :rim(slot) } else { :nothing }
}

// The sample at which the pointer came to the spot that it's over now.
pub fn arrival(path: [Sample]) -> Size {
  spot = path[path.size - 1].spot
  (path.find_last_where(sample => sample.spot != spot) else -1) + 1
}

// The sample from which the waits for a folder and a push can count.
fn fresh_start(path: [Sample]) -> Size {
  max(arrival(path), path.find_last_where(sample => sample.is_restart) else 0)
}

// The pointer sets off at the first sample that's more than half the edge width from the grab.
pub fn set_off_at(path: [Sample], layout: Layout) -> Size? {
  path.find_where(
    sample => F64(squared(sample.point, path[0].point)).sqrt() > F64(layout.edge_width) / 2.0
  )
}

// The slot in whose center the pointer has stayed since it was slow there for the whole delay.
pub fn paused_over(path: [Sample], now: Duration, timing: Timing) -> Slot? {
  :center(slot) = path[path.size - 1].spot else return none
  for first in fresh_start(path)..path.size {
    end = path[first].time + timing.group_delay
    var is_slow = true
    for later in first + 1..path.size {
      if path[later].time < end and is_fast(path, later, timing) { is_slow = false }
    }

    if is_slow and end <= now { return slot }
  }

  none
}

// The slot in whose center the pointer has been, with no fast move, for the whole push delay.
pub fn rested_in_center(path: [Sample], now: Duration, timing: Timing) -> Slot? {
  :center(slot) = path[path.size - 1].spot else return none
  for at in fresh_start(path)..path.size {
    is_recent = now < path[at].time + timing.push_delay
    if is_recent and (at == fresh_start(path) or is_fast(path, at, timing)) { return none }
  }

  slot
}

// The slot on whose rim the pointer has been slow, and come no closer, for the whole delay.
pub fn paused_on_rim(path: [Sample], now: Duration, timing: Timing, layout: Layout) -> Slot? {
  :rim(slot) = path[path.size - 1].spot else return none
  center = middle(rect_at(layout, Place { slot }))
  for at in arrival(path)..path.size {
    is_closest = path[arrival(path)..at].all(
      earlier => squared(path[at].point, center) < squared(earlier.point, center)
    )
    is_restart = path[at].is_restart or is_closest or is_fast(path, at, timing)
    if now < path[at].time + timing.push_delay and is_restart { return none }
  }

  slot
}

// The slot that a fast pointer is leaving by its rim, or else the one that it has just left.
pub fn exited_slot(path: [Sample], timing: Timing, layout: Layout) -> Slot? {
  at = path.size - 1
  if not is_fast(path, at, timing) { return none }
  if path[at].spot is :rim(slot) {
    // The center is behind the pointer if it's less than a right angle from the way that it came.
    (from, to) = (recent_points(path, at)[0], path[at].point)
    center = middle(rect_at(layout, Place { slot }))
    if squared(from, to) + squared(to, center) > squared(from, center) { return slot }
  }

  left = slot_of(path[at - 1].spot)
  if left == slot_of(path[at].spot) { none } else { left }
}

// Whether a point is strictly beyond the whole of a slot's center, on the side away from the gap.
pub fn is_beyond(layout: Layout, rect: Rect, gap: Rect, point: Point) -> Bool {
  List
    .filled_by(rect.width, offset => rect.left + offset)
    .filter(x => (x - middle(rect).x).abs() <= rect.width * layout.center_percent / 100 / 2)
    .all(x => if gap.left < rect.left { point.x > x } else { point.x < x })
}

// Where the pointer spent any time in the 100 ms before a sample, oldest first.
fn recent_points(path: [Sample], at: Int) -> List<Point> {
  var points = List<Point>()
  for earlier in 0..at {
    left_at = path[earlier + 1].time
    has_stayed = earlier == 0 or left_at > path[earlier].time
    if has_stayed and left_at > path[at].time - 100ms { points.push(path[earlier].point) }
  }

  points
}

fn is_fast(path: [Sample], at: Int, timing: Timing) -> Bool {
  recent_points(path, at)
    .any(point => squared(point, path[at].point) * 100 > timing.pause_speed.pow(2))
}

fn squared(a: Point, b: Point) -> Int { (a.x - b.x).pow(2) + (a.y - b.y).pow(2) }
