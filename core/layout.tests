import ./notation { in_dock, on_page }
import ./sample_layouts { phone }

expect phone.capacity() == Capacity { page: 6, dock: 2, folder: 4 }
expect Layout { ..phone, dock: none }.capacity().dock == 0
expect phone.page.slot_rect(4) == Rect { left: 100, top: 100, width: 100, height: 100 }

test "a point is in a slot exactly when it's in that slot's rectangle" {
  grid = Grid { left: -4, top: 2, columns: 3, rows: 2, slot_width: 3, slot_height: 5 }
  point = Point(each(-8..9), each(-4..15))
  for index in 0..6 {
    rect = grid.slot_rect(index)
    is_inside = 0 <= point.x - rect.left < rect.width and 0 <= point.y - rect.top < rect.height
    expect (grid.index_at(point) == index) == is_inside
  }
}

test "the center is the middle 60% of a slot, each way" {
  expect zone_at(phone, Point(each(120, 180), each(20, 80)), 7) == :center(on_page(7, 1).slot)
  point = each(Point(119, 50), Point(181, 50), Point(150, 19), Point(150, 81))
  expect zone_at(phone, point, 7) == :rim(on_page(7, 1).slot)
}

test "the edges run beside the page, and not beside the dock" {
  expect zone_at(phone, Point(each(-max_coordinate, 15), each(0, 199)), 0) == :edge(:left)
  expect zone_at(phone, Point(each(284, max_coordinate), 50), 0) == :edge(:right)
  expect zone_at(phone, Point(each(16, 283), 50), 0) is :rim(_)
  expect zone_at(phone, Point(5, 350), 0) == :rim(in_dock(0).slot)
  expect zone_at(phone, Point(-5, each(-1, 200, 350)), 0) == :outside
}

test "an edge covers neither a center nor a dock at the side" {
  dock = Grid { left: 300, columns: 1, rows: 2, slot_width: 100, slot_height: 100 }
  layout = Layout { ..phone, dock, edge_width: 90 }
  expect zone_at(layout, Point(50, 50), 0) == :center(on_page(0, 0).slot)
  expect zone_at(layout, Point(305, 150), 0) == :rim(in_dock(1).slot)
}
