// Drags on a layout and a timing that share no number with the phone or the defaults. Each test
// tries both sides of a boundary, so it fails if a setting is ignored or mistaken for another.
import springboard { Grid, Held, Layout, Point, Rect, Timing }
import ../core/notation { arranged, in_dock, on_page }
import ./checks { drawn }
import ./finger { Finger, holding }

// The page runs from (200, 70) to (680, 230). Its slots are wide, and the dock's are tall.
const tablet = Layout {
  page: Grid { left: 200, top: 70, columns: 3, rows: 2, slot_width: 160, slot_height: 80 },
  dock: Grid { left: 20, top: 300, columns: 1, rows: 2, slot_width: 60, slot_height: 120 },
  folder: Grid { left: 310, top: 90, columns: 3, slot_width: 50, slot_height: 70 },
  edge_width: 25,
  center_percent: 40,
}

const timing = Timing { pause_speed: 120, group_delay: 730ms, push_delay: 340ms, turn_delay: 910ms }

const first_center = Point(280, 110)
const second_center = Point(440, 110)

// Picks up the first item on the page, and takes it to a point in one event.
fn carried_to(point: Point, text: Str, chosen: Timing = timing) -> Finger {
  var finger = holding(tablet, text, first_center, chosen)
  finger.jump(point)
  finger
}

test "a center is the caller's share of its own slot's width, and of its height" {
  (middle, reach_x, reach_y) = each((second_center, 32, 16), (Point(50, 360), 12, 24))
  (past_x, past_y) = (each(0, 1), each(0, 1))
  point =
    Point(middle.x + each(-1, 1) * (reach_x + past_x), middle.y + each(-1, 1) * (reach_y + past_y))

  var finger = carried_to(point, "x a / b")
  finger.wait(1h)
  expect finger.drop().outcome == if past_x + past_y == 0 { :made_folder } else { :inserted }
}

test "the edges follow the page's sides, from its top to its bottom" {
  (x, turned_to) = each((-900, 0), (224, 0), (225, 1), (654, 1), (655, 2), (900, 2))
  (y, is_beside_page) = each((69, false), (70, true), (229, true), (230, false))
  var finger = Finger(tablet, "a | x b | c", timing)
  expect finger.board.show_page(1)
  finger.grab(first_center)
  finger.jump(Point(x, y))
  finger.wait(910ms)
  expect finger.board.page() == if is_beside_page { turned_to } else { 1 }
}

test "a tremor reaches half of the caller's edge_width, in a straight line and unrounded" {
  // Half is 12.5, and these are 12, 13, 12.4, 12.6 and 12.7 from the grab.
  (x, y, page) = each((0, 12, 0), (0, 13, 1), (12, 3, 0), (12, 4, 1), (-9, -9, 1))
  var finger = Finger(tablet, "a b x | c", timing)
  finger.grab(Point(670, 110))
  finger.jump(Point(670 + x, 110 + y))
  finger.wait(910ms)
  expect finger.board.page() == page
}

test "the caller's pause_speed divides a tremor from a movement" {
  (pause_speed, reach, is_pause) =
    each((120, 12, true), (120, 13, false), (20, 2, true), (20, 3, false), (0, 1, false))
  var finger = carried_to(second_center, "x a", Timing { ..timing, pause_speed })
  for step in 1..200 {
    finger.jump(Point(second_center.x + step % 2 * reach, second_center.y))
  }

  expect finger.drop().outcome == if is_pause { :made_folder } else { :inserted }
}

test "a folder is offered after the caller's group_delay" {
  group_delay = each(70ms, 730ms)
  var finger = carried_to(second_center, "x a", Timing { ..timing, group_delay })
  finger.wait(group_delay - 1us)
  expect finger.board.scene().folder_preview is none
  finger.wait(1us)
  expect finger.board.scene().folder_preview?.rect
    == Rect { left: 360, top: 70, width: 160, height: 80 }
}

test "an icon is pushed aside after the caller's push_delay" {
  push_delay = each(30ms, 340ms)
  var finger = carried_to(Point(370, 110), "x a", Timing { ..timing, push_delay })
  finger.wait(push_delay - 1us)
  expect finger.board.scene().held?.gap?.left == 200
  finger.wait(1us)
  expect finger.board.scene().held?.gap?.left == 360
}

test "a page turns after the caller's turn_delay" {
  turn_delay = each(90ms, 910ms)
  var finger = carried_to(Point(700, 110), "x a | b", Timing { ..timing, turn_delay })
  for page in 0..2 {
    finger.wait(turn_delay - 1us)
    expect finger.board.page() == page
    finger.wait(1us)
    expect finger.board.page() == page + 1
  }
}

test "an icon that's picked up in an open folder stays under the pointer, in it and out of it" {
  (text, folder) = each(("b a+x", on_page(0, 1)), ("b / a+x", in_dock(0)))
  var finger = Finger(tablet, text, timing)
  expect finger.board.open_folder(folder.slot)
  finger.grab(Point(365, 150))
  slot = Rect { left: 360, top: 90, width: 50, height: 70 }
  expect finger.board.scene().held == Held { item: :icon("x"), rect: slot, gap: slot }

  finger.jump(Point(320, 100))
  expect finger.board.scene().held?.rect == Rect { ..slot, left: 315, top: 40 }
  finger.jump(Point(500, 600))
  expect finger.board.scene().held?.rect == Rect { ..slot, left: 495, top: 540 }
  expect drawn(finger.board) == arranged(text.replace("+x", ""))
}

test "an icon that's picked up in the dock keeps the dock's size over the page" {
  var finger = holding(tablet, "a / b x", Point(30, 500), timing)
  finger.jump(second_center)
  finger.wait(timing.push_delay)
  expect finger.board.scene().held == Held {
    item: :icon("x"),
    rect: Rect { left: 430, top: 30, width: 60, height: 120 },
    gap: Rect { left: 360, top: 70, width: 160, height: 80 },
  }
}
