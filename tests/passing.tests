// Movement only pushes an item that offers a folder from beyond its center.
import springboard { Board, Layout, Point }
import ../core/notation { arranged, on_page }
import ./finger { Finger }
import ./launcher { grabbed, has_gap_at, launcher, strip }

test "backing away from a preview returns the icon" {
  var board = grabbed("a b c", Point(45, 50))
  board.move_to(Point(135, 50), 100ms)
  board.tick(700ms)
  board.move_to(Point(45, 50), 800ms)
  expect has_gap_at(board, 0)
  expect board.drop(Point(45, 50), 1300ms)?.outcome == :returned
  expect board.arrangement == arranged("a b c")
}

test "coming in from the side groups with the icon that was aimed for" {
  var board = grabbed("a b c d | e", Point(315, 50))
  board.move_to(Point(355, 50), 100ms)
  board.tick(700ms)
  board.move_to(Point(5, 50), 800ms)
  board.tick(1400ms)
  var finger = Finger { board, point: Point(5, 50), now: 1400ms }
  board.move_to(Point(45, 50), 1500ms)
  board.move_to(Point(135, 50), 1600ms)
  expect has_gap_at(board, 3)
  expect board.drop(Point(135, 50), 2200ms)?.arrangement == arranged("a b+d c | e")

  // A smooth movement also crosses the rims on its way.
  finger.slide(Point(135, 50))
  finger.wait(500ms)
  expect finger.drop().arrangement == arranged("a b+d c | e")
}

test "a push takes a move that ends strictly beyond the center, on the side away from the gap" {
  (gap, last_inside, first_beyond) = each((0, 162, 163), (2, 108, 107))
  var board = grabbed("a b c", launcher.page.slot_center(gap))
  board.move_to(Point(135, 50), 100ms)
  board.move_to(Point(last_inside, 95), 150ms)
  expect has_gap_at(board, gap)
  board.move_to(Point(first_beyond, 95), 160ms)
  expect has_gap_at(board, 1)
}

test "a center that fills its slot ends where the slot does" {
  (from, x, gap) = each((45, 179, 0), (45, 180, 1), (225, 90, 2), (225, 89, 1))
  var board = grabbed("a b c", Point(from, 50), Layout { ..launcher, center_percent: 100 })
  board.move_to(Point(135, 50), 100ms)
  board.move_to(Point(x, 150), 150ms)
  expect has_gap_at(board, gap)
}

test "a pause off center pushes from the gap's side too" {
  var board = grabbed("a b c", Point(45, 50))
  board.move_to(Point(135, 50), 100ms)
  board.move_to(Point(100, 50), 150ms)
  board.tick(349ms)
  expect has_gap_at(board, 0)
  board.tick(350ms)
  expect has_gap_at(board, 1)
}

test "backing away from a folder that has just filled doesn't push the icon before it" {
  var board = grabbed("a b x+y", Point(45, 50), strip)
  board.move_to(Point(225, 50), 100ms)
  board.add(["z"], :folder(on_page(0, 2).slot))
  board.move_to(Point(135, 50), 150ms)
  expect has_gap_at(board, 0)
  expect board.drop(Point(135, 50), 650ms)?.arrangement == arranged("b+a x+y+z")
}
