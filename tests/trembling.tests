// A drag does nothing until the pointer has been more than half the edge width from the grab.
import springboard { Board, Point }
import ../core/notation { arranged, on_page }
import ./launcher { grabbed, has_gap_at, launcher }

// The pointer hasn't moved, and c has slid under it.
fn over_a_neighbor() -> Board {
  var board = grabbed("a b c d", Point(135, 50))
  board.remove(["a"])
  board
}

test "an icon that's held still returns, though another has slid under it" {
  var board = over_a_neighbor()
  expect board.drop(Point(135, 50), 500ms)?.outcome == :returned
  expect board.arrangement == arranged("b c d")
}

test "the first move beyond a tremor starts the wait for a folder" {
  (time, after) = each((1499ms, "c b d"), (1500ms, "c+b d"))
  var board = over_a_neighbor()
  board.move_to(Point(144, 50), 1000ms)
  expect board.drop(Point(144, 50), time)?.arrangement == arranged(after)
}

test "a drop that's the first to go beyond a tremor inserts" {
  var board = over_a_neighbor()
  expect board.drop(Point(144, 50), 1h)?.arrangement == arranged("c b d")
}

test "a tremor into the next row moves only the held icon" {
  var board = grabbed("a b c d e f g h", Point(45, 99))
  board.move_to(Point(45, 107), 50ms)
  board.tick(700ms)
  expect has_gap_at(board, 0)
  expect board.scene().held?.rect.left == 0 and board.scene().held?.rect.top == 8
  expect board.drop(Point(45, 107), 750ms)?.outcome == :returned
  expect board.arrangement == arranged("a b c d e f g h")
}

test "the first move beyond a tremor starts the wait for a push, however slow it is" {
  var board = grabbed("a b c d e f g h", Point(45, 99))
  board.move_to(Point(52, 100), 50ms)
  board.move_to(Point(53, 100), 1000ms)
  board.tick(1199ms)
  expect has_gap_at(board, 0)
  board.tick(1200ms)
  expect has_gap_at(board, 4)
}

test "the first move beyond a tremor can pass the slot that the tremor reached" {
  var board = grabbed("a b c", Point(89, 50))
  board.move_to(Point(90, 50), 50ms)
  board.move_to(Point(225, 50), 100ms)
  expect has_gap_at(board, 1)
}

test "a pointer that has been away is read as usual near the grab" {
  var board = grabbed("a b c d e f g h", Point(45, 99))
  board.move_to(Point(45, 108), 50ms)
  board.move_to(Point(45, 100), 100ms)
  expect board.drop(Point(45, 100), 150ms)?.arrangement == arranged("b c d e a f g h")
}

test "a tremor neither closes nor reorders an open folder" {
  (from, to) = each((45, 44), (134, 135))
  var board = Board(launcher, arranged("a b c d e f Work:x+y"))
  expect board.open_folder(on_page(0, 6).slot) and board.grab(Point(from, 200), 0s)
  board.move_to(Point(to, 200), 50ms)
  expect board.drop(Point(to, 200), 100ms)?.outcome == :returned
  expect board.arrangement == arranged("a b c d e f Work:x+y")
  expect board.scene().open_folder?.name == "Work"
}
