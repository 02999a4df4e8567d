// Movement makes way along the gap's row, and it takes a pause or a drop to reach any other.
import springboard { Board, Point }
import ../core/notation { arranged }
import ./launcher { grabbed, launcher }

fn has_gap_at(board: Board, index: Size) -> Bool {
  board.scene().held?.gap == launcher.page.slot_rect(index)
}

test "an icon in another row waits for a drag that crosses its neighbor, or an empty slot" {
  (before, after) = each(("a b c d e f g h", "a b c e+d f g h"), ("a b c d e", "a b c e+d"))
  var board = grabbed(before, Point(315, 50))
  board.move_to(Point(135, 150), 50ms)
  board.move_to(Point(45, 150), 100ms)
  expect has_gap_at(board, 3)
  expect board.drop(Point(45, 150), 700ms)?.outcome == :made_folder
  expect board.arrangement == arranged(after)
}

test "the gap follows a movement along its own row" {
  var board = grabbed("a b c d e f g h", Point(45, 50))
  board.move_to(Point(135, 50), 50ms)
  board.move_to(Point(225, 50), 100ms)
  expect has_gap_at(board, 1)
  board.move_to(Point(315, 50), 150ms)
  expect has_gap_at(board, 2)
}
