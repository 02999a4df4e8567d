// Where a drop at an edge lands, and when the wait for a page turn starts.
import springboard { Point }
import ../core/notation { arranged }
import ./launcher { grabbed }

test "a drop left of the first icon goes first, however far out it is and however long it waits" {
  point = Point(each(5, -200), 50)
  var board = grabbed("a b c d e f g h / z", Point(45, 690))
  board.move_to(point, 100ms)
  expect board.drop(point, each(200ms, 1s))?.arrangement == arranged("z a b c d e f g h")
}

test "a drop at an edge takes the nearest slot until the page turns, and then goes last" {
  (time, after) =
    each((699ms, "b c d a e f g h | p q r s t"), (700ms, "b c d e f g h | p q r s t a"))
  var board = grabbed("a b c d e f g h | p q r s t", Point(45, 50))
  board.move_to(Point(355, 50), 100ms)
  expect board.drop(Point(355, 50), time)?.arrangement == arranged(after)
}
