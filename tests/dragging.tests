import springboard { Arrangement, Board, Drop, Outcome, Point, Timing }
import ../core/notation { arranged, in_dock, on_page }
import ../core/sample_layouts { center, dock_center, nowhere, phone, rim }
import ./finger { holding }

test "a pause over a center makes a folder, and anything shorter inserts" {
  (pause, expected) = each(
    (
      500ms,
      Drop { outcome: :made_folder, place: on_page(0, 1, 1), arrangement: arranged("a b+x c") },
    ),
    (499ms, Drop { outcome: :inserted, place: on_page(0, 2), arrangement: arranged("a b x c") }),
  )

  var finger = holding(phone, "x a b c", center(0))
  finger.jump(center(2))
  finger.wait(pause)
  expect finger.drop() == expected
}

test "a pause off center never makes a folder" {
  var finger = holding(phone, "x a b c", center(0))
  finger.jump(rim(2))
  finger.wait(1h)
  expect finger.drop().arrangement == arranged("a b x c")
}

test "a steady movement makes no folder, even if it's in a center for longer than the delay" {
  var finger = holding(phone, "x a b", center(0))
  finger.slide(Point(180, 50), 1300ms)
  expect finger.drop().arrangement == arranged("a x b")
}

test "scrubbing on a slant makes no folder, even when it's only just too fast" {
  // These are 50, 51 and 57 units a second.
  (x, y, outcome) = each((3, 4, Outcome.made_folder), (5, 1, :inserted), (4, 4, :inserted))
  var finger = holding(phone, "x a", center(0))
  for step in 0..200 { finger.jump(Point(150 + step % 2 * x, 50 + step % 2 * y)) }
  expect finger.drop().outcome == outcome
}

test "an icon waits for a finger that comes straight at it, from any side and at any speed" {
  (from, expected) = each((1, "a c d e+b f"), (3, "a b c e+d f"), (5, "a b c d e+f"))
  var finger = holding(phone, "a b c d e f", center(from))
  finger.slide(center(4), each(20ms, 300ms, 1s, 5s))
  finger.wait(500ms)
  expect finger.drop().arrangement == arranged(expected)
}

test "a pause over a folder joins it, even in a full dock" {
  var finger = holding(phone, "x a / b Work:c+d", center(0))
  finger.jump(dock_center(1))
  finger.wait(1s)
  expect finger.drop() == Drop {
    outcome: :joined_folder,
    place: in_dock(1, 2),
    arrangement: arranged("a / b Work:c+d+x"),
  }
}

test "a pause only pushes when the target is a full folder, or a folder is held" {
  (held, target) = each(("x", "a+b+c+d"), ("x+y", "a"), ("x+y", "a+b"))
  var finger = holding(phone, "{held} {target}", center(0))
  finger.slide(center(1))
  finger.wait(1s)
  expect finger.drop().arrangement == arranged("{target} {held}")
}

test "a dock with room takes an icon" {
  var finger = holding(phone, "x a / b", center(0))
  finger.slide(dock_center(0))
  expect finger.drop().arrangement == arranged("a / x b")
}

test "an icon returns if it's dropped on a full dock, or on nothing" {
  var finger = holding(phone, "x a b / c d", center(0))
  finger.slide(center(2))
  finger.slide(each(dock_center(0), nowhere))
  expect finger.drop()
    == Drop { outcome: :returned, place: on_page(0, 0), arrangement: arranged("x a b / c d") }
}

test "a drop on a full page spills, and nothing changes before the drop" {
  var finger = holding(phone, "a b c d e f / x", dock_center(0))
  finger.slide(rim(1))
  finger.wait(1s)
  expect finger.board.arrangement == arranged("a b c d e f / x")
  _ = finger.drop()
  expect finger.board.arrangement == arranged("a x b c d e | f")
}

test "after a cancel, or a grab that missed, events do nothing" {
  var finger = holding(phone, "x a", center(0))
  finger.slide(center(1))
  finger.wait(1s)
  finger.board.cancel()
  expect not finger.board.grab(each(center(2), dock_center(0), nowhere), finger.now)
  finger.slide(center(0))
  expect finger.board.drop(center(1), 9s) is none
  expect finger.board.arrangement == arranged("x a")
}

test "a second finger can't take over a drag" {
  var finger = holding(phone, "x a b", center(0))
  expect not finger.board.grab(center(1), 0s)
  expect finger.board.drop(center(2), 1h)?.arrangement == arranged("a b x")
}

test "the caller may choose the timing" {
  var board = holding(phone, "x a", center(0), Timing { group_delay: 50ms }).board
  board.move_to(center(1), 10ms)
  expect board.drop(center(1), 60ms)?.outcome == :made_folder
}

expect Board(phone, arranged("a b c d e f g")) fails :page_too_full(0)
expect Board(phone, Arrangement { pages: [] }).arrangement == arranged("")
