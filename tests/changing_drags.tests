// What a change in the middle of a drag does to the held item, the gap and the page.
import springboard { Board, Point }
import ../core/notation { arranged, listed, on_page }
import ../core/sample_layouts { strip, tile_at }
import ./checks { drawn }
import ./finger { holding, holding_from_folder }

// Picks up the first icon in the dock, and turns pages at the right edge.
fn turned(text: Str, turns: Int) -> Board {
  var board = holding(strip, text, Point(45, 690)).board
  board.move_to(Point(355, 50), 0ms)
  board.tick(600ms * turns)
  board
}

test "a gap keeps its slot, and spills are worked out afresh" {
  var board = holding(strip, "a b c d | e f / z", Point(45, 690)).board
  board.move_to(Point(100, 50), 100ms)
  board.tick(300ms)
  expect board.scene().held?.gap == tile_at(strip, 90, 0)
    and drawn(board) == arranged("a b c | d e f")
  board.remove(["a"])
  expect board.scene().held?.gap == tile_at(strip, 90, 0)
    and drawn(board) == arranged("b c d | e f")
  expect board.drop(Point(100, 50), 400ms)?.arrangement == arranged("b z c d | e f")
}

test "a gap follows the last item if there are now too few, and goes back if its page is removed" {
  (icons, gap) = each(
    ("a b", tile_at(strip, 90, 0)),
    ("a b c", tile_at(strip, 0, 640)),
    ("a b c d", tile_at(strip, 0, 0)),
  )

  var board = holding(strip, "a b c | d / z", Point(45, 690)).board
  board.move_to(Point(315, 50), 100ms)
  board.tick(300ms)
  expect board.scene().held?.gap == tile_at(strip, 270, 0)
  board.remove(listed(icons))
  expect board.scene().held?.gap == gap
}

test "a gap at the origin moves with it, and the held item is drawn where it was" {
  var board = holding(strip, "a b c d | e", Point(315, 50)).board
  board.add(["p"], :slot(on_page(0, 0).slot))
  expect board.arrangement == arranged("p a b c | d e") and board.page() == 0
  expect board.scene().held?.gap is none and board.scene().held?.rect == tile_at(strip, 270, 0)
  board.move_to(Point(135, 50), 100ms)
  expect board.drop(Point(135, 50), 200ms)?.arrangement == arranged("p d a b | c e")
}

test "a held folder takes the change, and the drag ends when all of it is removed" {
  var board = holding(strip, "a Work:x+y b", Point(135, 50)).board
  board.remove(["x"])
  expect board.scene().held?.item == :icon("y")
  board.remove(["y"])
  expect not board.is_dragging() and board.drop(Point(45, 50), 100ms) is none
  expect board.arrangement == arranged("a b")

  board = holding(strip, "a Work:x+y b", Point(135, 50)).board
  board.add(["p"], :folder(on_page(0, 1).slot))
  board.rename(on_page(0, 1).slot, "Play")
  expect board.drop(Point(315, 50), 100ms)?.arrangement == arranged("a b Play:x+y+p")
}

test "an icon whose folder dissolves now comes from the folder's slot" {
  var board = holding_from_folder(strip, "a Work:x+y b", index: 1).board
  board.move_to(each(Point(90, 200), Point(180, 200)), 100ms)
  board.remove(["y"])
  scene = board.scene()
  expect scene.open_folder is none and scene.held?.item == :icon("x")
  expect scene.held?.gap == tile_at(strip, 90, 0)
  board.cancel()
  expect board.arrangement == arranged("a x b") and board.scene().open_folder is none
}

test "a gap in an open folder keeps its position, or follows the last icon" {
  var board = holding_from_folder(strip, "a Work:x+y+w", index: 1).board
  board.move_to(Point(270, 200), 100ms)
  board.remove(["a"])
  expect board.scene().held?.gap == tile_at(strip, 225, 150)
  board.remove(["y"])
  expect board.scene().held?.gap == tile_at(strip, 135, 150)
  expect board.drop(Point(270, 200), 200ms)?.arrangement == arranged("Work:w+x")
}

test "a full dock keeps the gap of its own item" {
  var board = holding(strip, "a / y z", Point(45, 690)).board
  board.move_to(Point(175, 690), 100ms)
  board.add(["p"])
  expect board.scene().held?.gap == tile_at(strip, 90, 640)
}

test "an add can fill the new page, but can't name it" {
  var board = turned("a b c d / z", 1)
  expect board.add(["p"], :slot(on_page(1, 0).slot)) fails :no_such_page(1)
  board.add(["p"])
  expect board.page() == 1 and board.scene().page_count == 2
  expect board.drop(Point(355, 50), 700ms)?.arrangement == arranged("a b c d | p z")
}

test "the new page stays showing as others are removed, and the right edge never turns back" {
  (text, icons, page) = each(("a | b | c / z", "a", 2), ("a | | c / z", "c", 2), ("a / z", "a", 0))
  var board = turned(text, 3)
  board.remove(listed(icons))
  expect board.page() == page
  board.tick(1h)
  expect board.page() == page
}

test "a drop at an edge goes last once a removal has brought another page there" {
  var board = holding(strip, "a | b c / z", Point(45, 690)).board
  board.move_to(Point(5, 50), 100ms)
  board.remove(["a"])
  expect board.drop(Point(5, 50), 200ms)?.arrangement == arranged("b c z")
}

test "removing the held icon goes back to the page from before the grab" {
  var board = turned("a | b / z", 1)
  board.remove(["z"])
  expect not board.is_dragging() and board.page() == 0 and board.arrangement == arranged("a | b")
}

// At this size, anything quadratic would run past the test's time limit.
test "a long list goes in and out during a drag" {
  icons = List.filled_by(100_000, number => "icon {number}")
  var board = holding(strip, "a / z", Point(45, 50)).board
  board.add(icons[..50_000])
  board.add(icons[50_000..], :slot(on_page(0, 0).slot))
  expect board.arrangement.get(on_page(12_500, 0).slot) == :icon("a")
  expect board.arrangement.pages.size == 25_001
  board.remove(icons)
  expect board.arrangement == arranged("a / z") and board.scene().held?.gap == tile_at(strip, 0, 0)
}
