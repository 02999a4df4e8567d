// The limits that README.md warns of, and other corners of the settings.
import springboard { Board, Layout, Point }
import ../core/notation { arranged, in_dock }
import ../core/sample_layouts { launcher }
import ./checks { has_gap_at }
import ./finger { holding }

test "an icon that was passed slides into the old slot, where a pause groups with it" {
  (time, after) = each((799ms, "a b c"), (800ms, "b+a c"))
  var board = holding(launcher, "a b c", Point(45, 50)).board
  board.move_to(Point(135, 50), 100ms)
  board.move_to(Point(170, 50), 150ms)
  board.move_to(Point(45, 50), 300ms)
  expect has_gap_at(board, 1)
  dropped = board.drop(Point(45, 50), time) else panic("a is held")
  expect dropped.arrangement == arranged(after) and (dropped.outcome is :returned) == (time < 800ms)
}

test "moving along an edge turns the page" {
  var board = holding(launcher, "a b c d | p", Point(330, 50)).board
  board.move_to(Point(346, 100), 100ms)
  board.move_to(Point(346, 250), 300ms)
  board.move_to(Point(346, 400), 500ms)
  expect board.drop(Point(346, 550), 700ms)?.arrangement == arranged("a b c | p d")
}

test "a drift of one unit out of a center loses the preview" {
  (x, after) = each((108, "b+a c"), (107, "b a c"))
  var board = holding(launcher, "a b c", Point(45, 50)).board
  board.move_to(Point(108, 50), 100ms)
  board.tick(700ms)
  expect board.scene().folder_preview is some(preview) and preview.folder.icons == ["b", "a"]
  expect board.drop(Point(x, 50), 750ms)?.arrangement == arranged(after)
}

test "centers that fill their slots leave an edge only outside the page" {
  (x, after) = each((359, "b c d+a | e"), (360, "b c d | e a"))
  var board =
    holding(Layout { ..launcher, center_percent: 100 }, "a b c d | e", Point(45, 50)).board
  board.move_to(Point(x, 50), 100ms)
  expect board.drop(Point(x, 50), 700ms)?.arrangement == arranged(after)
}

test "an edge has to be two units wide to leave room for a tremor" {
  (edge_width, after) = each((1, "b c d e a f g h"), (2, "a b c d e f g h"))
  var board = holding(Layout { ..launcher, edge_width }, "a b c d e f g h", Point(45, 99)).board
  dropped = board.drop(Point(45, 100), 50ms) else panic("a is held")
  expect dropped.arrangement == arranged(after)
  expect (dropped.outcome is :returned) == (edge_width == 2)
}

test "a layout with no dock has room there for nothing but an empty list" {
  var board = Board(Layout { ..launcher, dock: none }, arranged("a"))
  scene = board.scene()
  expect board.add(["p"], :slot(in_dock(0).slot)) fails :no_room_in_dock
  expect board.arrangement == arranged("a") and board.scene() == scene
  board.add([], :slot(in_dock(0).slot))
  expect board.arrangement == arranged("a") and board.scene() == scene
}
