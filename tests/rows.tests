// Movement makes way along the gap's row, and it takes a pause or a drop to reach any other.
import random
import springboard { Board, Place, Point, Tile, Timing }
import ../core/notation { arranged, on_page }
import ../core/sample_layouts { launcher }
import ./chance { any_board, any_timing, next_delay, next_point, to_grab }
import ./checks { drawn, has_gap_at }
import ./finger { Finger, holding }
import ./model_pointer { middle, rect_at }

test "an icon in another row waits for a drag that crosses its neighbor, or an empty slot" {
  (before, after) = each(("a b c d e f g h", "a b c e+d f g h"), ("a b c d e", "a b c e+d"))
  var board = holding(launcher, before, Point(315, 50)).board
  board.move_to(Point(135, 150), 50ms)
  board.move_to(Point(45, 150), 100ms)
  expect has_gap_at(board, 3)
  expect board.drop(Point(45, 150), 700ms)?.outcome == :made_folder
  expect board.arrangement == arranged(after)
}

test "the gap follows a movement along its own row" {
  var board = holding(launcher, "a b c d e f g h", Point(45, 50)).board
  board.move_to(Point(135, 50), 50ms)
  board.move_to(Point(225, 50), 100ms)
  expect has_gap_at(board, 1)
  board.move_to(Point(315, 50), 150ms)
  expect has_gap_at(board, 2)
}

test "an icon in the gap's row is pushed when the pointer passes it into another row" {
  (x, gap) = each((135, 0), (225, 1))
  var board = holding(launcher, "a b c d e f g h", Point(45, 50)).board
  board.move_to(Point(135, 50), 50ms)
  board.move_to(Point(x, 150), 100ms)
  expect has_gap_at(board, gap)
}

test "a pause in an empty slot's center brings the gap to the end of the page" {
  var board = holding(launcher, "a b c d e", Point(45, 50)).board
  board.move_to(Point(225, 350), 100ms)
  board.tick(299ms)
  expect has_gap_at(board, 0)
  board.tick(300ms)
  expect has_gap_at(board, 4) and drawn(board) == arranged("b c d e")
}

test "what offers no folder is pushed at once in the gap's row, and after a pause in another" {
  (held, target) = each(("x", "1+2+3+4+5+6+7+8+9"), ("x+y", "t"), ("x+y", "t+u"))
  var board = holding(launcher, "{held} {target}", Point(45, 50)).board
  board.move_to(Point(135, 50), 100ms)
  expect has_gap_at(board, 1)

  board = holding(launcher, "{held} a b c {target}", Point(45, 50)).board
  board.move_to(Point(45, 150), 100ms)
  board.tick(299ms)
  expect has_gap_at(board, 0)
  board.tick(300ms)
  expect has_gap_at(board, 4)
}

test "only a fast move restarts the wait for a push in a center, whatever the group_delay" {
  timing = Timing { group_delay: each(50ms, 500ms) }
  var board = holding(launcher, "a b c d e", Point(45, 50), timing).board
  board.move_to(Point(225, 350), 100ms)
  board.move_to(Point(235, 350), 250ms)
  board.move_to(Point(236, 350), 400ms)
  board.tick(449ms)
  expect has_gap_at(board, 0)
  board.tick(450ms)
  expect has_gap_at(board, 4)
}

test "once a pause has brought the gap to a row, movement makes way there and not in its old one" {
  var board = holding(launcher, "a b c d e f g h", Point(45, 50)).board
  board.move_to(Point(45, 105), 100ms)
  board.move_to(Point(175, 150), 300ms)
  expect has_gap_at(board, 5)
  board.move_to(Point(95, 50), 350ms)
  expect has_gap_at(board, 5)
}

test "a drop on another row inserts there with no pause" {
  var board = holding(launcher, "a b c d e f g h", Point(45, 50)).board
  expect board.drop(Point(135, each(105, 150)), 10ms)?.arrangement == arranged("b c d e f a g h")
}

test "a straight drag from any icon to any other groups those two" {
  var finger = Finger(launcher, "a b c d e f g h i j k l m n o p q r s t u v w x / y z")
  tiles = finger.board.scene().tiles + finger.board.scene().dock
  (held, target) = (tiles[each(0..26)], tiles[each(0..26)])
  if held == target { return }
  finger.grab(middle(held.rect))
  finger.slide(middle(target.rect), each(50ms, 400ms))
  finger.wait(500ms)
  dropped = finger.drop()
  expect dropped.arrangement.get(dropped.place.slot)?.icons()
    == target.item.icons() + held.item.icons()
}

test "a drag that never pauses moves nothing outside the row that it began in" (seed: u32) {
  var rng = random.new(seed)
  timing = any_timing(edit rng)
  var board = any_board(edit rng, Timing { ..timing, push_delay: 1h })
  _ = board.open_folder(on_page(0, rng.below(6)).slot)
  var point = to_grab(edit rng, board.scene(), board.layout), now = 0s
  origin = board.place_at(point) else return
  expect board.grab(point, now)
  others = tiles_outside_row(board, origin)
  for _ in 0..40 {
    now += next_delay(edit rng, timing)
    point = next_point(edit rng, point, board.layout, timing)
    board.move_to(point, now)
    expect tiles_outside_row(board, origin) == others
  }
}

// These are on any page or in the dock. An icon in a folder has no row, so only the folder is left
// out.
fn tiles_outside_row(board: Board, origin: Place) -> List<Tile> {
  var tiles = board.scene().dock
  for page in 0..board.scene().page_count { tiles += board.page_tiles(page) }
  if origin.in_folder is not none { return tiles.filter(tile => tile.place.slot != origin.slot) }
  top = rect_at(board.layout, origin).top
  tiles.filter(tile => tile.place.slot.area != origin.slot.area or tile.rect.top != top)
}
