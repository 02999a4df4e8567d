// A drag does nothing until the pointer has been more than half the edge width from the grab.
import random
import springboard { Board, Point, Tile }
import ../core/notation { arranged, on_page }
import ../core/sample_layouts { launcher }
import ./chance { any_board, any_request, any_timing, next_delay, to_grab, trembled }
import ./checks { check_change, has_gap_at, screen_of }
import ./finger { holding }

// The pointer hasn't moved, and c has slid under it.
fn over_a_neighbor() -> Board {
  var board = holding(launcher, "a b c d", Point(135, 50)).board
  board.remove(["a"])
  board
}

test "an icon that's held still returns, though another has slid under it" {
  var board = over_a_neighbor()
  expect board.drop(Point(135, 50), 500ms)?.outcome == :returned
  expect board.arrangement == arranged("b c d")
}

test "the first move beyond a tremor starts the wait for a folder" {
  (time, after) = each((1499ms, "c b d"), (1500ms, "c+b d"))
  var board = over_a_neighbor()
  board.move_to(Point(144, 50), 1000ms)
  expect board.drop(Point(144, 50), time)?.arrangement == arranged(after)
}

test "a drop that's the first to go beyond a tremor inserts" {
  var board = over_a_neighbor()
  expect board.drop(Point(144, 50), 1h)?.arrangement == arranged("c b d")
}

test "a tremor into the next row moves only the held icon" {
  var board = holding(launcher, "a b c d e f g h", Point(45, 99)).board
  board.move_to(Point(45, 107), 50ms)
  board.tick(700ms)
  expect has_gap_at(board, 0)
  expect board.scene().held?.rect.left == 0 and board.scene().held?.rect.top == 8
  expect board.drop(Point(45, 107), 750ms)?.outcome == :returned
  expect board.arrangement == arranged("a b c d e f g h")
}

test "the first move beyond a tremor starts the wait for a push, however slow it is" {
  var board = holding(launcher, "a b c d e f g h", Point(45, 99)).board
  board.move_to(Point(52, 100), 50ms)
  board.move_to(Point(53, 100), 1000ms)
  board.tick(1199ms)
  expect has_gap_at(board, 0)
  board.tick(1200ms)
  expect has_gap_at(board, 4)
}

test "the first move beyond a tremor can push the slot that the tremor reached" {
  var board = holding(launcher, "a b c", Point(89, 50)).board
  board.move_to(Point(90, 50), 50ms)
  board.move_to(Point(225, 50), 100ms)
  expect has_gap_at(board, 1)
}

test "a pointer that has been away is read as usual near the grab" {
  var board = holding(launcher, "a b c d e f g h", Point(45, 99)).board
  board.move_to(Point(45, 108), 50ms)
  board.move_to(Point(45, 100), 100ms)
  expect board.drop(Point(45, 100), 150ms)?.arrangement == arranged("b c d e a f g h")
}

test "a tremor neither closes nor reorders an open folder" {
  (from, to) = each((45, 44), (134, 135))
  var board = Board(launcher, arranged("a b c d e f Work:x+y"))
  expect board.open_folder(on_page(0, 6).slot) and board.grab(Point(from, 200), 0s)
  board.move_to(Point(to, 200), 50ms)
  expect board.drop(Point(to, 200), 100ms)?.outcome == :returned
  expect board.arrangement == arranged("a b c d e f Work:x+y")
  expect board.scene().open_folder?.name == "Work"
}

test "an icon that's picked up inside an edge stays where it is, though the finger trembles" {
  var board = holding(launcher, "a b c d e f g h | p q r s t", Point(350, 50)).board
  board.move_to(Point(351, 50), 20ms)
  expect board.drop(Point(351, 50), 700ms)?.outcome == :returned
  expect board.arrangement == arranged("a b c d e f g h | p q r s t") and board.page() == 0
}

test "the wait for a turn starts once the pointer is more than half the edge width from the grab" {
  var board = holding(launcher, "a b c d e f g h | p q r s t", Point(350, 50)).board
  board.move_to(Point(358, 50), 20ms)
  board.move_to(Point(359, 50), 1000ms)
  board.tick(1599ms)
  expect board.page() == 0
  board.tick(1600ms)
  expect board.page() == 1
}

test "a pointer that has been away can turn the page from where it was grabbed" {
  var board = holding(launcher, "a b c d | p", Point(350, 50)).board
  board.move_to(Point(341, 50), 20ms)
  board.move_to(Point(350, 50), 100ms)
  board.tick(699ms)
  expect board.page() == 0
  board.tick(700ms)
  expect board.page() == 1
}

test "no page turns while the pointer stays near the grab, wherever that is" (seed: u32) {
  var rng = random.new(seed)
  timing = any_timing(edit rng)
  var board = any_board(edit rng, timing), now = 0s
  _ = board.show_page(rng.below(4))
  _ = board.open_folder(on_page(board.page(), rng.below(6)).slot)
  (page, start) = (board.page(), to_grab(edit rng, board.scene(), board.layout))
  if not board.grab(start, now) { return }
  for _ in 0..40 {
    now += next_delay(edit rng, timing)
    if rng.chance(0.8) { board.move_to(trembled(edit rng, start, board.layout), now) }
    board.tick(now)
    expect board.page() == page
  }
}

test "letting go after any tremor is like a cancel, whatever has changed" (seed: u32) {
  var rng = random.new(seed)
  timing = any_timing(edit rng)
  var board = any_board(edit rng, timing), start = Point(0, 0), now = 0s
  for _ in 0..100 {
    if not board.is_dragging() {
      _ = board.show_page(rng.below(4))
      _ = board.open_folder(on_page(board.page(), rng.below(6)).slot)
      start = to_grab(edit rng, board.scene(), board.layout)
      if not board.grab(start, now) { continue }
    }

    now += next_delay(edit rng, timing)
    board.move_to(trembled(edit rng, start, board.layout), now)
    check_like_a_cancel(
      board,
      trembled(edit rng, start, board.layout),
      now + next_delay(edit rng, timing),
    )
    if rng.chance(0.3) {
      _ = check_change(edit board, any_request(edit rng, board.arrangement, board.scene()))
    }

    if rng.chance(0.1) { board.cancel() }
  }
}

fn check_like_a_cancel(board: Board, point: Point, time: Duration) {
  var dropped = copy board, canceled = copy board
  canceled.cancel()
  expect dropped.drop(point, time)?.outcome == :returned
  expect screen_of(dropped) == screen_of(canceled) and dropped.can_undo() == canceled.can_undo()

  // Meanwhile, all but the held item is drawn as it is at rest.
  held = board.scene().held?.item
  expect board.scene().folder_preview is none
  expect all_tiles(board) == all_tiles(canceled).filter(tile => tile.item != held)
}

fn all_tiles(board: Board) -> List<Tile> {
  scene = board.scene()
  scene.tiles + scene.dock + (scene.open_folder?.tiles else [])
}
