// Movement only pushes an item that offers a folder from beyond its center.
import random
import springboard { Area, Board, Item, Layout, Point, Tile }
import ../core/notation { arranged, on_page }
import ../core/sample_layouts { launcher, strip }
import ./chance { any_board, any_request, any_timing, next_delay, next_point, to_grab }
import ./checks { check_change, has_gap_at }
import ./finger { Finger, holding }
import ./model { icons_in }
import ./model_pointer { middle, rects, slot_of, spot_at }

test "backing away from a preview returns the icon" {
  var board = holding(launcher, "a b c", Point(45, 50)).board
  board.move_to(Point(135, 50), 100ms)
  board.tick(700ms)
  board.move_to(Point(45, 50), 800ms)
  expect has_gap_at(board, 0)
  expect board.drop(Point(45, 50), 1300ms)?.outcome == :returned
  expect board.arrangement == arranged("a b c")
}

test "coming in from the side groups with the icon that was aimed for" {
  var board = holding(launcher, "a b c d | e", Point(315, 50)).board
  board.move_to(Point(355, 50), 100ms)
  board.tick(700ms)
  board.move_to(Point(5, 50), 800ms)
  board.tick(1400ms)
  var finger = Finger { board, point: Point(5, 50), now: 1400ms }
  board.move_to(Point(45, 50), 1500ms)
  board.move_to(Point(135, 50), 1600ms)
  expect has_gap_at(board, 3)
  expect board.drop(Point(135, 50), 2200ms)?.arrangement == arranged("a b+d c | e")

  // A smooth movement also crosses the rims on its way.
  finger.slide(Point(135, 50))
  finger.wait(500ms)
  expect finger.drop().arrangement == arranged("a b+d c | e")
}

test "a push takes a move that ends strictly beyond the center, on the side away from the gap" {
  (gap, last_inside, first_beyond) = each((0, 162, 163), (2, 108, 107))
  var board = holding(launcher, "a b c", launcher.page.slot_center(gap)).board
  board.move_to(Point(135, 50), 100ms)
  board.move_to(Point(last_inside, 95), 150ms)
  expect has_gap_at(board, gap)
  board.move_to(Point(first_beyond, 95), 160ms)
  expect has_gap_at(board, 1)
}

test "a center that fills its slot ends where the slot does" {
  (from, x, gap) = each((45, 179, 0), (45, 180, 1), (225, 90, 2), (225, 89, 1))
  var board = holding(Layout { ..launcher, center_percent: 100 }, "a b c", Point(from, 50)).board
  board.move_to(Point(135, 50), 100ms)
  board.move_to(Point(x, 150), 150ms)
  expect has_gap_at(board, gap)
}

test "a pause off center pushes from the gap's side too" {
  var board = holding(launcher, "a b c", Point(45, 50)).board
  board.move_to(Point(135, 50), 100ms)
  board.move_to(Point(100, 50), 150ms)
  board.tick(349ms)
  expect has_gap_at(board, 0)
  board.tick(350ms)
  expect has_gap_at(board, 1)
}

test "backing away from a folder that has just filled doesn't push the icon before it" {
  var board = holding(strip, "a b x+y", Point(45, 50)).board
  board.move_to(Point(225, 50), 100ms)
  board.add(["z"], :folder(on_page(0, 2).slot))
  board.move_to(Point(135, 50), 150ms)
  expect has_gap_at(board, 0)
  expect board.drop(Point(135, 50), 650ms)?.arrangement == arranged("b+a x+y+z")
}

test "any item that a move pushes offered no folder, or had its center passed" (seed: u32) {
  var rng = random.new(seed)
  timing = any_timing(edit rng)
  var board = any_board(edit rng, timing), point = Point(0, 0), now = 0s
  _ = board.open_folder(on_page(0, rng.below(6)).slot)
  for _ in 0..200 {
    if not board.is_dragging() {
      point = to_grab(edit rng, board.scene(), board.layout)
      if not board.grab(point, now) { continue }
    }

    // The tick does all that a pause would, so the rest is the move's doing.
    now += next_delay(edit rng, timing)
    board.tick(now)
    from = replace(edit point, next_point(edit rng, point, board.layout, timing))
    check_move(edit board, from, point, now)
    if rng.chance(0.2) {
      _ = check_change(edit board, any_request(edit rng, board.arrangement, board.scene()))
    }
  }
}

fn check_move(edit board: Board, from: Point, to: Point, now: Duration) {
  var before = copy board
  board.move_to(to, now)
  area = area_at(board, to) else return
  if before.scene().open_folder is not none { return }

  // It isn't a push when the gap goes back because the pointer has left its page or dock.
  if area_at(before, from) != area { before.move_to(Point(0, 9999), now) }
  held = before.scene().held else panic("nothing is held")
  for tile in tiles_in(before, area) {
    if tiles_in(board, area).has(tile) or not can_group(held.item, tile.item, board.layout) {
      continue
    }

    gap = held.gap else panic("an item was pushed toward no gap")
    for x in tile.rect.left..tile.rect.left + tile.rect.width {
      reach = tile.rect.width * board.layout.center_percent / 200
      if (x - middle(tile.rect).x).abs() <= reach {
        expect gap.left < x < to.x or to.x < x < gap.left
      }
    }
  }
}

fn area_at(board: Board, point: Point) -> Area? {
  spot = spot_at(board.layout, board.page(), false, point)
  if spot is :edge(_) { :page(board.page()) } else { slot_of(spot)?.area }
}

fn tiles_in(board: Board, area: Area) -> List<Tile> {
  if area is :page(number) { board.page_tiles(number) } else { board.scene().dock }
}

fn can_group(held: Item, target: Item, layout: Layout) -> Bool {
  held is :icon(_) and icons_in(target).size < rects(layout.folder).size
}
