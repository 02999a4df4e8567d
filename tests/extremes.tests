// Calls in any order, with any times and points, on layouts that no phone would have.
import springboard { Board, Destination, Grid, Layout, Percent, Point, Slot, Timing }
import ../core/notation { arranged }
import ./checks { check_change }
import ./model { all_icons }

type Few = Int where 1 <= it <= 3
type Near = Int where -1 <= it <= 4
type Where = near(Near, Near) | far(Point)

type Call =
  | grab(Where)
  | move_to(Where)
  | drop(Where)
  | tap(Where)
  | tick
  | cancel
  | undo
  | show_page(Int)
  | open(Slot)
  | close
  | add(List<Near>, Destination)
  | remove(List<Near>)
  | rename(Slot, Text)

// The board starts with four of these six icons.
fn named(numbers: [Near]) -> List<Text> {
  numbers.map(number => "{["a", "b", "c", "d", "e", "f"][number + 1]}")
}

fn point_of(spot: Where) -> Point {
  match spot {
    :near(x, y) => Point(x, y)
    :far(point) => point
  }
}

test "no call panics or loses an icon" (
  columns: Few,
  size: Few,
  dock_top: Near?,
  edge_width: Size,
  center_percent: Percent,
  timing: Timing,
  calls: List<(Call, Duration)>,
) {
  page = Grid { columns, slot_width: size, slot_height: size }
  dock = dock_top.map(top => Grid { ..page, top })
  layout = Layout { page, dock, folder: Grid { ..page, rows: 2 }, edge_width, center_percent }
  var board = Board(layout, arranged("a+b | c | | d"), timing)
  _ = board.grab(Point(0, 0), 0s)
  var icons: List<Text> = ["a", "b", "c", "d"]
  for (call, time) in calls {
    match call {
      :grab(spot) => _ = board.grab(point_of(spot), time)
      :move_to(spot) => board.move_to(point_of(spot), time)
      :drop(spot) => _ = board.drop(point_of(spot), time)
      :tap(spot) => if board.place_at(point_of(spot)) is some(place) {
        _ = board.open_folder(place.slot)
      }
      :tick => board.tick(time)
      :cancel => board.cancel()
      :undo => _ = board.undo()
      :show_page(number) => _ = board.show_page(number)
      :open(slot) => _ = board.open_folder(slot)
      :close => _ = board.close_folder()
      :add(numbers, to) => if check_change(edit board, :add(named(numbers), to)) {
        icons += named(numbers)
      }
      :remove(numbers) => if check_change(edit board, :remove(named(numbers))) {
        icons.retain(icon => not named(numbers).has(icon))
      }
      :rename(slot, name) => _ = check_change(edit board, :rename(slot, name))
    }

    expect board.page() < board.scene().page_count
    expect all_icons(board.arrangement) == icons.sorted()
  }
}

test "the largest grids work from corner to corner" {
  far = 1_000_000_000
  (lines, size) = each((1 << 28, 7), (2, far))
  grid = Grid {
    left: -far,
    top: -far,
    columns: lines,
    rows: lines,
    slot_width: size,
    slot_height: size,
  }

  var board = Board(Layout { page: grid, folder: grid }, arranged("x a"))
  expect board.grab(Point(-far, -far), 0s)
  last = grid.slot_center(grid.slot_count() - 1)
  board.move_to(last, 1us)
  expect board.scene().held?.gap == grid.slot_rect(0)
  board.tick(1s)
  expect board.scene().held?.gap == grid.slot_rect(1)
  expect board.drop(last, 1h)?.arrangement == arranged("a x")
}
