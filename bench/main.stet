// Times the worst case: every page is full, so each move of the gap spills through all of them.
import springboard { Arrangement, Board, Grid, Item, Layout, Point }

const page_grid = Grid { columns: 5, rows: 5, slot_width: 100, slot_height: 100 }
const dock_grid = Grid { top: 600, columns: 1, slot_width: 100, slot_height: 100 }
const layout = Layout { page: page_grid, dock: dock_grid, folder: page_grid }
const rounds = 200

fn main() {
  for page_count in [10, 400, 4000] {
    Console.print("{(page_count * 25).with_commas()} icons")
    pages = List.filled_by(
      page_count,
      page => List.filled_by(25, index => Item.icon("stickers/{page}/{index}.png")),
    )
    var board = Board(layout, Arrangement { pages, dock: [:icon("eraser")] })
    _ = board.show_page(page_count - 1)
    _ = board.grab(Point(50, 50), 0s)
    board.move_to(Point(-10, 50), 0s)

    time_events("moving the gap", edit board, 1h, round => Point(150 + round % 2 * 200, 5))
    time_events("within a slot", edit board, 2h, round => Point(150 + round % 2, 150))
    time_events("over a full dock", edit board, 3h, round => Point(5 + round % 2 * 90, 650))
  }
}

fn time_events(name: Str, edit board: Board, start: Duration, point_at: fn(Int) -> Point) {
  began = Clock.monotonic()
  for round in 0..rounds {
    board.move_to(point_at(round), start + 1s * round)
    if board.scene().page != 0 { panic("the drag should have reached the first page") }
  }

  Console.print(
    "  {name}: {((Clock.monotonic() - began) / rounds).micros()} µs for an event and its scene"
  )
}
