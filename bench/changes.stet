// Times long changes on full pages, beside the cost of making a new board.
import springboard { Arrangement, Board, Grid, Item, Layout, Point, Slot }

const page_grid = Grid { columns: 5, rows: 5, slot_width: 100, slot_height: 100 }
const layout = Layout { page: page_grid, folder: page_grid }
const first_slot = Slot { area: :page(0), index: 0 }

fn main() {
  for count in [10_000, 100_000, 1_000_000] {
    Console.print("{count.with_commas()} icons, of which each long list is half")
    icons = List.filled_by(count, index => "stickers/{index}.png")
    (first_half, second_half) = (icons[..count / 2], icons[count / 2..])
    whole = paged(icons)
    var board = Board(layout, paged(first_half))
    timed("a new board", () => { _ = Board(layout, whole) })
    timed("adding where there's room", () => board.add(second_half))
    timed("removing", () => board.remove(first_half))

    _ = board.grab(Point(50, 50), 0s)
    board.move_to(Point(350, 50), 10ms)
    timed("adding at the first slot, during a drag", () => board.add(first_half, :slot(first_slot)))
    timed("adding one, during a drag", () => board.add(["eraser"], :slot(first_slot)))
    timed("removing, during a drag", () => board.remove(first_half))
    if not board.is_dragging() { panic("the drag should have gone on") }
  }
}

fn paged(icons: [Text]) -> Arrangement {
  Arrangement { pages: icons.chunks(25).map(page => page.map(icon => Item.icon(icon))) }
}

fn timed<E>(name: Str, work: fn() fails E) fails E {
  began = Clock.monotonic()
  work()
  Console.print("  {name}: {(Clock.monotonic() - began).micros().with_commas()} µs")
}
