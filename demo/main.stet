// Plays a few drags on a small home screen, and prints what a launcher would draw.
import springboard { Arrangement, Board, Folder, Grid, Item, Layout, Point, Scene, Tile }

const page_grid = Grid { left: 20, columns: 3, rows: 2, slot_width: 100, slot_height: 100 }
const dock_grid = Grid { left: 20, top: 220, columns: 3, slot_width: 100, slot_height: 100 }
const folder_grid = Grid { left: 50, top: 60, columns: 3, slot_width: 80, slot_height: 80 }
const frame = 20ms

fn main() {
  home = Arrangement {
    pages: [icons("Mail Maps Music Notes Photos Clock"), icons("Books")],
    dock: icons("Phone Camera"),
  }

  var board = Board(Layout { page: page_grid, dock: dock_grid, folder: folder_grid }, home)
  var hand = Hand {}
  show("A full page, with another after it.", board)

  hand.grab(edit board, dock_grid.slot_center(1))
  hand.slide(edit board, Point(170, 105))
  hand.pause(edit board, 200ms)
  show("Camera pauses off the center of Photos and pushes it aside, so Clock spills.", board)

  hand.slide(edit board, page_grid.slot_center(5))
  hand.pause(edit board, 600ms)
  show("It pauses over the center of Photos, and a folder is offered.", board)

  dropped = board.drop(hand.point, hand.now) else panic("Camera is held")
  show("The drop makes the folder, and Clock comes back.", board)

  _ = board.open_folder(dropped.place.slot)
  show("A tap opens the folder.", board)

  hand.grab(edit board, folder_grid.slot_center(1))
  hand.slide(edit board, Point(330, 100))
  hand.pause(edit board, 700ms)
  _ = board.drop(hand.point, hand.now)
  show("Camera is dragged out to the edge. The page turns, and the folder dissolves.", board)
}

fn icons(names: Str) -> List<Item> { names.words().map(name => Item.icon(name)) }

// Stands in for a platform's pointer events and frame clock.
data Hand { point: Point = Point(0, 0), now: Duration = 0s }

fn Hand.grab(edit self, edit board: Board, point: Point) {
  @point = point
  _ = board.grab(point, @now)
}

fn Hand.slide(edit self, edit board: Board, to: Point) {
  for frames_left in reverse 1..=10 {
    @point =
      Point(@point.x + (to.x - @point.x) / frames_left, @point.y + (to.y - @point.y) / frames_left)
    @now += frame
    board.move_to(@point, @now)
  }
}

fn Hand.pause(edit self, edit board: Board, duration: Duration) {
  for _ in 0..duration / frame {
    @now += frame
    board.tick(@now)
  }
}

fn show(caption: Str, board: Board) {
  scene = board.scene()
  Console.print(caption)
  print_grid("page {scene.page + 1}", page_grid, scene.tiles, scene)
  print_grid("dock", dock_grid, scene.dock, scene)
  if scene.open_folder is some(folder) { print_grid("folder", folder_grid, folder.tiles, scene) }
  for page in 0..scene.page_count {
    if page == scene.page { continue }
    labels = board.page_tiles(page).map(tile => label(tile.item))
    Console.print("  (page {page + 1} has {labels.join(", ")})")
  }

  Console.print("")
}

fn print_grid(title: Str, grid: Grid, tiles: [Tile], scene: Scene) {
  var cells: List<Text> = List.filled(grid.slot_count(), ".")
  for tile in tiles {
    cells[tile.place.in_folder else tile.place.slot.index] = label(tile.item)
  }

  for index, edit cell in cells {
    rect = grid.slot_rect(index)
    if scene.held?.gap == rect { cell = "____" }
    if scene.folder_preview is some(preview) and preview.rect == rect {
      cell = "{folder_label(preview.folder)}?"
    }
  }

  var heading = title
  for row in cells.chunks(grid.columns) {
    Console.print("  {heading.pad_end(9)}{row.map(cell => cell.pad_end(8)).join(" ").trim_end()}")
    heading = ""
  }
}

fn label(item: Item) -> Text {
  match item {
    :icon(icon) => icon
    :folder(folder) => folder_label(folder)
  }
}

fn folder_label(folder: Folder) -> Text { "[{folder.icons.join(" ")}]" }
