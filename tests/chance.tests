// Random boards, timings, movements and changes, which lean toward where a rule changes.
import random { Rng }
import springboard {
  Area, Arrangement, Board, Folder, Grid, Item, Layout, Point, Scene, Slot, Timing,
}
import ./model { all_icons, all_items, icons_in, items_in, place_of }
import ./model_changes { Request }
import ./model_pointer { area_rects, middle, rects }

// A crowded board, on any layout unless one is given.
pub fn any_board(edit rng: Rng, timing: Timing = Timing {}, layout: Layout? = none) -> Board {
  chosen = layout else any_layout(edit rng)
  Board(chosen, crowded(edit rng, chosen), timing)
}

// The dock is missing, beside the page, over it or below it. A folder opens anywhere near the page.
fn any_layout(edit rng: Rng) -> Layout {
  page = any_grid(edit rng, Point(rng.between(-300, 300), rng.between(-300, 300)), 4, 3)
  dock: Grid? = match rng.below(6) {
    0 => none
    1 => any_grid(edit rng, Point(page.left + page.columns * page.slot_width, page.top), 1, 3)
    2 => any_grid(edit rng, Point(page.left + 30, page.top + 30), 2, 1)
    else => any_grid(edit rng, Point(page.left - 9, page.top + page.rows * page.slot_height), 3, 1)
  }

  corner = Point(page.left + rng.between(-60, 60), page.top + rng.between(-60, 60))
  Layout {
    page,
    dock,
    folder: any_grid(edit rng, corner, 3, 3),
    edge_width: rng.below(40),
    center_percent: min(rng.between(1, 110), 100),
  }
}

fn any_grid(edit rng: Rng, corner: Point, most_columns: Int, most_rows: Int) -> Grid {
  Grid {
    left: corner.x,
    top: corner.y,
    columns: rng.between(1, most_columns),
    rows: rng.between(1, most_rows),
    slot_width: rng.between(20, 120),
    slot_height: rng.between(20, 120),
  }
}

pub fn any_timing(edit rng: Rng) -> Timing {
  Timing {
    pause_speed: rng.below(150),
    group_delay: rng.between(1, 800) * 1ms,
    push_delay: rng.between(1, 800) * 1ms,
    turn_delay: rng.between(1, 800) * 1ms,
  }
}

// About half of the pages are full.
fn crowded(edit rng: Rng, layout: Layout) -> Arrangement {
  (page_size, folder_size) = (rects(layout.page).size, rects(layout.folder).size)
  var pages = List<List<Item>>()
  for page in 0..=rng.below(4) {
    count = min(rng.below(2 * page_size), page_size)
    pages.push(items(edit rng, "page {page}", count, folder_size))
  }

  dock_size = rng.below(area_rects(layout, :dock).size + 1)
  Arrangement { pages, dock: items(edit rng, "dock", dock_size, folder_size) }
}

fn items(edit rng: Rng, prefix: Str, count: Int, folder_size: Int) -> List<Item> {
  List.filled_by(count, index => {
    name = "{prefix}.{index}"
    if folder_size < 2 or rng.chance(0.6) { return Item.icon(name) }
    icons = List.filled_by(rng.between(2, folder_size), inner => "{name}.{inner}")
    Item.folder(Folder { name, icons })
  })
}

// A point in or around any slot of the page, the dock or an open folder.
pub fn somewhere(edit rng: Rng, layout: Layout) -> Point {
  slots = rects(layout.page) + area_rects(layout, :dock) + rects(layout.folder)
  rect = slots[rng.below(slots.size)]
  (center, page) = (middle(rect), layout.page)
  match rng.below(10) {
    0 => Point(page.left + layout.edge_width - rng.below(2), center.y)
    1 => Point(
      page.left + page.columns * page.slot_width - layout.edge_width - rng.below(2),
      center.y,
    )
    2..=5 => center
    6 | 7 => Point(
      center.x + to_a_boundary(edit rng, rect.width, layout.center_percent),
      center.y + to_a_boundary(edit rng, rect.height, layout.center_percent),
    )
    else => Point(
      center.x + rng.between(-rect.width, rect.width),
      center.y + rng.between(-rect.height, rect.height),
    )
  }
}

// Usually a point on something that can be picked up.
pub fn to_grab(edit rng: Rng, scene: Scene, layout: Layout) -> Point {
  tiles = scene.open_folder?.tiles else (scene.tiles + scene.dock)
  if tiles.is_empty() or rng.chance(0.2) { return somewhere(edit rng, layout) }
  rect = tiles[rng.below(tiles.size)].rect
  Point(rect.left + rng.below(rect.width), rect.top + rng.below(rect.height))
}

// From the middle of a slot to just either side of its center's boundary, or of its own.
fn to_a_boundary(edit rng: Rng, extent: Int, center_percent: Int) -> Int {
  percent = if rng.chance(0.7) { center_percent } else { 100 }
  (extent * percent / 200 + rng.below(2)) * rng.between(-1, 1)
}

// The pointer rests, trembles at around the pause speed, or jumps.
pub fn next_point(edit rng: Rng, from: Point, layout: Layout, timing: Timing) -> Point {
  reach = timing.pause_speed / 10 + 1
  match rng.below(3) {
    0 => from
    1 => Point(from.x + rng.between(-reach, reach), from.y + rng.between(-reach, reach) / 2)
    else => somewhere(edit rng, layout)
  }
}

// A point that's no more than half the edge width away.
pub fn trembled(edit rng: Rng, from: Point, layout: Layout) -> Point {
  reach = layout.edge_width / 2
  loop {
    point = Point(from.x + rng.between(-reach, reach), from.y + rng.between(-reach, reach))
    if is_within_a_tremor(point, from, layout) { return point }
  }
}

pub fn is_within_a_tremor(point: Point, from: Point, layout: Layout) -> Bool {
  4 * ((point.x - from.x).pow(2) + (point.y - from.y).pow(2)) <= layout.edge_width.pow(2)
}

// The time until the next event. Some of these just reach a delay or the 100 ms over which speed is
// measured, and some just miss it. A few events are simultaneous, or out of order.
pub fn next_delay(edit rng: Rng, timing: Timing) -> Duration {
  delays = [timing.group_delay, timing.push_delay, timing.turn_delay, 100ms]
  match rng.below(10) {
    0 => rng.below(2) * -30ms
    1..=3 => rng.between(1, 40) * 1ms
    4 | 5 => delays[rng.below(delays.size)] - rng.below(2) * 1us
    else => rng.between(1, 900) * 1ms
  }
}

// A change, which is often to what's on the screen, and sometimes has to be refused.
pub fn any_request(edit rng: Rng, start: Arrangement, scene: Scene) -> Request {
  area: Area = match rng.below(4) {
    0 => :dock
    1 => :page(rng.below(start.pages.size + 1))
    else => :page(scene.page)
  }

  items = items_in(start, area)
  slot = Slot { area, index: rng.below(items.size + 2) }
  folders = all_items(start).filter(item => item is :folder(_))
  var folder = slot
  if rng.chance(0.8) and rng.choice(folders) is some(item) { folder = place_of(start, item).slot }
  if rng.chance(0.5) and scene.open_folder is some(open) { folder = open.slot }

  var fresh =
    List.filled_by(rng.below(if rng.chance(0.2) { 20 } else { 3 }), _ => any_name(edit rng))
  if rng.chance(0.05) { fresh += some_of(edit rng, all_icons(start) + fresh, 0.1) }
  match rng.below(12) {
    0 => :add(fresh, :first_room)
    1..=3 => :add(fresh, :slot(slot))
    4 => :add(fresh, :folder(folder))
    5 => :rename(folder, if rng.chance(0.3) { "" } else { any_name(edit rng) })
    6 => :remove(items.flat_map(item => icons_in(item)))
    7 => :remove(some_of(edit rng, items.flat_map(item => icons_in(item)), 0.3))
    8 => :remove(some_of(edit rng, all_icons(start), if rng.chance(0.2) { 0.95 } else { 0.1 }))
    9 => :remove(some_of(edit rng, all_icons(start) + fresh, 0.2))
    else => {
      var near = scene.open_folder?.tiles.map(tile => tile.item) else List<Item>()
      if scene.held is some(held) and (near.is_empty() or rng.chance(0.2)) { near.push(held.item) }
      :remove(some_of(edit rng, near.flat_map(item => icons_in(item)), 0.5))
    }
  }
}

fn any_name(edit rng: Rng) -> Text { "new {rng.below(1_000_000)}" }

fn some_of(edit rng: Rng, icons: [Text], share: F64) -> List<Text> {
  var chosen = icons.filter(_ => rng.chance(share))
  rng.shuffle(edit chosen)
  chosen
}
