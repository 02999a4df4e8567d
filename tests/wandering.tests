// Random drags over crowded boards, which are compared with the model after every event.
import random { Rng }
import springboard { Arrangement, Board, Folder, Item, Outcome, Place, Point, Rect }
import ../core/notation { in_dock, on_page, phone }
import ./finger { center, dock_center, drawn, left_edge, right_edge }
import ./model {
  Sample, all_icons, all_items, has_paused, icons_in, marked, marker, replaced, without,
}

test "random drags keep every rule" (seed: u32) { _ = play(seed) }

test "the random drags reach every outcome often" {
  var outcomes = List<Outcome>()
  for seed in 0..300 { outcomes += play(seed) }
  for outcome in Outcome.all { expect outcomes.count(seen => seen == outcome) >= 10 }
}

fn play(seed: Int) -> List<Outcome> {
  var rng = random.new(seed), outcomes = List<Outcome>()
  var board = Board(phone, crowded(edit rng))
  for _ in 0..12 {
    _ = board.show_page(rng.below(4))
    tapped = if rng.chance(0.7) { on_page(board.page(), rng.below(6)) } else { in_dock(0) }
    _ = board.open_folder(tapped.slot)
    point = somewhere(edit rng)
    if not board.grab(point, 0s) { continue }
    if wander(edit board, point, edit rng) is some(outcome) { outcomes.push(outcome) }
  }

  outcomes
}

fn crowded(edit rng: Rng) -> Arrangement {
  var pages = List<List<Item>>()
  for page in 0..=rng.below(4) {
    pages.push(items(edit rng, "page {page}", min(rng.below(12), 6)))
  }

  dock_size = rng.below(3)
  Arrangement { pages, dock: items(edit rng, "dock", dock_size) }
}

fn items(edit rng: Rng, prefix: Str, count: Int) -> List<Item> {
  List.filled_by(count, index => {
    name = "{prefix}.{index}"
    if rng.chance(0.6) { return Item.icon(name) }
    Item.folder(Folder { name, icons: List.filled_by(2 + rng.below(3), inner => "{name}.{inner}") })
  })
}

fn somewhere(edit rng: Rng) -> Point {
  match rng.below(10) {
    0 => left_edge
    1 => right_edge
    2 => dock_center(rng.below(2))
    3..=6 => center(rng.below(6))
    else => Point(rng.below(320) - 10, rng.below(420) - 10)
  }
}

// Finishes a drag. Its twin gets the same events with extra ticks, which must make no difference.
fn wander(edit board: Board, from: Point, edit rng: Rng) -> Outcome? {
  start = board.arrangement
  var twin = copy board, point = from, now = 0s
  var path: List<Sample> = [Sample { point, time: now }]
  for _ in 0..rng.below(25) {
    delay = (1 + rng.below(if rng.chance(0.5) { 40 } else { 900 })) * 1ms
    for part in 1..4 { twin.tick(now + delay * part / 4) }
    now += delay
    next = match rng.below(3) {
      0 => point
      1 => Point(point.x + rng.below(13) - 6, point.y + rng.below(7) - 3)
      else => somewhere(edit rng)
    }

    board.move_to(next, now)
    twin.move_to(next, now)
    is_over_open_folder = board.scene().open_folder is not none
    if next != point {
      path.push(Sample { point: next, time: now, is_over_open_folder })
    }

    point = next

    expect twin.scene() == board.scene() and board.arrangement == start
    check_drawing(board)
    check_pause(board, path, now)
  }

  if rng.chance(0.9) { return check_drop(edit board, point, now) }
  board.cancel()
  expect drawn(board) == start
  none
}

fn check_capacities(arrangement: Arrangement) {
  expect arrangement.pages.all(page => page.size <= 6) and arrangement.dock.size <= 2
  expect all_items(arrangement).all(item => item is :icon(_) or 2 <= icons_in(item).size <= 4)
}

// What's drawn depends only on where the gap is now, and not on where it has been.
fn check_drawing(board: Board) {
  (scene, shown, start) = (board.scene(), drawn(board), board.arrangement)
  held = scene.held else panic("nothing is held")
  check_capacities(shown)
  if scene.open_folder is not none {
    expect all_icons(shown) == all_icons(start)
    expect without(shown, held.item) == without(start, held.item)
    return
  }

  expect (all_icons(shown) + icons_in(held.item)).sorted() == all_icons(start)
  var expected = match held.gap {
    some(gap) => replaced(marked(start, held.item, place_of(gap, scene.page), 6), marker, [])
    none => without(start, held.item)
  }

  if scene.page == expected.pages.size { expected.pages.push([]) }
  expect shown == expected
  expect (scene.tiles + scene.dock).all(tile => tile.rect != held.gap)
}

fn place_of(rect: Rect, page: Size) -> Place {
  column = rect.left / 100
  if rect.top == 300 { in_dock(column) } else { on_page(page, rect.top / 100 * 3 + column) }
}

// There's a folder preview exactly when an icon has paused over something with room for it.
fn check_pause(board: Board, path: [Sample], now: Duration) {
  scene = board.scene()
  can_group = scene.open_folder is none and scene.held?.item is some(:icon(_))
  tiles = scene.tiles + scene.dock
  target = tiles.first_where(
    tile => can_group and icons_in(tile.item).size < 4 and has_paused(path, now, tile.rect)
  )
  expect scene.folder_preview?.rect == target?.rect
}

fn check_drop(edit board: Board, point: Point, now: Duration) -> Outcome {
  (scene, start) = (board.scene(), board.arrangement)
  held = scene.held?.item else panic("nothing is held")
  dropped = board.drop(point, now) else panic("nothing was dropped")
  after = dropped.arrangement
  check_capacities(after)
  expect all_icons(after) == all_icons(start) and after.item_at(dropped.place) == held
  expect board.arrangement == after and drawn(board) == after
  if dropped.outcome is :returned { expect after == start }

  if scene.folder_preview is some(preview) {
    tiles = scene.tiles + scene.dock
    target =
      tiles.first_where(tile => tile.rect == preview.rect) else panic("a preview over nothing")
    grouped = replaced(without(start, held), target.item, [:folder(preview.folder)])
    expect after == tidied(grouped, start)
  } else if dropped.place.in_folder is none {
    expect after == tidied(
      replaced(
        marked(start, held, landing(scene.page, dropped.place, dropped.outcome), 6),
        marker,
        [held],
      ),
      start,
    )
  } else {
    // Without a preview, an icon can only land in the folder that it was in.
    expect without(after, held) == without(start, held)
      and folder_sizes(after) == folder_sizes(start)
  }

  dropped.outcome
}

// An inserted item lands in the dock, or on the page that was showing.
fn landing(page: Size, place: Place, outcome: Outcome) -> Place {
  if outcome is :returned or place.slot.area is :dock {
    place
  } else {
    on_page(page, place.slot.index)
  }
}

fn folder_sizes(arrangement: Arrangement) -> List<Int> {
  all_items(arrangement).map(item => Int(icons_in(item).size))
}

// Leaves out a page that was emptied, unless it's the only one.
fn tidied(after: Arrangement, start: Arrangement) -> Arrangement {
  var pages = List<List<Item>>()
  for number, page in after.pages {
    if after.pages.size == 1 or not page.is_empty() or start.pages[number].is_empty() {
      pages.push(page)
    }
  }

  Arrangement { ..after, pages }
}
