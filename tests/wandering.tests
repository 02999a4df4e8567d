// Random drags over crowded boards of any shape, which are compared with the model after every
// event.
import random { Rng }
import springboard { Area, Arrangement, Board, Item, Layout, Outcome, Place, Point, Rect, Timing }
import ../core/notation { in_dock, on_page, phone }
import ./chance { any_layout, any_timing, crowded, next_delay, next_point, to_grab }
import ./finger { drawn }
import ./model { all_icons, all_items, icons_in, marked, marker, replaced, without }
import ./model_pointer { Sample, area_rects, paused_over, rects, spot_at }

test "random drags keep every rule" (seed: u32) { _ = play(seed) }

test "the random drags reach every outcome often" {
  var outcomes = List<Outcome>()
  for seed in 0..300 { outcomes += play(seed) }
  for outcome in Outcome.all { expect outcomes.count(seen => seen == outcome) >= 10 }
}

fn play(seed: Int) -> List<Outcome> {
  var rng = random.new(seed), outcomes = List<Outcome>()
  layout = if rng.chance(0.2) { phone } else { any_layout(edit rng) }
  timing = if rng.chance(0.2) { Timing {} } else { any_timing(edit rng) }
  var board = Board(layout, crowded(edit rng, layout), timing)
  for _ in 0..12 {
    _ = board.show_page(rng.below(4))
    tapped = if rng.chance(0.7) { on_page(board.page(), rng.below(6)) } else { in_dock(0) }
    _ = board.open_folder(tapped.slot)
    point = to_grab(edit rng, board.scene(), layout)
    if not board.grab(point, 0s) { continue }
    if wander(edit board, timing, point, edit rng) is some(outcome) { outcomes.push(outcome) }
  }

  outcomes
}

// Finishes a drag. Its twin gets the same events with extra ticks, which must make no difference.
fn wander(edit board: Board, timing: Timing, from: Point, edit rng: Rng) -> Outcome? {
  start = board.arrangement
  var twin = copy board, point = from, now = 0s
  var path: List<Sample> = [Sample { point, time: now, spot: :nothing }]
  for _ in 0..rng.below(25) {
    delay = next_delay(edit rng, timing)
    for part in 1..4 { twin.tick(now + delay * part / 4) }
    now += delay
    next = next_point(edit rng, point, board.layout, timing)
    board.move_to(next, now)
    twin.move_to(next, now)
    if next != point {
      spot = spot_at(board.layout, board.page(), board.scene().open_folder is not none, next)
      path.push(Sample { point: next, time: now, spot })
    }

    point = next

    expect twin.scene() == board.scene() and board.arrangement == start
    check_drawing(board)
    check_pause(board, timing, path, now)
  }

  if rng.chance(0.9) { return check_drop(edit board, point, now) }
  board.cancel()
  expect drawn(board) == start
  none
}

fn check_capacities(arrangement: Arrangement, layout: Layout) {
  expect arrangement.pages.all(page => page.size <= rects(layout.page).size)
  expect arrangement.dock.size <= area_rects(layout, :dock).size
  expect all_items(arrangement)
    .all(item => item is :icon(_) or 2 <= icons_in(item).size <= rects(layout.folder).size)
}

// What's drawn depends only on where the gap is now, and not on where it has been.
fn check_drawing(board: Board) {
  (scene, shown, start) = (board.scene(), drawn(board), board.arrangement)
  held = scene.held else panic("nothing is held")
  check_capacities(shown, board.layout)
  if scene.open_folder is not none {
    expect all_icons(shown) == all_icons(start)
    expect without(shown, held.item) == without(start, held.item)
    return
  }

  expect (all_icons(shown) + icons_in(held.item)).sorted() == all_icons(start)
  page_size = rects(board.layout.page).size
  var expected = match held.gap {
    some(gap) => replaced(
      marked(start, held.item, place_of(board.layout, gap, scene.page), page_size),
      marker,
      [],
    )
    none => without(start, held.item)
  }

  if scene.page == expected.pages.size { expected.pages.push([]) }
  expect shown == expected
  expect (scene.tiles + scene.dock).all(tile => tile.rect != held.gap)
}

fn place_of(layout: Layout, rect: Rect, page: Size) -> Place {
  if area_rects(layout, :dock).find(rect) is some(index) { return in_dock(index) }
  on_page(page, rects(layout.page).find(rect) else panic("no slot is there"))
}

// There's a folder preview exactly when an icon has paused over something with room for it.
fn check_pause(board: Board, timing: Timing, path: [Sample], now: Duration) {
  scene = board.scene()
  can_group = scene.open_folder is none and scene.held?.item is some(:icon(_))
  tiles = scene.tiles + scene.dock
  target = tiles.first_where(
    tile => can_group
      and icons_in(tile.item).size < rects(board.layout.folder).size
      and paused_over(path, now, timing) == tile.place.slot
  )
  expect scene.folder_preview?.rect == target?.rect
}

fn check_drop(edit board: Board, point: Point, now: Duration) -> Outcome {
  (scene, start) = (board.scene(), board.arrangement)
  held = scene.held?.item else panic("nothing is held")
  dropped = board.drop(point, now) else panic("nothing was dropped")
  after = dropped.arrangement
  check_capacities(after, board.layout)
  expect all_icons(after) == all_icons(start) and after.item_at(dropped.place) == held
  expect board.arrangement == after and drawn(board) == after
  if dropped.outcome is :returned { expect after == start }

  if scene.folder_preview is some(preview) {
    tiles = scene.tiles + scene.dock
    target =
      tiles.first_where(tile => tile.rect == preview.rect) else panic("a preview over nothing")
    grouped = replaced(without(start, held), target.item, [:folder(preview.folder)])
    expect after == tidied(grouped, start)
  } else if dropped.place.in_folder is none {
    expect after == tidied(
      replaced(
        marked(
          start,
          held,
          landing(scene.page, dropped.place, dropped.outcome),
          rects(board.layout.page).size,
        ),
        marker,
        [held],
      ),
      start,
    )
  } else {
    // Without a preview, an icon can only land in the folder that it was in.
    expect without(after, held) == without(start, held)
      and folder_sizes(after) == folder_sizes(start)
  }

  dropped.outcome
}

// An inserted item lands in the dock, or on the page that was showing.
fn landing(page: Size, place: Place, outcome: Outcome) -> Place {
  if outcome is :returned or place.slot.area is :dock {
    place
  } else {
    on_page(page, place.slot.index)
  }
}

fn folder_sizes(arrangement: Arrangement) -> List<Int> {
  all_items(arrangement).map(item => Int(icons_in(item).size))
}

// Leaves out a page that was emptied, unless it's the only one.
fn tidied(after: Arrangement, start: Arrangement) -> Arrangement {
  var pages = List<List<Item>>()
  for number, page in after.pages {
    if after.pages.size == 1 or not page.is_empty() or start.pages[number].is_empty() {
      pages.push(page)
    }
  }

  Arrangement { ..after, pages }
}
