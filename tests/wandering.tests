// Random drags over crowded boards of any shape, with and without changes and undos along the way,
// which are compared with the model after every event.
import random { Rng }
import springboard { Arrangement, Board, Drop, Item, Layout, Outcome, Point, Slot, Timing }
import ../core/notation { in_dock, on_page }
import ../core/sample_layouts { phone }
import ./chance { any_board, any_request, any_timing, next_delay, next_point, to_grab }
import ./checks { check_change, drawn, screen_of }
import ./model { all_icons, all_items, icons_in, items_in, without }
import ./model_changes { Request }
import ./model_drag { ModelDrag, Screen }
import ./model_pointer { area_rects, rects }

// The model's answer to what an undo would show, and the icons of any folder that the drop made.
data Undoable { screen: Screen, new_folder: List<Text>? }

test "random drags keep every rule" (seed: u32) { _ = play(seed) }

test "random drags keep every rule through changes" (seed: u32) {
  _ = play(seed, change_rate: each(0.1, 0.5))
}

test "random drags keep every rule through undos" (seed: u32) {
  _ = play(seed, change_rate: each(0.0, 0.05), undo_rate: 0.4)
}

test "the random drags reach every outcome often" {
  var outcomes = List<Outcome>()
  for seed in 0..300 { outcomes += play(seed) }
  for outcome in Outcome.all { expect outcomes.count(seen => seen == outcome) >= 10 }
}

fn play(seed: Int, change_rate: F64 = 0.0, undo_rate: F64 = 0.0) -> List<Outcome> {
  var rng = random.new(seed), outcomes = List<Outcome>()
  layout: Layout? = if rng.chance(0.2) { phone } else { none }
  timing = if rng.chance(0.2) { Timing {} } else { any_timing(edit rng) }
  var board = any_board(edit rng, timing, layout)
  var undoable: Undoable? = none
  for _ in 0..12 {
    _ = board.show_page(rng.below(4))
    tapped = if rng.chance(0.7) { on_page(board.page(), rng.below(6)) } else { in_dock(0) }
    _ = board.open_folder(tapped.slot)
    check_undo(board, undoable)
    if undo_rate > 0.0 and rng.chance(undo_rate) {
      expect board.undo() == (undoable.take() is not none)
    }

    if wander(edit board, edit undoable, timing, change_rate, edit rng) is some(outcome) {
      outcomes.push(outcome)
    }
  }

  outcomes
}

// Makes one drag. Its twin gets the same events with extra ticks, which must make no difference.
// The idle board gets only the changes, and is what a cancel has to leave.
fn wander(
  edit board: Board,
  edit undoable: Undoable?,
  timing: Timing,
  change_rate: F64,
  edit rng: Rng,
) -> Outcome? {
  layout = board.layout
  var before = screen_of(board), idle = copy board
  var point = to_grab(edit rng, before.scene(), layout), now = rng.between(-9, 9) * 1s
  grabbed = before.grab(timing, point, now)
  expect board.grab(point, now) == (grabbed is not none)
  var model = try grabbed, twin = copy board
  check_drawing(board, model)
  for _ in 0..rng.below(25) {
    delay = next_delay(edit rng, timing)
    for part in 1..4 { twin.tick(now + delay * part / 4) }
    now += delay
    point = next_point(edit rng, point, layout, timing)
    board.move_to(point, now)
    twin.move_to(point, now)
    model.move_to(point, now)
    expect twin.scene() == board.scene() and board.arrangement == before.shown
    expect not board.can_undo() and not board.undo()
    check_drawing(board, model)
    while change_rate > 0.0 and rng.chance(change_rate) {
      request = any_request(edit rng, board.arrangement, board.scene())
      if not check_change(edit board, request) { continue }
      expect check_change(edit twin, request) and check_change(edit idle, request)
      undoable = still_undoable(undoable, before, request)
      before = before.after(request)
      var canceled = copy board
      canceled.cancel()
      expect screen_of(canceled) == before and screen_of(idle) == before
      expect model.carry_on(request) == board.is_dragging()
      if not board.is_dragging() { return none }
      check_drawing(board, model)
    }
  }

  if rng.chance(0.1) {
    board.cancel()
    expect board.scene() == before.scene() and drawn(board) == before.shown
    return none
  }

  // The drop may be the first news of a wait, or of a move.
  if rng.chance(0.5) { now += next_delay(edit rng, timing) }
  if rng.chance(0.3) { point = next_point(edit rng, point, layout, timing) }
  Drop { outcome, place, arrangement } = check_drop(edit board, edit model, point, now)
  if outcome is not :returned {
    undoable = Undoable {
      screen: before,
      new_folder: if outcome is :made_folder { icons_at(arrangement, place.slot) } else { none },
    }
  }

  check_undo(board, undoable)

  // A random change seldom names the folder that the item is now in.
  var named = copy board
  naming = Request.rename(place.slot, "Play")
  if check_change(edit named, naming) {
    check_undo(named, still_undoable(undoable, screen_of(board), naming))
  }

  outcome
}

fn still_undoable(undoable: Undoable?, before: Screen, request: Request) -> Undoable? {
  is_naming = request is :rename(slot, _) and undoable?.new_folder == icons_at(before.shown, slot)
  if is_naming or before.after(request).shown == before.shown { undoable } else { none }
}

fn icons_at(arrangement: Arrangement, slot: Slot) -> List<Text> {
  icons_in(items_in(arrangement, slot.area)[slot.index])
}

// Tries two undos on a copy of the board.
fn check_undo(board: Board, undoable: Undoable?) {
  var undone = copy board
  expect board.can_undo() == (undoable is not none) and undone.undo() == board.can_undo()
  expected = undoable?.screen else screen_of(board)
  expect screen_of(undone) == expected and undone.scene() == expected.scene()
  expect all_icons(undone.arrangement) == all_icons(board.arrangement)
  expect not undone.can_undo() and not undone.undo() and screen_of(undone) == expected
}

// This and check_drop also test the spec's rules directly, in case the model shares a mistake.
fn check_drawing(board: Board, model: ModelDrag) {
  (scene, shown, start) = (board.scene(), drawn(board), board.arrangement)
  screen = model.screen()
  expect scene == model.scene() and board.page() == scene.page
  for page in 0..=scene.page_count { expect board.page_tiles(page) == screen.tiles(:page(page)) }

  held = scene.held?.item else panic("nothing is held")
  undrawn: List<Text> = if scene.open_folder is none { icons_in(held) } else { [] }
  expect (all_icons(shown) + undrawn).sorted() == all_icons(start)
  check_the_rest(shown, start, held, board.layout)
}

fn check_drop(edit board: Board, edit model: ModelDrag, point: Point, now: Duration) -> Drop {
  start = board.arrangement
  held = board.scene().held?.item else panic("nothing is held")
  (expected, screen) = model.drop(point, now)
  dropped = board.drop(point, now) else panic("nothing was dropped")
  expect dropped == expected and board.scene() == screen.scene()

  after = dropped.arrangement
  expect board.arrangement == after and drawn(board) == after
  expect all_icons(after) == all_icons(start) and after.item_at(dropped.place) == held
  expect (dropped.outcome is :returned) == (after == start)
  check_the_rest(after, start, held, board.layout)
  dropped
}

// Everything fits, and the items that aren't held keep their order and their folders.
fn check_the_rest(after: Arrangement, start: Arrangement, held: Item, layout: Layout) {
  expect after.pages.all(page => page.size <= rects(layout.page).size)
  expect after.dock.size <= area_rects(layout, :dock).size
  expect all_items(after)
    .all(item => item is :icon(_) or 2 <= icons_in(item).size <= rects(layout.folder).size)
  expect all_items(without(after, held)) == all_items(without(start, held))
}
