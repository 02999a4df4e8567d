// Rearranges icons across fixed-size pages, folders and a dock.
//
// Make a Board from a layout and an arrangement, and pass it the pointer's events. It reads no
// clock, so each event has a time, counted from any start that you like.

pub module

import ./core/arrangement as arrangements
import ./core/changes { Change }
import ./core/drag as drags { Drag }
import ./core/gesture
import ./core/layout as layouts
import ./core/moves { is_grouping }
import ./core/order { keeps_the_rest }
import ./core/scene as scenes
import ./core/view { View }

// The Board itself, and the claims that cover all of its calls.
part core/board

// What is arranged.
pub type Icon = arrangements.Icon
pub type Folder = arrangements.Folder
pub type Item = arrangements.Item
pub type Arrangement = arrangements.Arrangement
pub type ArrangementError = arrangements.ArrangementError
pub type Capacity = arrangements.Capacity
pub type Area = arrangements.Area
pub type Slot = arrangements.Slot
pub type Place = arrangements.Place

// Where added icons go, and why a change was refused.
pub type Destination = changes.Destination
pub type ChangeError = changes.ChangeError

// Where it goes on the screen, and how a drag feels.
pub type Point = layouts.Point
pub type Rect = layouts.Rect
pub type Grid = layouts.Grid
pub type Layout = layouts.Layout
pub type Timing = gesture.Timing

// The ranges of their fields.
pub type Delay = gesture.Delay
pub type Percent = layouts.Percent
pub type Extent = layouts.Extent
pub type LineCount = layouts.LineCount
pub type Coordinate = layouts.Coordinate

// What a board returns.
pub type Scene = scenes.Scene
pub type Tile = scenes.Tile
pub type Held = scenes.Held
pub type OpenFolder = scenes.OpenFolder
pub type FolderPreview = scenes.FolderPreview
pub type Drop = drags.Drop
pub type Outcome = drags.Outcome

// Starts on the first page. An arrangement with no pages gets an empty one.
pub fn Board.new(layout: Layout, take arrangement: Arrangement, timing: Timing = Timing {}) -> Board
    fails ArrangementError {
  spec given = old arrangement

  claim never panics
  claim succeeds == (given.fits(layout.capacity()) and every icon: Icon { given.copies(icon) <= 1 })
  claim if succeeds {
    result.layout == layout and result.timing == timing and result.arrangement.dock == given.dock
  }

  claim if succeeds {
    result.arrangement.pages == if given.pages.is_empty() { [[]] } else { given.pages }
  }

  claim if succeeds { result.before_drop is none }

  arrangements.check(arrangement, layout.capacity())
  if arrangement.pages.is_empty() { arrangement.pages.push([]) }
  Board { layout, timing, arrangement }
}

pub fn Board.is_dragging(self) -> Bool {
  claim never panics

  @drag is not none
}

// The number of the page that's showing, from 0.
pub fn Board.page(self) -> Size {
  claim never panics

  @drag?.view.page else @view.page
}

// Shows a page, as after a swipe, and closes any folder. Returns false during a drag, or if there's
// no such page.
pub fn Board.show_page(edit self, page: Int) -> Bool {
  claim never panics

  if @is_dragging() or not (0 <= page < @arrangement.pages.size) { return false }
  @view = View { page }
  true
}

// The place of the item under a point, as for a tap. It ignores any drag in progress.
pub fn Board.place_at(self, point: Point) -> Place? {
  claim never panics

  @view.place_at(@arrangement, @layout, point)
}

// Opens a folder, and shows its page, so that its icons can be dragged. Returns false during a
// drag, or if the slot holds no folder.
pub fn Board.open_folder(edit self, slot: Slot) -> Bool {
  claim never panics

  if @is_dragging() or @arrangement.get(slot) is not some(:folder(_)) { return false }
  if slot.area is :page(number) { @view.page = number }
  @view.open_folder = slot
  true
}

// Returns false during a drag, or if no folder is open.
pub fn Board.close_folder(edit self) -> Bool {
  claim never panics

  not @is_dragging() and @view.open_folder.take() is not none
}

// Picks up the item under the point. Returns false if there's none, or if one is already held.
pub fn Board.grab(edit self, point: Point, time: Duration) -> Bool {
  claim never panics
  claim result == (not (old self).is_dragging() and (old self).place_at(point) is not none)
  claim if result { @drag?.draft.origin == (old self).place_at(point) }
  claim if result {
    @drag?.gesture.zone is some(:outside) and @drag?.gesture.now == time
  }

  claim if result {
    @drag?.gesture.grabbed_at == point and @drag?.gesture.has_set_off == false
  }

  if @is_dragging() { return false }
  @drag = drags.begin(@arrangement, @view, @layout, @timing, point, time)
  @is_dragging()
}

// Moves the held item, if there is one.
pub fn Board.move_to(edit self, point: Point, time: Duration) {
  claim never panics
  claim if old @drag is some(before) {
    @drag is some(drag) and drag.gesture.has_followed(before.gesture, point, time)
  }

  if edit @drag is some(drag) { drag.move_to(point, time) }
}

// Lets time pass. Call it on each frame of a drag, since a pointer that's pausing sends no events.
pub fn Board.tick(edit self, time: Duration) {
  claim never panics
  claim if old @drag is some(before) {
    @drag is some(drag)
      and drag.gesture.has_followed(before.gesture, before.gesture.trail.point, time)
  }

  if edit @drag is some(drag) { drag.wait_until(time) }
}

// Lets go of the held item at a point. Returns none if nothing is held.
pub fn Board.drop(edit self, point: Point, time: Duration) -> Drop? {
  claim never panics
  claim (result is not none) == (old self).is_dragging()
  claim @arrangement == if result is some(dropped) { dropped.arrangement } else { old @arrangement }

  // The held item is at the drop's place, and every other icon keeps its order and its folder.
  claim if old @drag is some(before) and result is some(dropped) {
    @arrangement.item_at(dropped.place) == before.draft.held
      and keeps_the_rest(@arrangement, old @arrangement, before.draft.held)
  }

  // An item that has returned is where it was picked up, and nothing has changed.
  claim if old @drag is some(before) and result is some(dropped) and dropped.outcome is :returned {
    dropped.place == before.draft.origin and @arrangement == old @arrangement
  }

  // If the pointer never went beyond a tremor, the item returns, and the same page and folder show.
  claim if old @drag is some(before)
      and not before.gesture.has_set_off
      and not before.gesture.is_far_from_grab(point, @layout.edge_width) {
    result?.outcome is some(:returned) and @view == before.view
  }

  // An undo goes back to before this drop, unless nothing was held or the item has returned.
  claim if result is some(dropped) and dropped.outcome is not :returned {
    @before_drop == Snapshot {
      arrangement: old @arrangement,
      view: old @view,
      new_folder: if dropped.outcome is :made_folder { dropped.place.slot } else { none },
    }
  } else {
    @before_drop == old @before_drop
  }

  // Without a pause over a center, nothing is grouped.
  claim if old @drag is some(before)
      and not before.gesture.has_paused_by(time, @timing.group_delay) {
    @arrangement.groups_nothing_new(old @arrangement)
      and result?.outcome is some(:returned | :inserted)
  }

  // An icon only enters a folder after a pause, and then it's with the item that was paused over.
  claim if old @drag is some(before) and result is some(dropped) {
    if dropped.outcome is :made_folder | :joined_folder {
      before.gesture.has_paused_by(time, @timing.group_delay)
        and before.gesture.zone is :center(slot)
        and layouts.is_in_center_spec(@layout, slot, point)
        and before.centered_item() is some(target)
        and dropped.has_grouped(target, before.draft.held)
    } else {
      not is_grouping(before.draft.origin, dropped.place)
    }
  }

  // A loose icon that's dropped where it paused is always grouped, if there's room.
  claim if old @drag is some(before)
      and before.gesture.has_paused_by(time, @timing.group_delay)
      and point == before.gesture.trail.point
      and before.draft.origin.in_folder is none
      and before.centered_item() is some(target)
      and before.draft.held is :icon(_)
      and target.icons().size < @layout.capacity().folder {
    result?.outcome is some(:made_folder | :joined_folder)
  }

  var drag = try @drag.take()
  drag.move_to(point, time)

  // The pointer is still in the center. This step and the next keep the proof quick.
  prove if drag.gesture.zone is :center(slot) { layouts.is_in_center_spec(@layout, slot, point) }

  // What was paused over is still there, unless it offered no folder.
  prove if old @drag is some(before) and drag.gesture.paused_center() is some(slot) {
    drag.centered_item() == before.centered_item()
      or (before.draft.offer_at(slot) is none and drag.centered_item() is none)
  }

  dropped = drag.finish()
  previous = replace(edit @arrangement, dropped.arrangement)
  if dropped.outcome is not :returned {
    new_folder: Slot? = if dropped.outcome is :made_folder { dropped.place.slot } else { none }
    @before_drop = Snapshot { arrangement: previous, view: @view, new_folder }
  }

  @view = drag.view
  dropped
}

// Ends any drag, and puts everything back as it was before the grab, apart from any changes since.
pub fn Board.cancel(edit self) {
  claim never panics
  claim not @is_dragging()

  @drag = none
}

// Whether `undo` would work now.
pub fn Board.can_undo(self) -> Bool {
  claim never panics

  not @is_dragging() and @before_drop is not none
}

// Takes back the last drop that didn't return its item, as if that drag had been canceled. Returns
// false during a drag, or if there's no such drop, or if an undo or a change has altered the
// arrangement since. Naming the folder that the drop made doesn't count, and the name goes with it.
pub fn Board.undo(edit self) -> Bool {
  spec before = old self

  claim never panics
  claim result == before.can_undo()
  claim if not before.is_dragging() and before.before_drop is some(snapshot) {
    result
      and @arrangement == snapshot.arrangement
      and @view == snapshot.view
      and @before_drop is none
  } else {
    not result and identical(self, before)
  }

  if @is_dragging() { return false }
  snapshot = @before_drop.take() else return false
  @arrangement = snapshot.arrangement
  @view = snapshot.view
  true
}

// Adds icons, in order. This and the next two are the changes. Each is saved at once, or else fails
// and alters nothing. A drag goes on, unless all that it holds is removed.
pub fn Board.add(edit self, icons: [Icon], to: Destination = :first_room) fails ChangeError {
  spec before = old self

  claim never panics
  claim succeeds
    == (changes.has_room(before.arrangement, icons.size, to, @layout.capacity())
      and every icon: Icon { before.arrangement.copies(icon) + icons.count_of(icon) <= 1 })
  claim if fails { identical(self, before) }
  claim if succeeds {
    every icon: Icon {
      @arrangement.copies(icon) == before.arrangement.copies(icon) + icons.count_of(icon)
    }
  }

  claim if succeeds {
    @has_taken(changes.added(before.arrangement, icons, to, before.layout.capacity()), before)
  }

  change = changes.added(@arrangement, icons, to, @layout.capacity())
  take_in(change, edit @arrangement, edit @view, edit @drag, edit @before_drop)
}

// Removes icons, wherever they are.
pub fn Board.remove(edit self, icons: [Icon]) fails ChangeError {
  spec before = old self

  claim never panics
  claim succeeds == every icon: Icon { icons.count_of(icon) <= before.arrangement.copies(icon) }
  claim if fails { identical(self, before) }
  claim if succeeds {
    every icon: Icon {
      @arrangement.copies(icon) == before.arrangement.copies(icon) - icons.count_of(icon)
    }
  }

  claim if succeeds {
    @has_taken(changes.removed(before.arrangement, icons), before)
  }

  change = changes.removed(@arrangement, icons)
  take_in(change, edit @arrangement, edit @view, edit @drag, edit @before_drop)
}

// Renames the folder that a slot holds.
pub fn Board.rename(edit self, slot: Slot, name: Str) fails ChangeError {
  spec before = old self

  claim never panics
  claim succeeds == (before.arrangement.get(slot) is some(:folder(_)))
  claim if fails { identical(self, before) }
  claim if succeeds {
    @has_taken(changes.renamed(before.arrangement, slot, name), before)
  }

  claim if @arrangement == before.arrangement or before.before_drop?.new_folder == slot {
    @before_drop == before.before_drop
  } else {
    @before_drop is none
  }

  change = changes.renamed(@arrangement, slot, name)
  take_in(change, edit @arrangement, edit @view, edit @drag, edit @before_drop)
}

// The arrangement, and the view that a cancel goes back to, owe nothing to any drag.
spec fn Board.has_taken(self, change: Change, before: Board) -> Bool {
  @arrangement == change.after and @view == before.view.after(change, before.arrangement)
}

// Saves a change. It takes the Board's fields singly, since a function that's given a whole Board
// has to keep its claims for any Change, and only the caller knows that this one suits its board.
fn take_in(
  take change: Change,
  edit arrangement: Arrangement,
  edit view: View,
  edit drag: Drag?,
  edit before_drop: Snapshot?,
) {
  if before_drop is some(snapshot) and not snapshot.outlasts(change, arrangement) {
    before_drop = none
  }

  view = view.after(change, arrangement)
  if drag is some(before) { drag = drags.carried_on(before, change) }
  arrangement = change.after
}

// An undo would take a change back too, and so could lose an icon or bring back a removed one.
// That does no harm if the change only names the drop's new folder, or alters nothing.
fn Snapshot.outlasts(self, change: Change, before: Arrangement) -> Bool {
  (change.renamed is some(slot) and @new_folder == slot) or change.after == before
}

// Everything that's on the screen now.
pub fn Board.scene(self) -> Scene {
  claim never panics

  match @drag {
    some(drag) => scenes.during(drag)
    none => scenes.at_rest(@arrangement, @view, @layout)
  }
}

// The tiles of any page as it looks now, for sliding it into view. They're placed as if it were
// showing, and a page past the end has none.
pub fn Board.page_tiles(self, page: Size) -> List<Tile> {
  claim never panics

  match @drag {
    some(drag) => scenes.tiles(drag.draft.shown, :page(page), drag.view, @layout, drag.draft.gap)
    none => scenes.tiles(@arrangement, :page(page), @view, @layout, none)
  }
}
