// One drag, from the grab to the drop. It applies what the gesture means to the draft.
import ./arrangement { Area, Arrangement, Icon, Item, Place, Slot }
import ./changes { Change }
import ./draft { Draft, Offer, lift }
import ./gesture { Gesture, Timing }
import ./layout {
  Coordinate, Layout, Point, Rect, is_in_center_spec, is_past_center, is_past_center_spec,
  nearest_index, rect_of, share_a_row, share_a_row_spec, slot_at, zone_at,
}
import ./moves { can_group, is_grouping, is_inside }
import ./order { keeps_the_rest }
import ./view { View }

part drag/landing, drag/pushing, drag/rebuilding

pub type Drag {
  pub readonly layout: Layout,
  pub readonly view: View,
  pub readonly gesture: Gesture,
  pub readonly draft: Draft,
  // Where the item was drawn when it was picked up. A change may since have moved its origin.
  grabbed_rect: Rect,
  // Whether the page that's showing has changed since the pointer entered the edge that it's at.
  has_turned: Bool = false,
}
  claim every method {
    @draft.start == old @draft.start and @draft.capacity == old @draft.capacity
  }

  claim every method {
    @draft.origin == old @draft.origin and @draft.held == old @draft.held
  }

  claim every method {
    @layout == old @layout and @gesture.timing == old @gesture.timing
  }

  claim @draft.capacity == @layout.capacity()
  claim Coordinate.of(@grabbed_rect.left) is not none
    and Coordinate.of(@grabbed_rect.top) is not none

  // A folder is only open while the held icon is one of its own.
  claim if @view.open_folder is some(slot) {
    @draft.origin.slot == slot and @draft.origin.in_folder is not none
  }

  // The private methods each do part of an event, so these only hold once it's over.
  claim every pub method except [finish] {
    if (old self).is_in_step() { @is_in_step() and @holds_still_since(old self) }
  }

  claim every pub method { @gesture.is_timed_from(old @gesture) }
  claim every pub method { @gesture.is_push_timed_from(old @gesture) }
  claim every pub method except [finish] {
    (old @gesture).may_push_by(@gesture.now) or @has_kept_its_row(old @draft.gap)
  }

  // The gap and the view only change once the pointer has set off, by going far from the grab.
  claim @gesture.has_set_off or @draft.gap == @draft.origin
  claim if @gesture.is_far_from_grab(@gesture.trail.point, @layout.edge_width) {
    @gesture.has_set_off
  }
  claim every method {
    @gesture.only_sets_off_far_away(old @gesture, @layout.edge_width)
  }
  claim every method except [finish] { @gesture.has_set_off or @view.page == old @view.page }
  claim every pub method except [finish] { @gesture.has_set_off or @view == old @view }

  // Only the drop can put the icon into a folder.
  claim every method except [finish, settle] {
    if @draft.is_grouping() { (old @draft).is_grouping() }
  }

// Returns none if there's no item under the point.
pub fn begin(
  arrangement: Arrangement,
  view: View,
  layout: Layout,
  timing: Timing,
  point: Point,
  time: Duration,
) -> Drag? {
  origin = try view.place_at(arrangement, layout, point)
  draft = try lift(arrangement, origin, layout.capacity())
  gesture = Gesture(point, time, timing)
  Drag { layout, view, gesture, draft, grabbed_rect: rect_of(layout, origin) }
}

pub fn Drag.wait_until(edit self, time: Duration) {
  @gesture.wait_until(time)
  if @gesture.paused_slot() is some(slot)
      and (@gesture.zone is :rim(_) or @draft.offer_at(slot) is none) {
    @draft.push_aside(slot)
  }

  turns = @gesture.take_turns()
  if turns != 0 {
    // A removal can leave the new page showing just after an empty one.
    page = (@view.page + turns).clamp(0, max(@last_page(), @view.page))
    if page != @view.page { @has_turned = true }
    @view.page = page
    @draft.enter(:page(@view.page))
  }
}

// Pages turn as far as one empty page at the end, so that a drag can start a new one.
fn Drag.last_page(self) -> Size {
  pages = @draft.start.pages
  if pages.last() is some(last) and last.is_empty() { pages.size - 1 } else { pages.size }
}

pub fn Drag.move_to(edit self, point: Point, time: Duration) {
  claim @gesture.has_followed(old @gesture, point, time)
  claim if @gesture.paused_center() is not none {
    (old @gesture).has_paused_by(time, @gesture.timing.group_delay)
      and @gesture.zone == old @gesture.zone
  }

  claim if (old @gesture).has_paused_by(time, @gesture.timing.group_delay)
      and point == old @gesture.trail.point {
    @gesture.paused_center() is not none
  }

  // The pointer was at its last point until now.
  @wait_until(time)
  prove if (old self).is_in_step() { @is_in_step() and @holds_still_since(old self) }
  if point == @gesture.trail.point { return }

  // An open folder hides the slots and edges behind it.
  if @position_in_open_folder(point) is some(index) {
    _ = @gesture.move_to(point, :outside, @layout)
    @draft.move_gap_in_folder(index)
  } else {
    @close_folder()
    @move_over_page(point)
  }
}

// A tremor keeps the icon's own position, so it neither reorders the folder nor leaves it.
fn Drag.position_in_open_folder(self, point: Point) -> Size? {
  if @view.open_folder is none { return none }
  if @gesture.is_tremor(point, @layout) { return @draft.origin.in_folder }
  @layout.folder.index_at(point)
}

fn Drag.close_folder(edit self) {
  claim if (old self).is_in_step() { @is_in_step() }

  if @view.open_folder.take() is not none { @draft.move_gap(@draft.origin) }
}

// The held item stays under the pointer just as it was grabbed.
pub fn Drag.held_rect(self) -> Rect {
  rect = @grabbed_rect
  pointer = @gesture.trail.point
  Rect {
    ..rect,
    left: rect.left + pointer.x - @gesture.grabbed_at.x,
    top: rect.top + pointer.y - @gesture.grabbed_at.y,
  }
}

// The folder that a drop would make or join now.
pub fn Drag.offer(self) -> Offer? { @draft.offer_at(try @gesture.paused_center()) }

// The claims are written in these terms, which are never compiled.

// The gap is in step with the pointer, as it is after each event until the drop.
pub spec fn Drag.is_in_step(self) -> Bool {
  opaque
  if @view.page > @draft.start.pages.size { return false }
  if @view.open_folder is some(slot) {
    return @gesture.zone is :outside and is_inside(@draft.gap, slot)
  }

  if @gesture.zone.slot() is some(slot)
      and slot_at(@layout, @gesture.trail.point, @view.page) != slot {
    return false
  }

  if @draft.gap != @draft.origin and not @has_gap_under_pointer() { return false }
  :center(slot) = @gesture.zone else return true
  is_in_center_spec(@layout, slot, @gesture.trail.point)
    and (slot.area is :dock or slot.area == :page(@view.page))
    and @draft.has_entered(slot.area)
}

// A gap that has left its origin is on the page, or in the dock, that the pointer is over. So the
// icons that it spilled are back once the pointer leaves, or the page turns.
spec fn Drag.has_gap_under_pointer(self) -> Bool {
  match @gesture.zone {
    :center(slot) | :rim(slot) => @draft.has_gap_in(slot.area)
    :edge(_) => @draft.has_gap_in(:page(@view.page))
    :outside => false
  }
}

// Nothing has moved, if the pointer is still in the center that it was in, unless that offered no
// folder and now shows nothing. So an item that's there when a pause ends was there when it began.
pub spec fn Drag.holds_still_since(self, before: Drag) -> Bool {
  if @gesture.zone is :center(slot) and @gesture.zone == before.gesture.zone {
    identical(@draft, before.draft)
      or (before.draft.offer_at(slot) is none
        and not before.is_centered_on_room()
        and @centered_item() is none)
  } else {
    true
  }
}

// The item that's shown in the slot whose center the pointer is in.
pub spec fn Drag.centered_item(self) -> Item? {
  :center(slot) = @gesture.zone else return none
  if @draft.gap == Place { slot } { none } else { @draft.shown.get(slot) }
}

// That item has room for the held icon. It then offers a folder, but saying so again in
// `holds_still_since` keeps the Board's proofs quick.
spec fn Drag.is_centered_on_room(self) -> Bool {
  @centered_item() is some(target) and can_group(@draft.held, target, @draft.capacity)
}
