// Tells a pause from a movement. It knows where the slots are, but not what they hold.
import ./arrangement { Slot }
import ./layout { Layout, Point, Zone, grid_of, squared_distance }
import ./trail { Trail }

pub type Delay = Duration where it > 0s

pub data Timing {
  // A pointer that's no faster than this, in units a second, is pausing.
  pause_speed: Size = 50,
  // A pause this long over an icon's center offers a folder.
  group_delay: Delay = 500ms,
  // A pause this long on a rim, or in a center that offers no folder, brings the gap there.
  push_delay: Delay = 200ms,
  // A page turns each time that the pointer has been at an edge for this long.
  turn_delay: Delay = 600ms,
}

pub type Gesture {
  pub readonly timing: Timing,
  pub readonly grabbed_at: Point,
  // Whether the pointer has ever been more than a tremor from there.
  pub readonly has_set_off: Bool = false,
  pub readonly trail: Trail,
  // What the pointer is over, even in a tremor. Only act on `active_zone`.
  pub readonly zone: Zone = :outside,
  pub readonly now: Duration,
  // When the wait for a folder began.
  pub readonly group_since: Duration,
  // When the wait for a push began. A fast move restarts it even once a folder is on offer.
  pub readonly push_since: Duration,
  // When the wait for the next page turn began.
  pub readonly turn_since: Duration,
  // On a rim, the square of the closest that the pointer has come to the slot's center.
  closest: Int? = none,
}

pub fn Gesture.new(point: Point, time: Duration, timing: Timing) -> Gesture {
  Gesture {
    timing,
    grabbed_at: point,
    trail: Trail(point),
    now: time,
    group_since: time,
    push_since: time,
    turn_since: time,
  }
}

// An earlier time counts as the latest one seen, because a platform's frames and its input events
// often arrive a little out of order.
pub fn Gesture.wait_until(edit self, time: Duration) { @now = max(@now, time) }

// Moves the pointer to a point in the given zone. If the move is fast, it returns any slot that the
// pointer is exiting or has just exited, whether it went through that slot or backed out of it.
pub fn Gesture.move_to(edit self, point: Point, zone: Zone, layout: Layout) -> Slot? {
  claim @zone == zone and @now == old @now and @timing == old @timing

  // Entering a zone, or moving fast before a pause is complete, starts the wait again.
  claim if zone != old @zone { @group_since == @now and @turn_since == @now }
  claim if zone is :center(_)
      and (old self).paused_center() is none
      and @trail.is_faster_than(@timing.pause_speed) {
    @group_since == @now
  }

  claim @trail.point == point and (point == old @trail.point or @is_timed_from(old self))

  // Only the passing of time completes a pause.
  claim if @paused_center() is some(slot) { (old self).paused_center() == slot }

  previous = @zone
  @trail.move_to(point, @now)
  is_fast = @trail.is_faster_than(@timing.pause_speed)
  if zone != previous {
    @zone = zone
    @restart_waits()
    @closest = none
  }

  if not @has_set_off and not @is_tremor(point, layout) {
    @has_set_off = true
    @restart_waits()
  }

  if is_fast { @push_since = @now }
  match zone {
    // Once a folder is on offer, the wobble of a lifting finger mustn't withdraw it.
    :center(_) => if is_fast and @paused_center() is none { @group_since = @now }
    :rim(slot) => {
      // An icon mustn't run from a pointer that's still creeping toward its center.
      center = grid_of(layout, slot.area).slot_center(slot.index)
      distance = squared_distance(point, center)
      is_closer = if @closest is some(closest) { distance < closest } else { true }
      if is_closer {
        @closest = distance
        @push_since = @now
      }

      if is_fast and @trail.is_heading_away_from(center) { return slot }
    }
    :edge(_) | :outside => {}
  }

  if is_fast and previous.slot() != zone.slot() { previous.slot() } else { none }
}

// A change has renumbered or replaced the page under the pointer.
pub fn Gesture.follow_page(edit self, page: Size) { @zone = @zone.on_page(page) }

// The pointer is in a zone that it didn't move into, as when a change closes the folder over it.
pub fn Gesture.rest_in(edit self, zone: Zone, layout: Layout) {
  @zone = zone
  @restart_waits()
  @closest = if zone is :rim(slot) {
    squared_distance(@trail.point, grid_of(layout, slot.area).slot_center(slot.index))
  } else {
    none
  }
}

pub fn Gesture.restart_waits(edit self) {
  @group_since = @now
  @push_since = @now
  @turn_since = @now
}

// Until it sets off, a finger may tremble by up to half the edge width. Both sides are squared, so
// nothing is rounded.
pub fn Gesture.is_tremor(self, point: Point, layout: Layout) -> Bool {
  if @has_set_off { return false }
  i128(squared_distance(point, @grabbed_at)) * 4 <= i128(layout.edge_width) * layout.edge_width
}

// The zone that pauses, pushes, page turns and drops go by. A tremor counts as being over nothing,
// so it does none of them.
pub fn Gesture.active_zone(self) -> Zone {
  if @has_set_off { @zone } else { :outside }
}

// The slot over whose center the pointer has paused for long enough to make a folder.
pub fn Gesture.paused_center(self) -> Slot? {
  :center(slot) = @active_zone() else return none
  if @now - @group_since >= @timing.group_delay { slot } else { none }
}

// The slot over which the pointer has paused for long enough to push its item.
pub fn Gesture.paused_slot(self) -> Slot? {
  if @now - @push_since >= @timing.push_delay { @active_zone().slot() } else { none }
}

// Returns how many page turns have come due since the last call. Turns to the left are negative.
pub fn Gesture.take_turns(edit self) -> Int {
  :edge(side) = @active_zone() else return 0
  turns = (@now - @turn_since) / @timing.turn_delay
  @turn_since += @timing.turn_delay * turns
  match side {
    :left => -turns
    :right => turns
  }
}

// Whether the pointer has waited out a delay in a center, if it stays there until the given time.
pub spec fn Gesture.has_paused_by(self, time: Duration, delay: Duration) -> Bool {
  @has_set_off and @zone is :center(_) and max(@now, time) - @group_since >= delay
}

spec fn Gesture.has_entered_or_set_off(self, before: Gesture) -> Bool {
  @zone != before.zone or @has_set_off != before.has_set_off
}

// In a center, the wait starts when the pointer enters or sets off, and again at each fast move
// before it has run out. Nothing else changes it.
pub spec fn Gesture.is_timed_from(self, before: Gesture) -> Bool {
  if @zone is not :center(_) { return true }
  is_interrupted = @trail.point != before.trail.point
    and @trail.is_faster_than(@timing.pause_speed)
    and not before.has_paused_by(@now, @timing.group_delay)
  @group_since
    == if @has_entered_or_set_off(before) or is_interrupted { @now } else { before.group_since }
}

// Whether the pointer has waited out the push delay over a slot, if it stays until the given time.
pub spec fn Gesture.may_push_by(self, time: Duration) -> Bool {
  @has_set_off and @zone is :center(_) | :rim(_) and time - @push_since >= @timing.push_delay
}

// The wait for a push starts when the pointer enters a zone or sets off, and again at each fast
// move. A slow move can only restart it on a rim.
pub spec fn Gesture.is_push_timed_from(self, before: Gesture) -> Bool {
  has_moved = @trail.point != before.trail.point
  if @has_entered_or_set_off(before) or (has_moved and @trail.is_faster_than(@timing.pause_speed)) {
    return @push_since == @now
  }

  @push_since == before.push_since or (has_moved and @zone is :rim(_) and @push_since == @now)
}

// The pointer only sets off by going more than half the edge width from the grab, and that's for
// good.
pub spec fn Gesture.only_sets_off_far_away(self, before: Gesture, edge_width: Int) -> Bool {
  is_far = @is_far_from_grab(@trail.point, edge_width)
  @grabbed_at == before.grabbed_at
    and (@has_set_off == before.has_set_off or (@has_set_off and is_far))
}

pub spec fn Gesture.is_far_from_grab(self, point: Point, edge_width: Int) -> Bool {
  (x, y) = (point.x - @grabbed_at.x, point.y - @grabbed_at.y)
  4 * (x * x + y * y) > edge_width * edge_width
}

// It has taken in an event's point and time.
pub spec fn Gesture.has_followed(self, before: Gesture, point: Point, time: Duration) -> Bool {
  @trail.point == point and @now == max(before.now, time)
}
