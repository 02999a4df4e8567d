// Which items a movement pushes aside.
part of drag

fn Drag.move_over_page(edit self, point: Point) {
  claim if (old @view).open_folder is none and (old self).is_in_step() { @is_in_step() }
  claim if (old self).is_in_step() { @holds_still_since(old self) }
  claim @has_kept_its_row(old @draft.gap)

  zone = zone_at(@layout, point, @view.page)
  if zone != @gesture.zone { @has_turned = false }
  exited = @gesture.move_to(point, zone, @layout)
  active = @gesture.active_zone()
  area: Area = match active {
    :center(slot) | :rim(slot) => slot.area
    :edge(_) => :page(@view.page)
    :outside => return @draft.enter(none)
  }

  // This step keeps the proof quick.
  prove @gesture.has_set_off and active == zone

  @draft.enter(area)
  if exited is some(slot) and slot.area == area { @make_way(slot) }

  // An item only stands its ground if a pause over it could make a folder.
  if active.slot() is some(slot) and @draft.offer_at(slot) is none { @make_way(slot) }
}

// A movement only pushes along the gap's row. Taking the gap to another row would shift all that
// lies between, and that may be what the pointer is aiming for.
fn Drag.make_way(edit self, slot: Slot) {
  require @gesture.has_set_off
  claim @draft.gap == old @draft.gap
    or (@draft.has_gap_in(slot.area) and share_a_row_spec(@layout, @draft.gap.slot, old @draft.gap))
  claim @has_only_pushed_past(old @draft)

  if @draft.gap.in_folder is none
      and share_a_row(@layout, slot, @draft.gap.slot)
      and @has_passed_offers_up_to(slot) {
    @draft.push_aside(slot)
  }
}

// A push shifts every item from the gap to the slot. Until the pointer is past one that offers a
// folder, that could slide it under a pointer that's backing off, or away from one that's coming.
fn Drag.has_passed_offers_up_to(self, slot: Slot) -> Bool {
  gap = @draft.gap.slot
  end = @draft.gap_for(slot).slot
  for index in min(gap.index, end.index)..=max(gap.index, end.index) {
    shifted = Slot { ..slot, index }
    if not is_past_center(@layout, shifted, gap, @gesture.trail.point)
        and @draft.offer_at(shifted) is not none {
      return false
    }
  }

  true
}

// The gap is in the row that it was in, or in the one that the item came from, or in a folder.
pub spec fn Drag.has_kept_its_row(self, gap_before: Place) -> Bool {
  @draft.gap.in_folder is not none
    or share_a_row_spec(@layout, @draft.gap.slot, gap_before)
    or share_a_row_spec(@layout, @draft.gap.slot, @draft.origin)
}

// Each item that offered a folder, and that the gap has crossed, had its center between the pointer
// and the gap.
pub spec fn Drag.has_only_pushed_past(self, before: Draft) -> Bool {
  if @draft.gap == before.gap { return true }
  (from, to) = (before.gap.slot, @draft.gap.slot)
  every index in min(from.index, to.index)..=max(from.index, to.index) {
    before.offer_at(Slot { ..from, index }) is none
      or is_past_center_spec(@layout, Slot { ..from, index }, from, @gesture.trail.point)
  }
}
