// How a drag goes on after a change.
part of drag

// The same drag on a changed arrangement, or none if all that was held has been removed.
pub fn carried_on(before: Drag, change: Change) -> Drag? {
  require before.view.page <= change.kept_pages.size
  claim if result is some(drag) {
    drag.layout == before.layout
      and drag.draft.start == change.after
      and drag.view.page == change.page_after(before.view.page)
      and not drag.draft.is_grouping()
  }

  claim if result is some(drag) {
    drag.gesture.timing == before.gesture.timing
      and drag.gesture.grabbed_at == before.gesture.grabbed_at
      and drag.gesture.has_set_off == before.gesture.has_set_off
  }

  claim if result is some(drag) {
    changes.is_what_became_of(drag.draft.held, before.draft.held)
      and drag.held_rect() == before.held_rect()
  } else {
    every icon: Icon {
      before.draft.held.copies(icon) == 0 or change.after.copies(icon) == 0
    }
  }

  claim if result is some(drag) and before.is_in_step() {
    drag.is_in_step() and drag.has_kept_its_aim(before)
  }

  page = change.page_after(before.view.page)
  is_page_gone = change.has_removed(before.view.page)
  origin = try change.place_after(before.draft.held, before.draft.origin)
  is_open = before.view.open_folder is not none and origin.in_folder is not none
  view = View { page, open_folder: if is_open { origin.slot } else { none } }
  var draft = try lift(change.after, origin, before.draft.capacity)
  restore_gap(edit draft, before.draft, view, is_page_gone)
  Drag {
    layout: before.layout,
    view,
    gesture: gesture_after(before, view, draft),
    draft,
    grabbed_rect: before.grabbed_rect,
    has_turned: before.has_turned or (is_page_gone and before.gesture.zone is :edge(_)),
  }
}

// Away from the origin, a gap is in the open folder, in the dock or on the page that's showing.
fn restore_gap(edit draft: Draft, before: Draft, view: View, is_page_gone: Bool) {
  require view.open_folder is none or draft.origin.in_folder is not none
  claim draft.start == old draft.start and draft.capacity == old draft.capacity
  claim draft.origin == old draft.origin
  claim draft.gap == old draft.gap
    or (before.gap != before.origin
      and if before.gap.in_folder is none {
        draft.has_gap_in(before.gap.slot.on_page(view.page).area)
      } else {
        view.open_folder is not none and is_inside(draft.gap, draft.origin.slot)
      })

  if before.gap == before.origin { return }
  match before.gap.in_folder {
    some(index) => if view.open_folder is not none { draft.move_gap_in_folder(index) }
    none => if before.gap.slot.area is :dock or not is_page_gone {
      draft.push_aside(before.gap.slot.on_page(view.page))
    }
  }
}

// A pause only goes on if the same item is held over the same thing.
fn gesture_after(before: Drag, view: View, draft: Draft) -> Gesture {
  spec was = before.gesture

  claim result.timing == was.timing and result.now == was.now and result.trail == was.trail
  claim result.grabbed_at == was.grabbed_at and result.has_set_off == was.has_set_off
  claim result.zone
    == if was.zone is :outside and view.open_folder is none {
      zone_at(before.layout, was.trail.point, view.page)
    } else {
      was.zone.on_page(view.page)
    }

  claim if result.zone is :center(_) and result.group_since != result.now {
    was.zone is :center(slot)
      and result.group_since == was.group_since
      and draft.held == before.draft.held
      and draft.rest_at(slot.on_page(view.page)) == before.draft.rest_at(slot)
  }

  var gesture = copy before.gesture
  gesture.follow_page(view.page)
  if before.gesture.zone.slot() is some(slot) {
    is_same = draft.held == before.draft.held
      and draft.seen_at(slot.on_page(view.page)) == before.draft.seen_at(slot)
    if not is_same { gesture.restart_waits() }
  } else if gesture.zone is :outside and view.open_folder is none {
    // It may be over a slot, if it hasn't moved since the grab or was over a folder that has
    // closed.
    gesture.rest_in(zone_at(before.layout, gesture.trail.point, view.page), before.layout)
  }

  gesture
}

// No time has passed and the pointer hasn't moved. If it's in a center, either the wait has just
// started, or it goes on with the same item held over the same target.
pub spec fn Drag.has_kept_its_aim(self, before: Drag) -> Bool {
  if @gesture.now != before.gesture.now or @gesture.trail.point != before.gesture.trail.point {
    return false
  }

  :center(slot) = @gesture.zone else return true
  @gesture.group_since == @gesture.now
    or (before.gesture.zone is :center(was)
      and @gesture.group_since == before.gesture.group_since
      and @draft.held == before.draft.held
      and @draft.rest_at(slot) == before.draft.rest_at(was))
}
