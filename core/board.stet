// What a Board holds, and the rules that all of its calls keep. The calls are in springboard.stet.
part of springboard

// What canceling a drag would have left, and the slot of any folder that its drop made. That slot
// stays right, since whatever moves an item also ends the undo.
data Snapshot { arrangement: Arrangement, view: View, new_folder: Slot? }

pub type Board {
  pub readonly layout: Layout,
  timing: Timing,
  // As of the last drop, undo or change. A drag in progress doesn't alter it, so it's always safe
  // to save.
  pub readonly arrangement: Arrangement,
  view: View = View {},
  drag: Drag? = none,
  // What an undo goes back to, if there's a drop to take back.
  before_drop: Snapshot? = none,
}
  // THE ARRANGEMENT AND THE VIEW
  // No icon is repeated, and none is lost or gained unless the caller removes or adds it.
  claim every icon: Icon { @arrangement.copies(icon) <= 1 }
  claim every method except [add, remove] {
    every icon: Icon { @arrangement.copies(icon) == (old @arrangement).copies(icon) }
  }

  // Nothing is over its capacity, and every folder has at least two icons.
  claim @arrangement.fits(@layout.capacity())

  // Only a drop, an undo or a change alters the arrangement.
  claim every method except [drop, undo, add, remove, rename] { @arrangement == old @arrangement }

  // Nor does anything else in a drag change the page or the folder that a cancel goes back to.
  claim every method except [drop, undo, show_page, open_folder, close_folder, add, remove] {
    @view == old @view
  }
  claim every method except [drop, add, remove] {
    if (old self).is_dragging() { @view == old @view }
  }

  // That page exists, and so does that folder.
  claim @view.is_of(@arrangement)

  // DRAGS
  // Every drag goes by the layout and the timing that the caller gave.
  claim every method { @layout == old @layout and @timing == old @timing }
  claim if @drag is some(drag) { drag.layout == @layout and drag.gesture.timing == @timing }

  // A drag's draft is one move away from the saved arrangement, within the same capacities, and has
  // grouped nothing yet. Its gap is in step with the pointer.
  claim if @drag is some(drag) {
    drag.draft.start == @arrangement
      and drag.draft.capacity == @layout.capacity()
      and not drag.draft.is_grouping()
      and drag.is_in_step()
  }

  // The item that was picked up is the one that's held, until it's let go or a change moves it.
  claim every method except [drop, cancel, add, remove] {
    if old @drag is some(before) { @drag?.draft.origin == before.draft.origin }
  }

  // While the pointer stays in a center, an item that offers a folder doesn't move, and only a fast
  // move restarts its wait.
  claim every method except [add, remove, rename] {
    if old @drag is some(before) and @drag is some(drag) {
      drag.holds_still_since(before) and drag.gesture.is_timed_from(before.gesture)
    }
  }

  // An item that the held icon could be grouped with stays while the pointer is over its center.
  claim every method except [add, remove, rename] {
    if old @drag is some(before)
        and @drag is some(drag)
        and drag.gesture.zone == before.gesture.zone
        and before.centered_item() is some(target)
        and before.draft.held is :icon(_)
        and target.icons().size < @layout.capacity().folder {
      drag.centered_item() == target
    }
  }

  // Only a pause takes the gap to a new row.
  claim every method except [add, remove, rename] {
    if old @drag is some(before) and @drag is some(drag) {
      (before.gesture.may_push_by(drag.gesture.now) or drag.has_kept_its_row(before.draft.gap))
        and drag.gesture.is_push_timed_from(before.gesture)
    }
  }

  // TREMORS
  // Until the pointer has been more than half the edge width from the grab, no page turns, nothing
  // is pushed, and no folder is offered, reordered or closed.
  claim if @drag is some(drag) and not drag.gesture.has_set_off {
    drag.view.page == @view.page and drag.draft.gap == drag.draft.origin and drag.offer() is none
  }

  claim every method except [add, remove, rename] {
    if old @drag is some(before) and @drag is some(drag) and not drag.gesture.has_set_off {
      drag.view == before.view
    }
  }

  // Only going that far from the grab ends the tremor, and it never starts again in that drag.
  claim every method {
    if old @drag is some(before) and @drag is some(drag) {
      drag.gesture.only_sets_off_far_away(before.gesture, @layout.edge_width)
    }
  }

  // CHANGES DURING A DRAG
  // A change only ends a drag by removing all that's held. What's left is drawn where it was.
  claim every method except [drop, cancel, move_to, tick] {
    if old @drag is some(before) {
      if @drag is some(drag) {
        changes.is_what_became_of(drag.draft.held, before.draft.held)
          and drag.held_rect() == before.held_rect()
      } else {
        every icon: Icon {
          before.draft.held.copies(icon) == 0 or @arrangement.copies(icon) == 0
        }
      }
    }
  }

  // The wait for a folder only outlasts a change if the same item is held over the same target.
  claim every method except [grab, move_to, tick] {
    if @drag is some(drag) { old @drag is some(before) and drag.has_kept_its_aim(before) }
  }

  // UNDO
  // An undo would leave the same icons, on a board that keeps the rules.
  claim if @before_drop is some(snapshot) {
    snapshot.arrangement.is_rearranged(@arrangement, @layout.capacity())
      and snapshot.view.is_of(snapshot.arrangement)
  }

  // A drop can be undone until a change alters the arrangement, so no undo takes back a change.
  // `rename` claims the same, apart from the name of the drop's new folder.
  claim every method except [drop, undo, rename] {
    if @arrangement == old @arrangement {
      @before_drop == old @before_drop
    } else {
      @before_drop is none
    }
  }
