// Laws about several calls. This file is only here for its proofs, and callers can't import it.
import ./springboard { Board, Point }

// Undoing a drop straight away leaves just what canceling that drag would have left.
pub fn undoes_like_a_cancel(board: Board, point: Point, time: Duration) -> Bool {
  claim result

  var undone = copy board, canceled = copy board
  if undone.drop(point, time)?.outcome is none | some(:returned) { return true }
  canceled.cancel()
  undone.undo()
    and not undone.is_dragging()
    and undone.arrangement == canceled.arrangement
    and undone.scene() == canceled.scene()
}

// Naming the folder that a drop made, even during a later drag, makes no difference to its undo.
pub fn undoes_once_named(
  board: Board,
  point: Point,
  time: Duration,
  next_grab: Point?,
  name: Str,
) -> Bool {
  claim result

  var unnamed = copy board
  dropped = unnamed.drop(point, time) else return true
  if dropped.outcome is not :made_folder { return true }
  var named = copy unnamed
  if next_grab is some(at) { _ = named.grab(at, time) }
  named.rename(dropped.place.slot, name) catch _ { return false }
  named.cancel()
  named.undo()
    and unnamed.undo()
    and named.arrangement == unnamed.arrangement
    and named.scene() == unnamed.scene()
}
