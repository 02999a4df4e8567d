// A law about several calls. This file is only here for its proof, and callers can't import it.
import ./springboard { Board, Point }

// Undoing a drop straight away leaves just what canceling that drag would have left.
pub fn undoes_like_a_cancel(board: Board, point: Point, time: Duration) -> Bool {
  claim result

  var undone = copy board, canceled = copy board
  if undone.drop(point, time)?.outcome is none | some(:returned) { return true }
  canceled.cancel()
  undone.undo()
    and not undone.is_dragging()
    and undone.arrangement == canceled.arrangement
    and undone.scene() == canceled.scene()
}
