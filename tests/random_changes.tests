// Random changes to crowded boards of any shape, which are compared with the model.
import random
import springboard { Board, ChangeError }
import ../core/notation { on_page }
import ./chance { any_layout, any_request, crowded }
import ./model { all_icons }
import ./model_changes { Request, refusal }
import ./model_drag { Screen }

test "random changes between drags keep every rule" (seed: u32) {
  var rng = random.new(seed)
  layout = any_layout(edit rng)
  var board = Board(layout, crowded(edit rng, layout))
  for _ in 0..20 {
    _ = board.show_page(rng.below(4))
    _ = board.open_folder(on_page(board.page(), rng.below(4)).slot)
    before = screen_of(board)
    request = any_request(edit rng, board.arrangement, board.scene())
    if check_change(edit board, request) { expect screen_of(board) == before.after(request) }
  }
}

pub fn screen_of(board: Board) -> Screen {
  Screen {
    layout: board.layout,
    shown: board.arrangement,
    page: board.page(),
    open_folder: board.scene().open_folder?.slot,
  }
}

// Makes a change, and returns whether it was granted.
pub fn check_change(edit board: Board, request: Request) -> Bool {
  (start, scene) = (board.arrangement, board.scene())
  refused = attempt(edit board, request)
  expect refused == refusal(start, request, board.layout)
  if refused is not none {
    expect board.arrangement == start and board.scene() == scene
    return false
  }

  expect all_icons(board.arrangement) == match request {
    :add(icons, _) => (all_icons(start) + icons).sorted()
    :remove(icons) => all_icons(start).filter(icon => not icons.has(icon))
    :rename(_, _) => all_icons(start)
  }

  // A new board checks that everything fits.
  _ = Board(board.layout, board.arrangement)
  true
}

fn attempt(edit board: Board, request: Request) -> ChangeError? {
  {
    match request {
      :add(icons, to) => board.add(icons, to)
      :remove(icons) => board.remove(icons)
      :rename(slot, name) => board.rename(slot, name)
    }
  } catch e {
    return e
  }

  none
}
