// Ways to read a board back, and to check a change, that several test files share.
import springboard { Arrangement, Board, ChangeError }
import ./model { all_icons }
import ./model_changes { Request, refusal }
import ./model_drag { Screen }

// What's drawn on every page and in the dock, which leaves out the held item.
pub fn drawn(board: Board) -> Arrangement {
  scene = board.scene()
  Arrangement {
    pages: List.filled_by(scene.page_count, page => board.page_tiles(page).map(tile => tile.item)),
    dock: scene.dock.map(tile => tile.item),
  }
}

pub fn has_gap_at(board: Board, index: Size) -> Bool {
  board.scene().held?.gap == board.layout.page.slot_rect(index)
}

pub fn screen_of(board: Board) -> Screen {
  Screen {
    layout: board.layout,
    shown: board.arrangement,
    page: board.page(),
    open_folder: board.scene().open_folder?.slot,
  }
}

// Makes a change, and returns whether it was granted.
pub fn check_change(edit board: Board, request: Request) -> Bool {
  (start, scene) = (board.arrangement, board.scene())
  refused = attempt(edit board, request)
  expect refused == refusal(start, request, board.layout)
  if refused is not none {
    expect board.arrangement == start and board.scene() == scene
    return false
  }

  expect all_icons(board.arrangement) == match request {
    :add(icons, _) => (all_icons(start) + icons).sorted()
    :remove(icons) => all_icons(start).filter(icon => not icons.has(icon))
    :rename(_, _) => all_icons(start)
  }

  // A new board checks that everything fits.
  _ = Board(board.layout, board.arrangement)
  true
}

fn attempt(edit board: Board, request: Request) -> ChangeError? {
  {
    match request {
      :add(icons, to) => board.add(icons, to)
      :remove(icons) => board.remove(icons)
      :rename(slot, name) => board.rename(slot, name)
    }
  } catch e {
    return e
  }

  none
}
