// Random changes to crowded boards of any shape, which are compared with the model.
import random
import ../core/notation { on_page }
import ./chance { any_board, any_request }
import ./checks { check_change, screen_of }

test "random changes between drags keep every rule" (seed: u32) {
  var rng = random.new(seed)
  var board = any_board(edit rng)
  for _ in 0..20 {
    _ = board.show_page(rng.below(4))
    _ = board.open_folder(on_page(board.page(), rng.below(4)).slot)
    before = screen_of(board)
    request = any_request(edit rng, board.arrangement, board.scene())
    if check_change(edit board, request) { expect screen_of(board) == before.after(request) }
  }
}
