// What the controller can conclude from a count. Boards are named by their positions in it.
part board_rows, opening, floor_states, swaps, diagnosis_lemmas

import ./placement { Span }
import ./relay { Census }
import ./skips { Skips, rank_of }

// Returns whether the loop is closed, with one board for each floor that isn't skipped and all of
// them in service.
pub fn is_sound(census: Census) -> Bool {
  census.gap is none
    and census.boards.size == census.roll().rank_count()
    and census.boards.all(board => board.landing.status is :decided(:serves(_)))
}
