// Makes the lists and moves for tests that try every small case.
import reorder { Move }

pub type Kind = plain | selected | locked | selected_and_locked

// One item that's both selected and locked blocks a whole move, so a long list would seldom move if
// it could have those. The short lists cover them.
pub type Movable = Kind where it != :selected_and_locked

// An item's id is unique, so that a test can search for where it went.
pub data Item { id: Int, is_selected: Bool, is_locked: Bool }

pub fn items_of(kinds: [Kind], first_id: Int = 0) -> List<Item> {
  List.filled_by(kinds.size, at => Item {
    id: first_id + at,
    is_selected: kinds[at] is :selected | :selected_and_locked,
    is_locked: kinds[at] is :locked | :selected_and_locked,
  })
}

// Returns every list of up to `longest` items.
pub fn small_lists(longest: Int) -> List<List<Kind>> {
  var lists: List<List<Kind>> = [[]], at = 0
  while lists[at].size < longest {
    for kind in Kind.all { lists.push(lists[at] + [kind]) }
    at += 1
  }

  lists
}

// Includes a bad gap at each end.
pub fn all_moves(size: Int) -> List<Move> {
  fixed: List<Move> = [:nudge_up, :nudge_down, :to_start, :to_end, :gather]
  fixed + List.filled_by(size + 3, at => Move.drop(at - 1))
}
