// Makes the lists and moves for tests that try every small case.
import reorder { Hold, Move }

pub type Kind = plain | selected | locked | selected_and_locked

// One item that's both selected and locked blocks a whole move, so a long list would seldom move if
// it could have those. The short lists cover them.
pub type Movable = Kind where it != :selected_and_locked

// An item's id is unique, so that a test can search for where it went. Only the pinned moves look
// at its hold.
pub data Item { id: Int, is_selected: Bool, is_locked: Bool, hold: Hold = :unlocked }

pub fn items_of(kinds: [Kind], first_id: Int = 0) -> List<Item> {
  List.filled_by(kinds.size, at => Item {
    id: first_id + at,
    is_selected: kinds[at] is :selected | :selected_and_locked,
    is_locked: kinds[at] is :locked | :selected_and_locked,
  })
}

// Returns every list of up to `longest` items.
pub fn small_lists(longest: Int) -> List<List<Kind>> { lists_of(Kind.all, longest) }

pub fn lists_of<K: Plain>(kinds: [K], longest: Int) -> List<List<K>> {
  var lists: List<List<K>> = [[]], at = 0
  while lists[at].size < longest {
    for kind in kinds { lists.push(lists[at] + [kind]) }
    at += 1
  }

  lists
}

// Includes a bad gap at each end.
pub fn all_moves(size: Int) -> List<Move> {
  fixed: List<Move> = [:nudge_up, :nudge_down, :to_start, :to_end, :gather]
  fixed
    + List.filled_by(size + 3, at => Move.drop(at - 1))
    + List.filled_by(size + 3, at => Move.to_index(at - 1))
}

// What a pinned move's tests say of an item.
pub data Row { is_selected: Bool, hold: Hold }

pub const all_rows: List<Row> =
  Hold.all.flat_map(hold => [Row { is_selected: false, hold }, Row { is_selected: true, hold }])

// These are the rows that don't block a move by being both selected and locked.
pub const movable_rows: List<Row> =
  all_rows.filter(row => not row.is_selected or row.hold == :unlocked)

// Unlocks the selected rows, so that a long random list has a chance to move.
pub fn made_movable(rows: [Row]) -> List<Row> {
  rows.map(row => if row.is_selected { Row { ..row, hold: :unlocked } } else { row })
}

pub fn items_of_rows(rows: [Row], first_id: Int = 0) -> List<Item> {
  List.filled_by(rows.size, at => Item {
    id: first_id + at,
    is_selected: rows[at].is_selected,
    is_locked: rows[at].hold != :unlocked,
    hold: rows[at].hold,
  })
}
