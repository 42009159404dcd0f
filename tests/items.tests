// The items that the tests move, and the lists and moves for tests that try every small case.
import reorder { Exchanged, Hold, Move, Outcome, PinnedBlocked, Reordered }

// An item's id is unique, so that a test can search for where it went.
pub data Item { id: Int, is_selected: Bool, hold: Hold }

pub fn Item.is_locked(self) -> Bool { @hold != :unlocked }

// What each kind of move returns for these items.
pub type Within = Outcome<Reordered<Item>>
pub type Between = Outcome<Exchanged<Item>>
pub type Pinned = Outcome<Exchanged<Item>, PinnedBlocked>

pub table Kind                 | is_selected: Bool | hold: Hold {
  plain                        | false             | :unlocked
  selected                     | true              | :unlocked
  locked                       | false             | :loosely_locked
  selected_and_locked          | true              | :loosely_locked
  pinned_to_start              | false             | :pinned_to_start
  selected_and_pinned_to_start | true              | :pinned_to_start
  pinned_to_end                | false             | :pinned_to_end
  selected_and_pinned_to_end   | true              | :pinned_to_end
}

// Only a pinned move can tell a pin from any other locked item, so the rest need just these.
pub const unpinned_kinds: List<Kind> = [:plain, :selected, :locked, :selected_and_locked]

// One item that's both selected and locked blocks a whole move, so a long list would seldom move if
// it could have those. The short lists cover them. A long list either has only these kinds, or has
// pins too and goes through `made_movable`.
pub type Movable = Kind where it is :plain | :selected | :locked

pub fn made_movable(kinds: [Kind]) -> List<Kind> {
  kinds.map(kind => if kind.is_selected { Kind.selected } else { kind })
}

// Numbers the items by their positions. A target's ids carry on from its source's.
pub fn items_of(kinds: [Kind], first_id: Int = 0) -> List<Item> {
  List.filled_by(kinds.size, at => Item {
    id: first_id + at,
    is_selected: kinds[at].is_selected,
    hold: kinds[at].hold,
  })
}

// Returns every list of up to `longest` items.
pub fn small_lists(longest: Int, kinds: [Kind] = unpinned_kinds) -> List<List<Kind>> {
  var lists: List<List<Kind>> = [[]], at = 0
  while lists[at].size < longest {
    for kind in kinds { lists.push(lists[at] + [kind]) }
    at += 1
  }

  lists
}

// Includes a gap and an index beyond each end.
pub fn all_moves(size: Int) -> List<Move> {
  fixed: List<Move> = [:nudge_up, :nudge_down, :to_start, :to_end, :gather]
  fixed
    + List.filled_by(size + 3, at => Move.drop(at - 1))
    + List.filled_by(size + 3, at => Move.to_index(at - 1))
}
