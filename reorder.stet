// Moves scattered selections within or between lists, working around locked items, and says where
// everything went.
//
// Each function asks about the items through closures, which get an item's position and the item. A
// closure is asked about each item at most once. The lists that are passed in are never changed,
// and a call takes time in proportion to their size.

pub module

part reading
part planning
part to_index
part pins
part results
part rules
part proofs/moves
part proofs/indexes
part proofs/swaps
part proofs/exchanges
part proofs/pins

import ./layout
import ./roles { Role, count, match_up, positions_of }

pub type Move =
  // Each selected item passes the nearest item that is neither selected nor locked, if there is
  // one. Up is toward index 0.
  | nudge_up
  | nudge_down
  | to_start
  | to_end
  // Gap 0 is before the first item, and gap `items.size` is after the last. Gaps are counted in the
  // list as it is before the move, with the selected items still in it.
  | drop(Int)
  // Closes the selection up behind its first item.
  | gather
  // Closes the selection up so that it starts at this index of the new list. If there are too few
  // unlocked indexes from there on, it goes to the end. Otherwise a locked item at that index
  // blocks it.
  | to_index(Int)

// Only `moved` has new lists. Otherwise the ones that were passed in are still right.
pub type Outcome<Lists, Why = Blocked> = moved(Lists) | unchanged(Unchanged) | blocked(Why)

// Why there was nothing to do.
pub type Unchanged = nothing_selected | already_there

// Why a move couldn't be made.
pub type Blocked =
  // The gap isn't in the list, or the index to move to is negative.
  | no_such_gap
  | selected_item_is_locked
  // Nothing could move, though something would have if no item were locked. A move to an index
  // only says this if a locked item has that index and the selection has room there.
  | locks_in_the_way
  // Only one side of a swap has any items.
  | nothing_to_swap_with
  // An item is on both sides of a swap.
  | selections_overlap

// How an item is held in a pinned move. All but `unlocked` count as locked.
pub type Hold =
  | unlocked
  // It stays in its list, but may shift.
  | loosely_locked
  // It keeps its index.
  | pinned_to_start
  // It keeps the number of items that come after it.
  | pinned_to_end

// Why a pinned move couldn't be made. The first three mean what they do in Blocked.
pub type PinnedBlocked =
  | no_such_gap
  | selected_item_is_locked
  | nothing_to_swap_with
  // The old place of the first pin that can't be kept, looking at the source before the target.
  | no_room_for_pin(Place)

pub data Reordered<T> {
  items: List<T>,
  // The indexes that the selected items have now, in ascending order.
  selection: List<Int>,
  // The item that was at index `i` is now at `new_index[i]`.
  new_index: List<Int>,
}

// An index in one of the two lists.
pub type Place = source(Int) | target(Int)

pub data Exchanged<T> { source: Side<T>, target: Side<T> }

// What became of one of the two lists.
pub data Side<T> {
  items: List<T>,
  // The indexes of the items that came from the other list, in ascending order.
  selection: List<Int>,
  // The item that was at index `i` of this list is now at `new_place[i]`.
  new_place: List<Place>,
}

// Moves the selected items within their list. Locked items keep their indexes, and the rest flow
// around them.
pub fn move<T: Copy>(
  items: [T],
  is_selected: fn(Int, T) -> Bool,
  is_locked: fn(Int, T) -> Bool,
  wanted: Move,
) -> Outcome<Reordered<T>> {
  spec was = roles_by(answers(items, is_selected), answers(items, is_locked))
  spec in_range = is_in_range(items.size, wanted)
  spec bad_selection = overlap(answers(items, is_selected), answers(items, is_locked))

  claim match result {
    :blocked(:no_such_gap) => not in_range
    :blocked(:selected_item_is_locked) => in_range and bad_selection
    :unchanged(:nothing_selected) => in_range and not bad_selection and not was.has(:selected)
    else => in_range and not bad_selection and was.has(:selected) and match wanted {
      :to_index(index) => is_outcome_at_index(items, was, index, result)
      else => is_outcome_of(items, was, wanted, result)
    }
  }

  if is_out_of_range(items.size, wanted) { return :blocked(:no_such_gap) }
  before = read_roles(answers(items, is_selected), answers(items, is_locked))
    else return :blocked(:selected_item_is_locked)
  if not before.has(:selected) { return :unchanged(:nothing_selected) }
  if wanted is :to_index(index) { return move_to_index(items, before, index) }

  after = layout_after(before, wanted)
  if after != before {
    moved = rearrange(items, before, after)
    proof new_depths_do_move(before, wanted, after, moved.new_index)
    return :moved(moved)
  }

  if would_move_if_unlocked(before, wanted) {
    :blocked(:locks_in_the_way)
  } else {
    :unchanged(:already_there)
  }
}

// The selected items trade places with their partners in the same list, first with first, second
// with second and so on. If there are more of one kind, the extra ones follow the last that got a
// place, and their old places close up. Locked items keep their indexes.
pub fn swap_within<T: Copy>(
  items: [T],
  is_selected: fn(Int, T) -> Bool,
  is_partner: fn(Int, T) -> Bool,
  is_locked: fn(Int, T) -> Bool,
) -> Outcome<Reordered<T>> {
  spec own = answers(items, is_selected)
  spec others = answers(items, is_partner)
  spec was = with_partners(roles_by(own, answers(items, is_locked)), others)
  spec bad_selection =
    overlap(own, answers(items, is_locked)) or overlap(others, answers(items, is_locked))

  claim match result {
    :moved(moved) => not bad_selection
      and not overlap(own, others)
      and own.has(true)
      and others.has(true)
      and is_faithful(items, was, moved)
      and does_swap(was, moved.new_index)
      and (was.count_of(:selected) != was.count_of(:partner) or trades_places(was, moved.new_index))
    :blocked(:selected_item_is_locked) => bad_selection
    :blocked(:selections_overlap) => not bad_selection and overlap(own, others)
    :blocked(:nothing_to_swap_with) => not bad_selection and own.has(true) != others.has(true)
    :unchanged(:nothing_selected) => not own.has(true) and not others.has(true)
    else => false
  }

  locked = answers(items, is_locked)
  ours =
    read_roles(answers(items, is_selected), locked) else return :blocked(:selected_item_is_locked)
  theirs =
    read_roles(answers(items, is_partner), locked) else return :blocked(:selected_item_is_locked)
  before = layout.paired(ours, theirs) else return :blocked(:selections_overlap)
  prove not overlap(own, others)
  prove before == was
  selected = count(before, :selected)
  partners = count(before, :partner)
  prove (selected > 0) == own.has(true) and (partners > 0) == others.has(true)
  if selected == 0 and partners == 0 { return :unchanged(:nothing_selected) }
  if selected == 0 or partners == 0 { return :blocked(:nothing_to_swap_with) }

  free = layout.traded(before, selected, partners)
  proof roles.counts_add_up(before)
  proof roles.counts_add_up(free)
  after = layout.around_anchors(before, free)
  moved = rearrange(items, before, after)
  proof trading_does_swap(before, before, free, after, moved.new_index)
  proof if selected == partners { flipping_trades_places(before, after, moved.new_index) }
  :moved(moved)
}

// Moves the selected items of `source` into a gap of `target`, which has to be a different list.
// Locked items can't leave, but like any others they shift as one list closes up and the other
// opens.
pub fn transfer<T: Copy>(
  source: [T],
  is_selected: fn(Int, T) -> Bool,
  is_locked: fn(Int, T) -> Bool,
  target: [T],
  gap: Int,
) -> Outcome<Exchanged<T>> {
  spec own = answers(source, is_selected)
  spec was = joined_roles(own + target.map(_ => false), source.size)
  spec bad_gap = gap < 0 or gap > target.size
  spec bad_selection = overlap(own, answers(source, is_locked))

  claim match result {
    :moved(moved) => not bad_gap
      and not bad_selection
      and own.has(true)
      and is_fair_exchange(source, target, was, moved)
      // The target's own items make room at the gap.
      and every at in 0..target.size {
        moved.target.new_place[at] is :target(to)
          and to == if at < gap { at } else { at + was.count_of(:selected) }
      }
    :blocked(:no_such_gap) => bad_gap
    :blocked(:selected_item_is_locked) => not bad_gap and bad_selection
    :unchanged(:nothing_selected) => not bad_gap and not own.has(true)
    else => false
  }

  if not (0 <= gap <= target.size) { return :blocked(:no_such_gap) }
  found = read_roles(answers(source, is_selected), answers(source, is_locked))
    else return :blocked(:selected_item_is_locked)
  before = layout.unanchored(found) + List.filled(target.size, Role.other)
  leaving = count(before, :selected)
  prove before == was
  prove (leaving > 0) == own.has(true)
  if leaving == 0 { return :unchanged(:nothing_selected) }

  staying = source.size - leaving
  after = layout_after_transfer(before, source.size, leaving, gap, none)
  moved = exchange(source, target, before, after, staying)
  proof opens_the_gap(before, source.size, after, staying, gap, joined_mapping(moved))
  :moved(moved)
}

// The selected items of two different lists trade places, first with first, second with second and
// so on. If one list has more of them, its extra ones follow the last that got a place, and their
// old places close up. Locked items can't leave their lists, but may shift when that happens.
pub fn swap_between<T: Copy>(
  source: [T],
  target: [T],
  is_selected: fn(Place, T) -> Bool,
  is_locked: fn(Place, T) -> Bool,
) -> Outcome<Exchanged<T>> {
  spec chosen = joined_answers(source, target, is_selected)
  spec was = joined_roles(chosen, source.size)
  spec bad_selection = overlap(chosen, joined_answers(source, target, is_locked))

  claim match result {
    :moved(moved) => not bad_selection
      and was.has(:selected)
      and was.has(:partner)
      and is_fair_exchange(source, target, was, moved)
      and does_swap(was, joined_mapping(moved))
      and (was.count_of(:selected) != was.count_of(:partner)
        or trades_places(was, joined_mapping(moved)))
    :blocked(:selected_item_is_locked) => bad_selection
    :blocked(:nothing_to_swap_with) => not bad_selection and was.has(:selected) != was.has(:partner)
    :unchanged(:nothing_selected) => not was.has(:selected) and not was.has(:partner)
    else => false
  }

  found = read_roles(
    joined_answers(source, target, is_selected),
    joined_answers(source, target, is_locked),
  ) else return :blocked(:selected_item_is_locked)
  before = layout.unanchored(found[..source.size]) + layout.as_partners(found[source.size..])
  selected = count(before, :selected)
  partners = count(before, :partner)
  prove before == was
  if selected == 0 and partners == 0 { return :unchanged(:nothing_selected) }
  if selected == 0 or partners == 0 { return :blocked(:nothing_to_swap_with) }

  after = layout_after_swap(before, source.size, selected, partners, none)
  moved = exchange(source, target, before, after, source.size - selected + partners)
  proof if selected == partners { flipping_trades_places(before, after, joined_mapping(moved)) }
  :moved(moved)
}

// Like `transfer`, but the pinned items of both lists stay in place, and the rest flow around them.
// The gap is counted with the pins in the target.
pub fn transfer_pinned<T: Copy>(
  source: [T],
  is_selected: fn(Int, T) -> Bool,
  hold_of: fn(Place, T) -> Hold,
  target: [T],
  gap: Int,
) -> Outcome<Exchanged<T>, PinnedBlocked> {
  spec own = answers(source, is_selected) + target.map(_ => false)
  spec held = joined_answers(source, target, hold_of)
  spec was = with_pins(joined_roles(own, source.size), held)
  spec bad_gap = gap < 0 or gap > target.size
  spec bad_selection = overlap(own, held.map(hold => hold != :unlocked))

  claim match result {
    :moved(moved) => not bad_gap
      and not bad_selection
      and own.has(true)
      and is_fair_exchange(source, target, was, moved)
      and keeps_pins(held[..source.size], moved.source)
      and keeps_pins(held[source.size..], moved.target)
      // With the lists joined, a transfer is a drop into one of the target's gaps.
      and does_move(was, :drop(source.size + gap), joined_mapping(moved))
    :blocked(:no_such_gap) => bad_gap
    :blocked(:selected_item_is_locked) => not bad_gap and bad_selection
    :unchanged(:nothing_selected) => not bad_gap and not own.has(true)
    :blocked(:no_room_for_pin(pin)) => not bad_gap
      and not bad_selection
      and own.has(true)
      and is_to_blame(held, source.size, source.size - was.count_of(:selected), pin)
    else => false
  }

  if not (0 <= gap <= target.size) { return :blocked(:no_such_gap) }
  holds = joined_answers(source, target, hold_of)
  chosen = answers(source, is_selected) + List.filled(target.size, false)
  before =
    read_pinned_roles(chosen, holds, source.size) else return :blocked(:selected_item_is_locked)
  leaving = count(before, :selected)
  prove chosen == own
  prove before == was
  prove (leaving > 0) == own.has(true)
  if leaving == 0 { return :unchanged(:nothing_selected) }

  proof sides_have_counts(before, source.size)
  split = source.size - leaving
  slots = match plan_pins(holds, source.size, split) {
    :fits(planned) => planned
    :no_room(pin) => return :blocked(:no_room_for_pin(pin))
  }

  proof anchors_count_pins(before, holds)
  after = layout_after_transfer(before, source.size, leaving, gap, slots)
  moved = exchange(source, target, before, after, split)
  proof pins_reach_slots(before, holds, source.size, slots, after, split, joined_mapping(moved))
  proof new_depths_do_move(before, :drop(source.size + gap), after, joined_mapping(moved))
  :moved(moved)
}

// Like `swap_between`, but the pinned items of both lists stay in place, and the rest flow around
// them.
pub fn swap_between_pinned<T: Copy>(
  source: [T],
  target: [T],
  is_selected: fn(Place, T) -> Bool,
  hold_of: fn(Place, T) -> Hold,
) -> Outcome<Exchanged<T>, PinnedBlocked> {
  spec chosen = joined_answers(source, target, is_selected)
  spec held = joined_answers(source, target, hold_of)
  spec was = with_pins(joined_roles(chosen, source.size), held)
  spec bad_selection = overlap(chosen, held.map(hold => hold != :unlocked))
  spec new_size = source.size - was.count_of(:selected) + was.count_of(:partner)

  claim match result {
    :moved(moved) => not bad_selection
      and was.has(:selected)
      and was.has(:partner)
      and is_fair_exchange(source, target, was, moved)
      and keeps_pins(held[..source.size], moved.source)
      and keeps_pins(held[source.size..], moved.target)
      and does_swap(was, joined_mapping(moved))
    :blocked(:selected_item_is_locked) => bad_selection
    :blocked(:nothing_to_swap_with) => not bad_selection and was.has(:selected) != was.has(:partner)
    :unchanged(:nothing_selected) => not chosen.has(true)
    :blocked(:no_room_for_pin(pin)) => not bad_selection
      and was.has(:selected)
      and was.has(:partner)
      and is_to_blame(held, source.size, new_size, pin)
    else => false
  }

  holds = joined_answers(source, target, hold_of)
  before = read_pinned_roles(joined_answers(source, target, is_selected), holds, source.size)
    else return :blocked(:selected_item_is_locked)
  selected = count(before, :selected)
  partners = count(before, :partner)
  prove before == was
  prove every at in 0..chosen.size { chosen[at] == (before[at] is :selected | :partner) }
  if selected == 0 and partners == 0 { return :unchanged(:nothing_selected) }
  if selected == 0 or partners == 0 { return :blocked(:nothing_to_swap_with) }

  proof sides_have_counts(before, source.size)
  split = source.size - selected + partners
  slots = match plan_pins(holds, source.size, split) {
    :fits(planned) => planned
    :no_room(pin) => return :blocked(:no_room_for_pin(pin))
  }

  proof anchors_count_pins(before, holds)
  after = layout_after_swap(before, source.size, selected, partners, slots)
  moved = exchange(source, target, before, after, split)
  proof pins_reach_slots(before, holds, source.size, slots, after, split, joined_mapping(moved))
  :moved(moved)
}

// After a move to an index is made, asking for the same index again says that the selection is
// already there.
pub proof fn asking_again_is_already_there(
  items: [Int],
  selected: [Bool],
  locked: [Bool],
  index: Int,
) {
  spec first = move(
    items,
    (at, _) => selected.get(at) == true,
    (at, _) => locked.get(at) == true,
    :to_index(index),
  )

  claim if first is :moved(moved) {
    move(
      moved.items,
      (at, _) => moved.selection.has(at),
      (at, _) => locked.get(at) == true,
      :to_index(index),
    ) is :unchanged(:already_there)
  }

  if first is :moved(moved) {
    was = roles_by(
      answers(items, (at, _) => selected.get(at) == true),
      answers(items, (at, _) => locked.get(at) == true),
    )
    prove reselected(was, moved.selection) == roles_by(
      answers(moved.items, (at, _) => moved.selection.has(at)),
      answers(moved.items, (at, _) => locked.get(at) == true),
    )
    room_is_kept(was, reselected(was, moved.selection), index)
    prove reselected(was, moved.selection).has(:selected)
    prove not overlap(
      answers(moved.items, (at, _) => moved.selection.has(at)),
      answers(moved.items, (at, _) => locked.get(at) == true),
    )
  }
}

// A move is blocked for a pin only when the pins can't be kept. If any result at all keeps them,
// then no pin is to blame for lists of that result's sizes.
pub proof fn no_pin_is_blamed_needlessly(
  source: [Int],
  target: [Int],
  selected: [Bool],
  holds: [Hold],
  moved: Exchanged<Int>,
  pin: Place,
) {
  require holds.size == source.size + target.size
  require is_fair_exchange(
    source,
    target,
    with_pins(joined_roles(selected, source.size), holds),
    moved,
  )
  require keeps_pins(holds[..source.size], moved.source)
  require keeps_pins(holds[source.size..], moved.target)
  claim not is_to_blame(holds, source.size, moved.source.items.size, pin)
}
