// Moves scattered selections within or between lists, working around locked items, and says where
// everything went.
//
// Each function takes its tests as closures, which get an item's position and the item. A test is
// asked about each item at most once. The lists that are passed in are never changed, and a call
// takes time in proportion to their size.

pub module

part rules, proofs/moves, proofs/swaps, proofs/exchanges

import ./layout
import ./roles { Role, count, match_up, positions_of }

pub type Move =
  // Each selected item passes the nearest item that is neither selected nor locked, if there is
  // one. Up is toward index 0.
  | nudge_up
  | nudge_down
  | to_start
  | to_end
  // Gap 0 is before the first item, and gap `items.size` is after the last. Gaps are counted in the
  // list as it is before the move, with the selected items still in it.
  | drop(Int)
  // Closes the selection up behind its first item.
  | gather

// Only `moved` has new lists. Otherwise the ones that were passed in are still right.
pub type Outcome<Lists> = moved(Lists) | unchanged(Unchanged) | blocked(Blocked)

// Why there was nothing to do.
pub type Unchanged = nothing_selected | already_there

// Why a move couldn't be made.
pub type Blocked =
  | no_such_gap
  | selected_item_is_locked
  // Nothing could move, though something would have if no item were locked.
  | locks_in_the_way
  // Only one side of a swap has any items.
  | nothing_to_swap_with
  // An item is on both sides of a swap.
  | selections_overlap

pub data Reordered<T> {
  items: List<T>,
  // The indexes that the selected items have now, in ascending order.
  selection: List<Int>,
  // The item that was at index `i` is now at `new_index[i]`.
  new_index: List<Int>,
}

// An index in one of the two lists.
pub type Place = source(Int) | target(Int)

pub data Exchanged<T> { source: Side<T>, target: Side<T> }

// What became of one of the two lists.
pub data Side<T> {
  items: List<T>,
  // The indexes of the items that came from the other list, in ascending order.
  selection: List<Int>,
  // The item that was at index `i` of this list is now at `new_place[i]`.
  new_place: List<Place>,
}

// Moves the selected items within their list. Locked items keep their indexes, and the rest flow
// around them.
pub fn move<T: Copy>(
  items: [T],
  is_selected: fn(Int, T) -> Bool,
  is_locked: fn(Int, T) -> Bool,
  wanted: Move,
) -> Outcome<Reordered<T>> {
  spec was = roles_by(answers(items, is_selected), answers(items, is_locked))
  spec bad_gap = wanted is :drop(gap) and (gap < 0 or gap > items.size)
  spec bad_selection = overlap(answers(items, is_selected), answers(items, is_locked))

  claim match result {
    :moved(moved) => not bad_gap
      and not bad_selection
      and is_faithful(items, was, moved)
      and does_move(was, wanted, moved.new_index)
    :blocked(:no_such_gap) => bad_gap
    :blocked(:selected_item_is_locked) => bad_selection
    :unchanged(:nothing_selected) => not bad_selection and not was.has(:selected)
    // Leaving every item where it is gives what was asked for.
    :unchanged(:already_there) | :blocked(:locks_in_the_way) =>
      was.has(:selected) and does_move(was, wanted, range_list(0, items.size))
    else => false
  }

  if wanted is :drop(gap) and not (0 <= gap <= items.size) { return :blocked(:no_such_gap) }
  before = read_roles(answers(items, is_selected), answers(items, is_locked))
    else return :blocked(:selected_item_is_locked)
  if not before.has(:selected) { return :unchanged(:nothing_selected) }

  after = layout_after(before, wanted)
  if after != before {
    moved = rearrange(items, before, after)
    proof new_depths_do_move(before, wanted, after, moved.new_index)
    return :moved(moved)
  }

  proof new_depths_do_move(before, wanted, after, range_list(0, items.size))
  unlocked = layout.unlocked(before)
  if layout_after(unlocked, wanted) == unlocked {
    :unchanged(:already_there)
  } else {
    :blocked(:locks_in_the_way)
  }
}

// The selected items trade places with their partners in the same list, first with first, second
// with second and so on. If there are more of one kind, the extra ones follow the last that got a
// place, and their old places close up. Locked items keep their indexes.
pub fn swap_within<T: Copy>(
  items: [T],
  is_selected: fn(Int, T) -> Bool,
  is_partner: fn(Int, T) -> Bool,
  is_locked: fn(Int, T) -> Bool,
) -> Outcome<Reordered<T>> {
  spec own = answers(items, is_selected)
  spec others = answers(items, is_partner)
  spec was = with_partners(roles_by(own, answers(items, is_locked)), others)
  spec bad_selection =
    overlap(own, answers(items, is_locked)) or overlap(others, answers(items, is_locked))

  claim match result {
    :moved(moved) => not bad_selection
      and not overlap(own, others)
      and is_faithful(items, was, moved)
      and (was.count_of(:selected) != was.count_of(:partner) or trades_places(was, moved.new_index))
    :blocked(:selected_item_is_locked) => bad_selection
    :blocked(:selections_overlap) => overlap(own, others)
    :blocked(:nothing_to_swap_with) => own.has(true) != others.has(true)
    :unchanged(:nothing_selected) => not own.has(true) and not others.has(true)
    else => false
  }

  locked = answers(items, is_locked)
  ours =
    read_roles(answers(items, is_selected), locked) else return :blocked(:selected_item_is_locked)
  theirs =
    read_roles(answers(items, is_partner), locked) else return :blocked(:selected_item_is_locked)
  before = layout.paired(ours, theirs) else return :blocked(:selections_overlap)
  prove before == was
  selected = count(before, :selected)
  partners = count(before, :partner)
  prove (selected > 0) == own.has(true) and (partners > 0) == others.has(true)
  if selected == 0 and partners == 0 { return :unchanged(:nothing_selected) }
  if selected == 0 or partners == 0 { return :blocked(:nothing_to_swap_with) }

  after = layout.around_locks(before, layout.traded(before, selected, partners))
  moved = rearrange(items, before, after)
  proof if selected == partners { flipping_trades_places(before, after, moved.new_index) }
  :moved(moved)
}

// Moves the selected items of `source` into a gap of `target`, which has to be a different list.
// Locked items can't leave, but like any others they shift as one list closes up and the other
// opens.
pub fn transfer<T: Copy>(
  source: [T],
  is_selected: fn(Int, T) -> Bool,
  is_locked: fn(Int, T) -> Bool,
  target: [T],
  gap: Int,
) -> Outcome<Exchanged<T>> {
  spec own = answers(source, is_selected)
  spec was = joined_roles(own + target.map(_ => false), source.size)
  spec bad_gap = gap < 0 or gap > target.size
  spec bad_selection = overlap(own, answers(source, is_locked))

  claim match result {
    :moved(moved) => not bad_gap
      and not bad_selection
      and own.has(true)
      and is_fair_exchange(source, target, was, moved)
      // The target's own items make room at the gap.
      and every at in 0..target.size {
        moved.target.new_place[at] is :target(to)
          and to == if at < gap { at } else { at + was.count_of(:selected) }
      }
    :blocked(:no_such_gap) => bad_gap
    :blocked(:selected_item_is_locked) => bad_selection
    :unchanged(:nothing_selected) => not own.has(true)
    else => false
  }

  if not (0 <= gap <= target.size) { return :blocked(:no_such_gap) }
  found = read_roles(answers(source, is_selected), answers(source, is_locked))
    else return :blocked(:selected_item_is_locked)
  before = layout.unlocked(found) + List.filled(target.size, Role.other)
  leaving = count(before, :selected)
  prove before == was
  prove (leaving > 0) == own.has(true)
  if leaving == 0 { return :unchanged(:nothing_selected) }

  staying = source.size - leaving
  after = transferred(before, source.size, leaving, gap)
  moved = exchange(source, target, before, after, staying)
  proof opens_the_gap(before, source.size, after, staying, gap, joined_mapping(moved))
  :moved(moved)
}

// The selected items of two different lists trade places, first with first, second with second and
// so on. If one list has more of them, its extra ones follow the last that got a place, and their
// old places close up. Locked items can't leave their lists, but may shift when that happens.
pub fn swap_between<T: Copy>(
  source: [T],
  target: [T],
  is_selected: fn(Place, T) -> Bool,
  is_locked: fn(Place, T) -> Bool,
) -> Outcome<Exchanged<T>> {
  spec chosen = joined_answers(source, target, is_selected)
  spec was = joined_roles(chosen, source.size)
  spec bad_selection = overlap(chosen, joined_answers(source, target, is_locked))

  claim match result {
    :moved(moved) => not bad_selection
      and was.has(:selected)
      and was.has(:partner)
      and is_fair_exchange(source, target, was, moved)
      and (was.count_of(:selected) != was.count_of(:partner)
        or trades_places(was, joined_mapping(moved)))
    :blocked(:selected_item_is_locked) => bad_selection
    :blocked(:nothing_to_swap_with) => was.has(:selected) != was.has(:partner)
    :unchanged(:nothing_selected) => not was.has(:selected) and not was.has(:partner)
    else => false
  }

  found = read_roles(
    joined_answers(source, target, is_selected),
    joined_answers(source, target, is_locked),
  ) else return :blocked(:selected_item_is_locked)
  before = layout.unlocked(found[..source.size]) + layout.as_partners(found[source.size..])
  selected = count(before, :selected)
  partners = count(before, :partner)
  prove before == was
  if selected == 0 and partners == 0 { return :unchanged(:nothing_selected) }
  if selected == 0 or partners == 0 { return :blocked(:nothing_to_swap_with) }

  after = traded_between(before, source.size, selected, partners)
  moved = exchange(source, target, before, after, source.size - selected + partners)
  proof if selected == partners { flipping_trades_places(before, after, joined_mapping(moved)) }
  :moved(moved)
}

fn answers<T>(items: [T], test: fn(Int, T) -> Bool) -> List<Bool> {
  claim result.size == items.size
  claim every at in 0..items.size { result[at] == test(at, items[at]) }

  List.filled_by(items.size, at => test(at, items[at]))
}

// The answers for the source, followed by those for the target.
fn joined_answers<T>(source: [T], target: [T], test: fn(Place, T) -> Bool) -> List<Bool> {
  claim result.size == source.size + target.size
  claim every at in 0..source.size { result[at] == test(:source(at), source[at]) }
  claim every at in 0..target.size { result[source.size + at] == test(:target(at), target[at]) }

  List.filled_by(source.size, at => test(:source(at), source[at]))
    + List.filled_by(target.size, at => test(:target(at), target[at]))
}

// Returns none if an item is both selected and locked.
fn read_roles(selected: [Bool], locked: [Bool]) -> List<Role>? {
  require selected.size == locked.size
  claim (result is none) == overlap(selected, locked)
  claim if result is some(found) { found == roles_by(selected, locked) }

  var found = List<Role>()
  found.reserve(selected.size)
  for at in 0..selected.size {
    invariant found == roles_by(selected, locked)[..at]
    invariant every i in 0..at { not (selected[i] and locked[i]) }

    found.push(try role_of(selected[at], locked[at]))
  }

  found
}

table role_of(is_selected: Bool, is_locked: Bool) -> Role? {
  true  | true  => none
  true  | false => :selected
  false | true  => :locked
  false | false => :other
}

fn layout_after(before: [Role], wanted: Move) -> List<Role> {
  proved require has_gap(before.size, wanted) and before.has(:selected) and not before.has(:partner)
  claim roles.same_counts(before, result) and roles.same_locks(before, result)
  claim has_new_depths(before, wanted, result)

  layout.at_depths(before, depths_after(before, layout.depths(before), wanted))
}

fn depths_after(before: [Role], depths: [Int], wanted: Move) -> List<Int> {
  proved require has_gap(before.size, wanted) and before.has(:selected)
  proved require layout.are_depths(before, depths) and layout.fit(before, depths)
  claim layout.fit(before, result)
  claim every k in 0..depths.size { result[k] == depth_after(before, wanted, depths[k]) }

  deepest = count(before, :other)
  match wanted {
    :nudge_up => depths.map(depth => max(depth - 1, 0))
    :nudge_down => depths.map(depth => min(depth + 1, deepest))
    :to_start => List.filled(depths.size, 0)
    :to_end => List.filled(depths.size, deepest)
    :drop(gap) => List.filled(depths.size, count(before[..gap], :other))
    :gather => List.filled(depths.size, depths[0])
  }
}

fn transferred(before: [Role], old_split: Int, leaving: Int, gap: Int) -> List<Role> {
  proved require has_sides(before, old_split, :selected, :other)
  proved require leaving == before.count_of(:selected) and 0 <= gap <= before.size - old_split
  claim crosses(before, old_split, result, old_split - leaving)
  claim layout.is_block(result, old_split - leaving + gap, old_split + gap)

  prove before == before[..old_split] + before[old_split..]
  prove before[old_split..].count_of(:selected) == 0
  prove before.count_of(:partner) == 0 and before.count_of(:locked) == 0
  proof roles.counts_add_up(before)
  proof roles.counts_add_up(before[..old_split])
  prove depth_at(before, old_split) == old_split - leaving
  after = layout.block(old_split - leaving + gap, leaving, before.size - old_split - gap)
  proof roles.counts_add_up(after)
  prove depth_at(after, old_split - leaving) == old_split - leaving
  after
}

// Trades each list's part of the layout by itself, so that no unselected item changes lists.
fn traded_between(before: [Role], old_split: Int, selected: Int, partners: Int) -> List<Role> {
  proved require has_sides(before, old_split, :selected, :partner)
  proved require selected == before.count_of(:selected) and selected > 0
  proved require partners == before.count_of(:partner) and partners > 0
  claim crosses(before, old_split, result, old_split - selected + partners)
  claim if selected == partners { layout.is_flipped(before, result) }

  (ours, theirs) = (before[..old_split], before[old_split..])
  prove before == ours + theirs
  prove ours.count_of(:partner) == 0 and ours.count_of(:locked) == 0
  prove theirs.count_of(:selected) == 0 and theirs.count_of(:locked) == 0
  prove ours.count_of(:selected) == selected and theirs.count_of(:partner) == partners
  new_ours = layout.traded(ours, selected, partners)
  new_theirs = layout.traded(theirs, selected, partners)
  proof roles.counts_add_up(ours)
  proof roles.counts_add_up(theirs)
  proof roles.counts_add_up(new_ours)
  proof roles.counts_add_up(new_theirs)
  prove new_ours.size == old_split - selected + partners
  prove every role in new_ours { role is :other | :partner }
  prove every role in new_theirs { role is :other | :selected }
  prove if selected == partners { layout.is_flipped(ours, new_ours) }
  prove if selected == partners { layout.is_flipped(theirs, new_theirs) }
  new_ours + new_theirs
}

fn rearrange<T: Copy>(items: [T], before: [Role], after: [Role]) -> Reordered<T> {
  proved require before.size == items.size and before != after
  proved require roles.same_counts(before, after) and roles.same_locks(before, after)
  claim is_faithful(items, before, result) and roles.is_matching(before, after, result.new_index)

  old_index = match_up(after, before)
  new_index = match_up(before, after)
  proof roles.matchings_undo_each_other(before, after, new_index, old_index)
  proof roles.matching_keeps_order(before, after, new_index)
  proof roles.matching_keeps_locks(before, after, new_index)
  Reordered {
    items: old_index.map(from => items[from]),
    selection: positions_of(after, :selected),
    new_index,
  }
}

// Rearranges the two lists as if they were joined end to end, and cuts the result at `split`.
fn exchange<T: Copy>(
  source: [T],
  target: [T],
  before: [Role],
  after: [Role],
  split: Int,
) -> Exchanged<T> {
  proved require before.size == source.size + target.size
  proved require crosses(before, source.size, after, split)
  claim is_fair_exchange(source, target, before, result)
  claim roles.is_matching(before, after, joined_mapping(result))
    and result.source.items.size == split

  old_index = match_up(after, before)
  new_index = match_up(before, after)
  proof roles.matchings_undo_each_other(before, after, new_index, old_index)
  proof roles.matching_keeps_order(before, after, new_index)
  proof only_selections_cross(before, source.size, after, split, new_index)

  moved = Exchanged {
    source: Side {
      items: old_index[..split].map(from => item_at(source, target, from)),
      selection: positions_of(after[..split], :partner),
      new_place: new_index[..source.size].map(to => place_of(to, split)),
    },
    target: Side {
      items: old_index[split..].map(from => item_at(source, target, from)),
      selection: positions_of(after[split..], :selected),
      new_place: new_index[source.size..].map(to => place_of(to, split)),
    },
  }

  prove joined_mapping(moved) == new_index
  prove only_selected_cross(before, moved)
  prove every at in 0..after.size {
    identical((moved.source.items + moved.target.items)[at], (source + target)[old_index[at]])
  }

  prove keeps_items(source + target, moved.source.items + moved.target.items, new_index)
  prove roles.lists_positions(after, :partner, moved.source.selection)
  prove roles.lists_positions(after, :selected, moved.target.selection.map(at => split + at))
  moved
}

fn item_at<T: Copy>(source: [T], target: [T], joined_index: Int) -> T {
  if joined_index < source.size { source[joined_index] } else { target[joined_index - source.size] }
}

fn place_of(joined_index: Int, split: Int) -> Place {
  if joined_index < split { :source(joined_index) } else { :target(joined_index - split) }
}
