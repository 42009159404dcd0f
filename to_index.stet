// A move to an index is planned like any other, but has its own rule for when locks are in the way.
// `is_outcome_at_index` in rules.stet says all that it promises.
part of reorder

fn move_to_index<T: Copy>(items: [T], before: [Role], index: Int) -> Outcome<Reordered<T>> {
  proved require before.size == items.size and index >= 0
  proved require before.has(:selected) and not before.has(:partner)
  claim is_outcome_at_index(items, before, index, result)

  proof room_tells_depth(before, index)
  if would_start_on_lock(before, index) { return :blocked(:locks_in_the_way) }

  after = layout_after(before, :to_index(index))
  proof new_depths_settle(before, index, after, match_up(after, before))
  proof if fits_at(before, index) {
    new_depths_start_at(before, index, after, match_up(after, before))
  }

  // A selection has reached its index even if locks split it, or keep it from the very end.
  if after == before { return :unchanged(:already_there) }

  moved = rearrange(items, before, after)
  proof new_depths_do_move(before, :to_index(index), after, moved.new_index)
  prove reselected(before, moved.selection) == after
  :moved(moved)
}

// A selection that has no room at the index goes to the end, so a lock there isn't in its way.
fn would_start_on_lock(before: [Role], index: Int) -> Bool {
  before.get(index) == :anchor and unlocked_before(before, index) <= count(before, :other)
}

// How many other items it takes to fill the list up to this index, which may be past the end.
fn unlocked_before(before: [Role], index: Int) -> Int {
  proved require index >= 0

  above = before[..min(index, before.size)]
  above.size - count(above, :anchor)
}
