// Why a move to an index starts there if it has room, and finds nothing to do when it's repeated.
part of reorder

// A selection has room at an index just if there are enough others to fill the list up to it.
proof fn room_tells_depth(was: [Role], index: Int) {
  require index >= 0, was.has(:selected), not was.has(:partner)
  claim fits_at(was, index) == (unlocked_count(up_to(was, index)) <= was.count_of(:other))

  roles.counts_add_up(was)
}

// Room depends only on where the locks are and how many items are selected.
proof fn room_is_kept(before: [Role], after: [Role], index: Int) {
  require roles.same_counts(before, after), roles.same_anchors(before, after)
  claim fits_at(after, index) == fits_at(before, index)
}

proof fn unlocked_count_grows(was: [Role], from: Int, to: Int) {
  require 0 <= from < to <= was.size, was[from] != :anchor
  claim unlocked_count(was[..from]) < unlocked_count(was[..to])
}

// The unlocked indexes before this one all go to others, and this one goes to a selected item.
proof fn new_depths_start_at(before: [Role], index: Int, after: [Role], old_index: [Int]) {
  require before.has(:selected), not before.has(:partner)
  require fits_at(before, index), before.get(index) != :anchor
  require roles.same_counts(before, after), roles.same_anchors(before, after)
  require has_new_depths(before, :to_index(index), after),
    roles.is_matching(after, before, old_index)
  claim starts_at(after, index)

  room_tells_depth(before, index)
  first = after.find_where(role => role == :selected) else 0
  prove after[first] == :selected and after[..first].count_of(:selected) == 0
  prove roles.is_match(before, old_index[first], after, first)
  prove depth_at(after, first) == unlocked_count(before[..index])
  prove every i in 0..=before.size {
    before[..i].count_of(:anchor) == after[..i].count_of(:anchor)
  }

  roles.counts_add_up(after[..first])

  // Both indexes are unlocked and have as many unlocked ones before them, so they're the same.
  prove unlocked_count(before[..first]) == unlocked_count(before[..index])
  if first != index {
    unlocked_count_grows(before, min(first, index), max(first, index))
  }
}

// With the same roles and locks, only one layout is settled at an index. The first position where
// two differed would be a selected item's in one, and the other would have that item too deep.
proof fn settled_layouts_agree(a: [Role], b: [Role], index: Int, end: Int) {
  require roles.same_counts(a, b), roles.same_anchors(a, b), not a.has(:partner)
  require is_settled(a, index), is_settled(b, index), 0 <= end <= a.size
  claim a[..end] == b[..end]

  if end > 0 {
    at = end - 1
    settled_layouts_agree(a, b, index, at)
    prove not b.has(:partner)
    roles.counts_grow(a, :selected, at, a.size)
    roles.counts_grow(b, :selected, at, b.size)
    if a[at] == :other { no_selected_past_its_depth(a, index, at) }
    if b[at] == :other { no_selected_past_its_depth(b, index, at) }
    prove unlocked_count(up_to(a, index)) == unlocked_count(up_to(b, index))
  }
}

// An other item that's as deep as a settled selection comes after all of it.
proof fn no_selected_past_its_depth(was: [Role], index: Int, other: Int) {
  require is_settled(was, index), 0 <= other < was.size, was[other] == :other
  claim if depth_at(was, other) == min(unlocked_count(up_to(was, index)), was.count_of(:other)) {
    was[..other].count_of(:selected) == was.count_of(:selected)
  } by {
    prove every at in other..was.size { was[at] != :selected }
  }
}

// A move to an index gives the settled layout, so it changes nothing if it starts from that one.
proof fn new_depths_settle(before: [Role], index: Int, after: [Role], old_index: [Int]) {
  require roles.same_counts(before, after),
    roles.same_anchors(before, after),
    not before.has(:partner)
  require has_new_depths(before, :to_index(index), after),
    roles.is_matching(after, before, old_index)
  claim is_settled(after, index)
  claim if is_settled(before, index) { after == before }

  prove unlocked_count(up_to(before, index)) == unlocked_count(up_to(after, index))
  prove every at in 0..after.size {
    if after[at] == :selected {
      depth_at(after, at) == depth_after(before, :to_index(index), 0)
    }
  } by {
    prove roles.is_match(before, old_index[at], after, at)
  }

  if is_settled(before, index) { settled_layouts_agree(before, after, index, before.size) }
}
