// Why depths give the results that rules.stet describes.
part of reorder

spec fn depth_at(was: [Role], at: Int) -> Int {
  require 0 <= at <= was.size

  was[..at].count_of(:other)
}

spec fn has_gap(size: Int, wanted: Move) -> Bool {
  match wanted {
    :drop(gap) => 0 <= gap <= size
    :to_index(index) => index >= 0
    else => true
  }
}

// The depth that a move gives to a selected item that has this one.
spec fn depth_after(was: [Role], wanted: Move, depth: Int) -> Int {
  require has_gap(was.size, wanted)

  match wanted {
    :nudge_up => max(depth - 1, 0)
    :nudge_down => min(depth + 1, was.count_of(:other))
    :to_start => 0
    :to_end => was.count_of(:other)
    :drop(gap) => depth_at(was, gap)
    :gather => depth_at(was, was.find_where(role => role == :selected) else 0)
    :to_index(index) => min(unlocked_count(up_to(was, index)), was.count_of(:other))
  }
}

// Wherever a selected item has gone in `after`, it has the depth that the move gives it.
spec fn has_new_depths(before: [Role], wanted: Move, after: [Role]) -> Bool {
  has_gap(before.size, wanted) and every i in 0..before.size {
    every j in 0..after.size {
      if before[i] == :selected and roles.is_match(before, i, after, j) {
        depth_at(after, j) == depth_after(before, wanted, depth_at(before, i))
      }
    }
  }
}

proof fn depth_tells_side(was: [Role], other: Int, gap: Int) {
  require 0 <= other < was.size, was[other] == :other, 0 <= gap <= was.size
  claim (other < gap) == (depth_at(was, other) < depth_at(was, gap))
}

proof fn depth_tells_between(was: [Role], from: Int, to: Int) {
  require 0 <= from <= to <= was.size
  claim (any at in from..to { was.get(at) == :other }) == (depth_at(was, from) < depth_at(was, to))
}

proof fn depth_tells_order(was: [Role], wanted: Move, other: Int, selected: Int) {
  require has_gap(was.size, wanted), 0 <= other < was.size, 0 <= selected < was.size
  require was[other] == :other, was[selected] == :selected
  claim belongs_before(was, wanted, other, selected)
    == (depth_at(was, other) < depth_after(was, wanted, depth_at(was, selected)))

  depth_tells_side(was, other, was.size)
  depth_tells_between(was, min(other, selected) + 1, max(other, selected))
}

proof fn new_depths_do_move(before: [Role], wanted: Move, after: [Role], new_index: [Int]) {
  require has_new_depths(before, wanted, after), roles.is_matching(before, after, new_index)
  claim does_move(before, wanted, new_index)

  prove every selected in 0..before.size {
    every other in 0..before.size {
      if before[selected] == :selected and before[other] == :other {
        (new_index[other] < new_index[selected]) == belongs_before(before, wanted, other, selected)
      }
    }
  } by {
    depth_tells_order(before, wanted, other, selected)
    depth_tells_side(after, new_index[other], new_index[selected])
  }
}

// Indexes that ascend and stay inside the list have no room to be anything but 0, 1, 2 and so on.
proof fn ascending_stays_put(new_index: [Int]) {
  require every to in new_index { 0 <= to < new_index.size }
  require every at in 1..new_index.size { new_index[at - 1] < new_index[at] }
  claim every at in 0..new_index.size { new_index[at] == at }
}

// In a list with no locks, comparing the layouts tells whether a move changes anything.
proof fn same_layout_changes_nothing(
  before: [Role],
  wanted: Move,
  after: [Role],
  new_index: [Int],
) {
  require every role in before { role is :selected | :other }
  require has_new_depths(before, wanted, after), after.size == before.size
  require roles.is_matching(before, after, new_index)
  claim (after == before) == changes_nothing(before, wanted)

  if changes_nothing(before, wanted) {
    new_depths_do_move(before, wanted, after, new_index)
    roles.matching_keeps_order(before, after, new_index)
    ascending_stays_put(new_index)
  }
}

// A selection has room at an index just if there are enough others to fill the list up to it.
proof fn room_tells_depth(was: [Role], index: Int) {
  require index >= 0, was.has(:selected), not was.has(:partner)
  claim fits_at(was, index) == (unlocked_count(up_to(was, index)) <= was.count_of(:other))

  roles.counts_add_up(was)
}

// Room depends only on where the locks are and how many items are selected.
proof fn room_is_kept(before: [Role], after: [Role], index: Int) {
  require roles.same_counts(before, after), roles.same_anchors(before, after)
  claim fits_at(after, index) == fits_at(before, index)
}

proof fn unlocked_count_grows(was: [Role], from: Int, to: Int) {
  require 0 <= from < to <= was.size, was[from] != :anchor
  claim unlocked_count(was[..from]) < unlocked_count(was[..to])
}

// The unlocked indexes before this one all go to others, and this one goes to a selected item.
proof fn new_depths_start_at(
  before: [Role],
  index: Int,
  after: [Role],
  old_index: [Int],
  selection: [Int],
) {
  require before.has(:selected), not before.has(:partner)
  require fits_at(before, index), before.get(index) != :anchor
  require roles.same_counts(before, after), roles.same_anchors(before, after)
  require has_new_depths(before, :to_index(index), after),
    roles.is_matching(after, before, old_index)
  require roles.lists_positions(after, :selected, selection)
  claim selection.first() == index

  room_tells_depth(before, index)
  first = after.find_where(role => role == :selected) else 0
  prove after[first] == :selected and after[..first].count_of(:selected) == 0
  prove roles.is_match(before, old_index[first], after, first)
  prove depth_at(after, first) == unlocked_count(before[..index])
  prove every i in 0..=before.size {
    before[..i].count_of(:anchor) == after[..i].count_of(:anchor)
  }

  roles.counts_add_up(after[..first])

  // Both indexes are unlocked and have as many unlocked ones before them, so they're the same.
  prove unlocked_count(before[..first]) == unlocked_count(before[..index])
  if first != index {
    unlocked_count_grows(before, min(first, index), max(first, index))
  }
}

// With nothing locked, the selection would take the lock's index, so something would move.
proof fn lock_is_to_blame(was: [Role], unlocked: [Role], index: Int) {
  require was.has(:selected), not was.has(:partner), was.get(index) == :anchor, fits_at(was, index)
  require unlocked == was.map(role => if role == :anchor { Role.other } else { role })
  claim not changes_nothing(unlocked, :to_index(index))

  first = unlocked.find_where(role => role == :selected) else 0
  roles.counts_add_up(unlocked[..index])
  prove (unlocked[..index].count_of(:selected) > 0) == (first < index)

  // The item at the index has to change sides with the first selected one.
  prove belongs_before(unlocked, :to_index(index), index, first) == (first < index)
}

// With the same roles and locks, only one layout is settled at an index. The first position where
// two differed would be a selected item's in one, and the other would have that item too deep.
proof fn settled_layouts_agree(a: [Role], b: [Role], index: Int, end: Int) {
  require roles.same_counts(a, b), roles.same_anchors(a, b), not a.has(:partner)
  require is_settled(a, index), is_settled(b, index), 0 <= end <= a.size
  claim a[..end] == b[..end]

  if end > 0 {
    at = end - 1
    settled_layouts_agree(a, b, index, at)
    prove not b.has(:partner)
    roles.counts_grow(a, :selected, at, a.size)
    roles.counts_grow(b, :selected, at, b.size)
    if a[at] == :other { no_selected_past_its_depth(a, index, at) }
    if b[at] == :other { no_selected_past_its_depth(b, index, at) }
    prove unlocked_count(up_to(a, index)) == unlocked_count(up_to(b, index))
  }
}

// An other item that's as deep as a settled selection comes after all of it.
proof fn no_selected_past_its_depth(was: [Role], index: Int, other: Int) {
  require is_settled(was, index), 0 <= other < was.size, was[other] == :other
  claim if depth_at(was, other) == min(unlocked_count(up_to(was, index)), was.count_of(:other)) {
    was[..other].count_of(:selected) == was.count_of(:selected)
  } by {
    prove every at in other..was.size { was[at] != :selected }
  }
}

// A move to an index gives the settled layout, so it changes nothing if it starts from that one.
proof fn new_depths_settle(before: [Role], index: Int, after: [Role], old_index: [Int]) {
  require roles.same_counts(before, after),
    roles.same_anchors(before, after),
    not before.has(:partner)
  require has_new_depths(before, :to_index(index), after),
    roles.is_matching(after, before, old_index)
  claim is_settled(after, index)
  claim if is_settled(before, index) { after == before }

  prove unlocked_count(up_to(before, index)) == unlocked_count(up_to(after, index))
  prove every at in 0..after.size {
    if after[at] == :selected {
      depth_at(after, at) == depth_after(before, :to_index(index), 0)
    }
  } by {
    prove roles.is_match(before, old_index[at], after, at)
  }

  if is_settled(before, index) { settled_layouts_agree(before, after, index, before.size) }
}
