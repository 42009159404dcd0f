// Why depths give the results that rules.stet describes.
part of reorder

spec fn depth_at(was: [Role], at: Int) -> Int {
  require 0 <= at <= was.size

  was[..at].count_of(:other)
}

// The depth that a move gives to a selected item that has this one.
spec fn depth_after(was: [Role], wanted: Move, depth: Int) -> Int {
  require is_in_range(was.size, wanted)

  match wanted {
    :nudge_up => max(depth - 1, 0)
    :nudge_down => min(depth + 1, was.count_of(:other))
    :to_start => 0
    :to_end => was.count_of(:other)
    :drop(gap) => depth_at(was, gap)
    :gather => depth_at(was, was.find_where(role => role == :selected) else 0)
    :to_index(index) => min(unlocked_count(up_to(was, index)), was.count_of(:other))
  }
}

// Wherever a selected item has gone in `after`, it has the depth that the move gives it.
spec fn has_new_depths(before: [Role], wanted: Move, after: [Role]) -> Bool {
  is_in_range(before.size, wanted) and every i in 0..before.size {
    every j in 0..after.size {
      if before[i] == :selected and roles.is_match(before, i, after, j) {
        depth_at(after, j) == depth_after(before, wanted, depth_at(before, i))
      }
    }
  }
}

proof fn depth_tells_between(was: [Role], from: Int, to: Int) {
  require 0 <= from <= to <= was.size
  claim (any at in from..to { was.get(at) == :other }) == (depth_at(was, from) < depth_at(was, to))
}

proof fn depth_tells_order(was: [Role], wanted: Move, other: Int, selected: Int) {
  require is_in_range(was.size, wanted), 0 <= other < was.size, 0 <= selected < was.size
  require was[other] == :other, was[selected] == :selected
  claim belongs_before(was, wanted, other, selected)
    == (depth_at(was, other) < depth_after(was, wanted, depth_at(was, selected)))

  roles.rank_tells_side(was, other, was.size)
  depth_tells_between(was, min(other, selected) + 1, max(other, selected))
}

proof fn new_depths_do_move(before: [Role], wanted: Move, after: [Role], new_index: [Int]) {
  require has_new_depths(before, wanted, after), roles.is_matching(before, after, new_index)
  claim does_move(before, wanted, new_index)

  prove every selected in 0..before.size {
    every other in 0..before.size {
      if before[selected] == :selected and before[other] == :other {
        (new_index[other] < new_index[selected]) == belongs_before(before, wanted, other, selected)
      }
    }
  } by {
    depth_tells_order(before, wanted, other, selected)
    roles.rank_tells_side(after, new_index[other], new_index[selected])
  }
}

// Indexes that ascend and stay inside the list have no room to be anything but 0, 1, 2 and so on.
proof fn ascending_stays_put(new_index: [Int]) {
  require every to in new_index { 0 <= to < new_index.size }
  require every at in 1..new_index.size { new_index[at - 1] < new_index[at] }
  claim every at in 0..new_index.size { new_index[at] == at }
}

// In a list with no locks, comparing the layouts tells whether a move changes anything.
proof fn same_layout_changes_nothing(
  before: [Role],
  wanted: Move,
  after: [Role],
  new_index: [Int],
) {
  require every role in before { role is :selected | :other }
  require has_new_depths(before, wanted, after), after.size == before.size
  require roles.is_matching(before, after, new_index)
  claim (after == before) == changes_nothing(before, wanted)

  if changes_nothing(before, wanted) {
    new_depths_do_move(before, wanted, after, new_index)
    roles.matching_keeps_order(before, after, new_index)
    ascending_stays_put(new_index)
  }
}
