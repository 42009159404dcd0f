// Why two lists that are rearranged as one come apart in the right place.
part of reorder

// Apart from `other` and `anchor`, the layout has just one role on each side of the split.
spec fn has_sides(was: [Role], split: Int, first: Role, second: Role) -> Bool {
  0 <= split <= was.size and every at in 0..was.size {
    was[at] is :other | :anchor or was[at] == if at < split { first } else { second }
  }
}

// The layout has the selected items leave the source, the partners leave the target, and the rest
// stay. The source ends at `old_split` in `before`, and at `split` in `after`.
spec fn crosses(before: [Role], old_split: Int, after: [Role], split: Int) -> Bool {
  roles.same_counts(before, after)
    and has_sides(before, old_split, :selected, :partner)
    and has_sides(after, split, :partner, :selected)
    and depth_at(before, old_split) == depth_at(after, split)
    and before[..old_split].count_of(:anchor) == after[..split].count_of(:anchor)
}

proof fn only_selections_cross(
  before: [Role],
  old_split: Int,
  after: [Role],
  split: Int,
  new_index: [Int],
) {
  require crosses(before, old_split, after, split), roles.is_matching(before, after, new_index)
  claim every at in 0..before.size {
    ((at < old_split) == (new_index[at] < split)) == (before[at] is :other | :anchor)
  } by {
    if before[at] is :other | :anchor {
      rank_tells_side(before, at, old_split)
      rank_tells_side(after, new_index[at], split)
    }
  }
}

// In a transfer, the target's items before the gap follow what's left of the source, and the rest
// keep their joined indexes.
proof fn opens_the_gap(
  before: [Role],
  old_split: Int,
  after: [Role],
  split: Int,
  gap: Int,
  new_index: [Int],
) {
  require crosses(before, old_split, after, split), roles.is_matching(before, after, new_index)
  require 0 <= gap <= before.size - old_split, split <= old_split
  require every at in old_split..before.size { before[at] == :other }
  require layout.is_block(after, split + gap, old_split + gap)
  claim every at in old_split..before.size {
    new_index[at] == if at < old_split + gap { at - old_split + split } else { at }
  }

  prove every at in 0..=after.size {
    depth_at(after, at) == min(at, split + gap) + max(at - old_split - gap, 0)
  }

  prove every at in old_split..before.size {
    new_index[at] == if at < old_split + gap { at - old_split + split } else { at }
  } by {
    prove depth_at(after, new_index[at]) == depth_at(before, at)
  }
}
