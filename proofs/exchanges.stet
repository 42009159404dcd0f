// Why two lists that are rearranged as one come apart in the right place.
part of reorder

// Apart from `other` and `anchor`, the layout has just one role on each side of the split.
spec fn has_sides(was: [Role], split: Int, first: Role, second: Role) -> Bool {
  0 <= split <= was.size and every at in 0..was.size {
    was[at] is :other | :anchor or was[at] == if at < split { first } else { second }
  }
}

// The layout has the selected items leave the source, the partners leave the target, and the rest
// stay. The source ends at `old_split` in `before`, and at `split` in `after`.
spec fn crosses(before: [Role], old_split: Int, after: [Role], split: Int) -> Bool {
  roles.same_counts(before, after)
    and has_sides(before, old_split, :selected, :partner)
    and has_sides(after, split, :partner, :selected)
    and depth_at(before, old_split) == depth_at(after, split)
    and before[..old_split].count_of(:anchor) == after[..split].count_of(:anchor)
}

proof fn only_selections_cross(
  before: [Role],
  old_split: Int,
  after: [Role],
  split: Int,
  new_index: [Int],
) {
  require crosses(before, old_split, after, split), roles.is_matching(before, after, new_index)
  claim every at in 0..before.size {
    ((at < old_split) == (new_index[at] < split)) == (before[at] is :other | :anchor)
  } by {
    if before[at] is :other | :anchor {
      roles.rank_tells_side(before, at, old_split)
      roles.rank_tells_side(after, new_index[at], split)
    }
  }
}

// Each of the two lists has as many slots as it had pins.
spec fn has_same_pins(before: [Role], old_split: Int, slots: [Role], split: Int) -> Bool {
  slots.size == before.size
    and 0 <= old_split <= before.size
    and 0 <= split <= slots.size
    and slots.count_of(:anchor) == before.count_of(:anchor)
    and slots[..split].count_of(:anchor) == before[..old_split].count_of(:anchor)
}

// A plain move has no slots, and no anchors that need them.
spec fn slots_suit(before: [Role], old_split: Int, slots: [Role]?, split: Int) -> Bool {
  if slots is some(anchors) {
    has_same_pins(before, old_split, anchors, split)
  } else {
    not before.has(:anchor)
  }
}

proof fn sides_have_counts(before: [Role], old_split: Int) {
  require has_sides(before, old_split, :selected, :partner)
  claim old_split
    == before.count_of(:selected)
      + depth_at(before, old_split)
      + before[..old_split].count_of(:anchor)
  claim before[..old_split].count_of(:selected) == before.count_of(:selected)
  claim before[..old_split].count_of(:partner) == 0
  claim before.count_of(:partner) <= before.size - old_split

  prove before[..old_split].count_of(:partner) == 0 and before[old_split..].count_of(:selected) == 0

  roles.counts_add_up(before[..old_split])
}

proof fn counts_tell_sides(after: [Role], split: Int) {
  require 0 <= split <= after.size, after[..split].count_of(:selected) == 0
  require after[..split].count_of(:partner) == after.count_of(:partner)
  claim has_sides(after, split, :partner, :selected)
}

// The items that end up in the source come first in `free`, and just fill the source's positions
// that aren't slots.
proof fn filling_crosses(
  before: [Role],
  old_split: Int,
  slots: [Role],
  free: [Role],
  after: [Role],
  split: Int,
) {
  spec end = depth_at(before, old_split) + before.count_of(:partner)

  require has_sides(before, old_split, :selected, :partner),
    has_same_pins(before, old_split, slots, split)
  require split == old_split - before.count_of(:selected) + before.count_of(:partner)
  require layout.is_filled(slots, free, after), roles.same_counts(before, after)
  require end <= free.size, depth_at(free, end) == depth_at(before, old_split)
  require free[..end].count_of(:partner) == before.count_of(:partner)

  claim crosses(before, old_split, after, split)

  sides_have_counts(before, old_split)
  prove layout.free_index(slots, split) == end
  prove layout.has_free_counts(slots, split, free, after)
  roles.counts_add_up(free[..end])
  counts_tell_sides(after, split)
}

proof fn block_has_counts(free: [Role], from: Int, to: Int, at: Int) {
  require layout.is_block(free, from, to), 0 <= from <= to, 0 <= at <= min(to, free.size)
  claim depth_at(free, at) == min(at, from) and free[..at].count_of(:selected) == max(at - from, 0)

  if at > 0 { block_has_counts(free, from, to, at - 1) }
}

// Pins may split a block, but no `other` item comes between its selected items.
proof fn block_has_one_depth(slots: [Role], free: [Role], after: [Role], from: Int, to: Int) {
  require layout.is_block(free, from, to), 0 <= from <= to, layout.is_filled(slots, free, after)
  claim every at in 0..after.size {
    if after[at] == :selected { depth_at(after, at) == from }
  } by {
    block_has_counts(free, from, to, layout.free_index(slots, at))
  }
}

// In a transfer with no pins, the target's items before the gap follow what's left of the source,
// and the rest keep their joined indexes.
proof fn opens_the_gap(
  before: [Role],
  old_split: Int,
  after: [Role],
  split: Int,
  gap: Int,
  new_index: [Int],
) {
  require crosses(before, old_split, after, split), roles.is_matching(before, after, new_index)
  require 0 <= gap <= before.size - old_split, split <= old_split
  require every at in old_split..before.size { before[at] == :other }
  require layout.is_block(after, split + gap, old_split + gap)
  claim every at in old_split..before.size {
    new_index[at] == if at < old_split + gap { at - old_split + split } else { at }
  }

  prove every at in 0..=after.size {
    depth_at(after, at) == min(at, split + gap) + max(at - old_split - gap, 0)
  }

  prove every at in old_split..before.size {
    new_index[at] == if at < old_split + gap { at - old_split + split } else { at }
  } by {
    prove depth_at(after, new_index[at]) == depth_at(before, at)
  }
}
