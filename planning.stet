// Chooses the layout that each kind of move leads to.
part of reorder

fn is_out_of_range(size: Int, wanted: Move) -> Bool {
  match wanted {
    :drop(gap) => gap < 0 or gap > size
    :to_index(index) => index < 0
    :nudge_up | :nudge_down | :to_start | :to_end | :gather => false
  }
}

fn layout_after(before: [Role], wanted: Move) -> List<Role> {
  proved require is_in_range(before.size, wanted)
    and before.has(:selected)
    and not before.has(:partner)
  claim roles.same_counts(before, result) and roles.same_anchors(before, result)
  claim has_new_depths(before, wanted, result)
  claim if result == before { changes_nothing(before, wanted) } by {
    new_depths_do_move(before, wanted, before, range_list(0, before.size))
  }

  layout.at_depths(before, depths_after(before, layout.depths(before), wanted))
}

fn depths_after(before: [Role], depths: [Int], wanted: Move) -> List<Int> {
  proved require is_in_range(before.size, wanted) and before.has(:selected)
  proved require layout.are_depths(before, depths) and layout.fit(before, depths)
  claim layout.fit(before, result)
  claim every k in 0..depths.size { result[k] == depth_after(before, wanted, depths[k]) }

  deepest = count(before, :other)
  match wanted {
    :nudge_up => depths.map(depth => max(depth - 1, 0))
    :nudge_down => depths.map(depth => min(depth + 1, deepest))
    :to_start => List.filled(depths.size, 0)
    :to_end => List.filled(depths.size, deepest)
    :drop(gap) => List.filled(depths.size, count(before[..gap], :other))
    :gather => List.filled(depths.size, depths[0])
    :to_index(index) => List.filled(depths.size, min(unlocked_before(before, index), deepest))
  }
}

fn would_move_if_unlocked(before: [Role], wanted: Move) -> Bool {
  proved require is_in_range(before.size, wanted)
    and before.has(:selected)
    and not before.has(:partner)
  claim result != changes_nothing(without_locks(before), wanted)

  unlocked = layout.unanchored(before)
  after = layout_after(unlocked, wanted)
  proof same_layout_changes_nothing(unlocked, wanted, after, match_up(unlocked, after))
  after != unlocked
}

// A move between lists is planned in the same way with or without pins, for two lists that are
// joined at `old_split`. The items that aren't anchors are laid out first, and then flow around the
// pins' slots. A plain move passes none for those, and skips that stage.
//
// A pinned move with nothing pinned gives the same answer, so the plain moves only keep a path of
// their own for speed. On a million Ints, `transfer` takes about 20 ms and `transfer_pinned` 35 ms.

fn layout_after_transfer(
  before: [Role],
  old_split: Int,
  leaving: Int,
  gap: Int,
  slots: [Role]?,
) -> List<Role> {
  spec split = old_split - leaving
  spec anchors = slots else before

  proved require has_sides(before, old_split, :selected, :other)
    and leaving == before.count_of(:selected)
  proved require slots_suit(before, old_split, slots, split) and 0 <= gap <= before.size - old_split
  claim crosses(before, old_split, result, split) and roles.same_anchors(anchors, result)
  claim has_new_depths(before, :drop(old_split + gap), result)
  claim if slots is none { layout.is_block(result, split + gap, old_split + gap) }

  // The others on each side of the gap only have to be counted if there may be pins among them.
  (above, below) = (before[..old_split + gap], before[old_split + gap..])
  (depth, rest) = if slots is none {
    (above.size - leaving, below.size)
  } else {
    (count(above, :other), count(below, :other))
  }

  prove before.count_of(:partner) == 0
  proof roles.counts_add_up(before)
  proof sides_have_counts(before, old_split)
  prove depth == above.count_of(:other) and depth + rest == before.count_of(:other)
  free = layout.block(depth, leaving, rest)
  prove free.count_of(:partner) == 0 and free.count_of(:anchor) == 0
  proof block_has_counts(free, depth, depth + leaving, depth_at(before, old_split))

  spec planned = free
  after = around_slots(free, slots)
  proof filling_crosses(before, old_split, anchors, planned, after, split)
  proof block_has_one_depth(anchors, planned, after, depth, depth + leaving)
  after
}

fn layout_after_swap(
  before: [Role],
  old_split: Int,
  selected: Int,
  partners: Int,
  slots: [Role]?,
) -> List<Role> {
  spec split = old_split - selected + partners
  spec anchors = slots else before

  proved require has_sides(before, old_split, :selected, :partner)
    and slots_suit(before, old_split, slots, split)
  proved require selected == before.count_of(:selected) and selected > 0
  proved require partners == before.count_of(:partner) and partners > 0
  claim crosses(before, old_split, result, split) and roles.same_anchors(anchors, result)
  claim every new_index: [Int] {
    if roles.is_matching(before, result, new_index) { does_swap(before, new_index) }
  }

  claim if slots is none and selected == partners { layout.is_flipped(before, result) }

  free = layout.traded(before, selected, partners)
  proof roles.counts_add_up(before)
  proof roles.counts_add_up(free)
  proof sides_have_counts(before, old_split)
  prove layout.starts_with_trade(before[..old_split], selected, partners, free)

  spec planned = free
  after = around_slots(free, slots)
  proof filling_crosses(before, old_split, anchors, planned, after, split)
  prove every new_index: [Int] {
    if roles.is_matching(before, after, new_index) { does_swap(before, new_index) }
  } by {
    trading_does_swap(before, anchors, planned, after, new_index)
  }

  after
}

fn around_slots(take free: List<Role>, slots: [Role]?) -> List<Role> {
  proved require free.count_of(:anchor) == 0
  proved require if slots is some(anchors) { free.size == anchors.size - anchors.count_of(:anchor) }

  if slots is some(anchors) { layout.around_anchors(anchors, free) } else { free }
}
