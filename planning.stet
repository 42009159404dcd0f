// Chooses the layout that each kind of move leads to.
part of reorder

fn is_out_of_range(size: Int, wanted: Move) -> Bool {
  match wanted {
    :drop(gap) => gap < 0 or gap > size
    :to_index(index) => index < 0
    :nudge_up | :nudge_down | :to_start | :to_end | :gather => false
  }
}

fn layout_after(before: [Role], wanted: Move) -> List<Role> {
  proved require is_in_range(before.size, wanted)
    and before.has(:selected)
    and not before.has(:partner)
  claim roles.same_counts(before, result) and roles.same_anchors(before, result)
  claim has_new_depths(before, wanted, result)
  claim if result == before { changes_nothing(before, wanted) } by {
    new_depths_do_move(before, wanted, before, range_list(0, before.size))
  }

  layout.at_depths(before, depths_after(before, layout.depths(before), wanted))
}

fn depths_after(before: [Role], depths: [Int], wanted: Move) -> List<Int> {
  proved require is_in_range(before.size, wanted) and before.has(:selected)
  proved require layout.are_depths(before, depths) and layout.fit(before, depths)
  claim layout.fit(before, result)
  claim every k in 0..depths.size { result[k] == depth_after(before, wanted, depths[k]) }

  deepest = count(before, :other)
  match wanted {
    :nudge_up => depths.map(depth => max(depth - 1, 0))
    :nudge_down => depths.map(depth => min(depth + 1, deepest))
    :to_start => List.filled(depths.size, 0)
    :to_end => List.filled(depths.size, deepest)
    :drop(gap) => List.filled(depths.size, count(before[..gap], :other))
    :gather => List.filled(depths.size, depths[0])
    :to_index(index) => List.filled(depths.size, min(unlocked_before(before, index), deepest))
  }
}

fn would_move_if_unlocked(before: [Role], wanted: Move) -> Bool {
  proved require is_in_range(before.size, wanted)
    and before.has(:selected)
    and not before.has(:partner)
  claim result != changes_nothing(without_locks(before), wanted)

  unlocked = layout.unanchored(before)
  after = layout_after(unlocked, wanted)
  prove unlocked == without_locks(before)
  proof same_layout_changes_nothing(unlocked, wanted, after, match_up(unlocked, after))
  after != unlocked
}

// The layout after a transfer, for two lists that are joined at `old_split`.
fn transferred(before: [Role], old_split: Int, leaving: Int, gap: Int) -> List<Role> {
  proved require has_sides(before, old_split, :selected, :other) and not before.has(:anchor)
  proved require leaving == before.count_of(:selected) and 0 <= gap <= before.size - old_split
  claim crosses(before, old_split, result, old_split - leaving)
  claim layout.is_block(result, old_split - leaving + gap, old_split + gap)

  prove before.count_of(:partner) == 0 and before.count_of(:anchor) == 0
  proof roles.counts_add_up(before)
  prove depth_at(before, old_split) == old_split - leaving
  layout.block(old_split - leaving + gap, leaving, before.size - old_split - gap)
}

// Trades each list's part of the layout by itself, so that no unselected item changes lists.
fn traded_between(before: [Role], old_split: Int, selected: Int, partners: Int) -> List<Role> {
  proved require has_sides(before, old_split, :selected, :partner) and not before.has(:anchor)
  proved require selected == before.count_of(:selected) and selected > 0
  proved require partners == before.count_of(:partner) and partners > 0
  claim crosses(before, old_split, result, old_split - selected + partners)
  claim layout.is_traded(before, selected, partners, result)
  claim if selected == partners { layout.is_flipped(before, result) }

  (ours, theirs) = (before[..old_split], before[old_split..])
  prove ours.count_of(:partner) == 0 and ours.count_of(:anchor) == 0
  prove theirs.count_of(:selected) == 0 and theirs.count_of(:anchor) == 0
  prove ours.count_of(:selected) == selected and theirs.count_of(:partner) == partners
  new_ours = layout.traded(ours, selected, partners)
  new_theirs = layout.traded(theirs, selected, partners)
  proof roles.counts_add_up(ours)
  proof roles.counts_add_up(theirs)
  proof roles.counts_add_up(new_ours)
  proof roles.counts_add_up(new_theirs)
  prove new_ours.size == old_split - selected + partners
  prove every role in new_ours { role is :other | :partner }
  prove every role in new_theirs { role is :other | :selected }

  // An even swap flips each list's part, so it flips the whole.
  prove if selected == partners { layout.is_flipped(ours, new_ours) }
  prove if selected == partners { layout.is_flipped(theirs, new_theirs) }
  proof trades_join(ours, theirs, selected, partners, new_ours, new_theirs)
  new_ours + new_theirs
}

// The layout after a pinned transfer, whose pins go where `slots` has its anchors.
fn transferred_around(before: [Role], old_split: Int, slots: [Role], gap: Int) -> List<Role> {
  spec split = old_split - before.count_of(:selected)

  proved require has_sides(before, old_split, :selected, :other)
    and 0 <= gap <= before.size - old_split
  proved require has_same_pins(before, old_split, slots, split)
  claim crosses(before, old_split, result, split) and roles.same_anchors(slots, result)
  claim has_new_depths(before, :drop(old_split + gap), result)

  depth = count(before[..old_split + gap], :other)
  free = layout.block(depth, count(before, :selected), count(before, :other) - depth)
  prove before.count_of(:partner) == 0
    and free.count_of(:partner) == 0
    and free.count_of(:anchor) == 0
  proof roles.counts_add_up(before)
  after = layout.around_anchors(slots, free)
  proof block_crosses(before, old_split, slots, free, after, split, depth)
  proof block_has_one_depth(slots, free, after, depth, depth + before.count_of(:selected))
  after
}
