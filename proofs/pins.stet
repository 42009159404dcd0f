// Why filling the positions around the pins' slots gives the results that rules.stet describes.
part of reorder

spec fn pin_count(holds: [Hold]) -> Int {
  holds.count_of(:pinned_to_start) + holds.count_of(:pinned_to_end)
}

// The nth pin's slot is the nth anchor.
spec fn is_slot(holds: [Hold], pin: Int, slots: [Role], to: Int) -> Bool {
  0 <= pin < holds.size
    and 0 <= to < slots.size
    and slots[to] == :anchor
    and slots[..to].count_of(:anchor) == pin_count(holds[..pin])
}

// Each pin of one list has its slot at the index that it needs.
spec fn has_slots(holds: [Hold], slots: [Role]) -> Bool {
  slots.count_of(:anchor) == pin_count(holds) and every at in 0..holds.size {
    not is_pin(holds[at]) or is_slot(holds, at, slots, needed_index(holds, slots.size, at))
  }
}

// When the lists are joined, the pins that are tied to the place where they meet move with it.
spec fn joined_needed_index(holds: [Hold], old_split: Int, split: Int, pin: Int) -> Int {
  require 0 <= pin < holds.size

  if (holds[pin] == :pinned_to_end) == (pin < old_split) { pin + split - old_split } else { pin }
}

spec fn has_joined_slots(holds: [Hold], old_split: Int, slots: [Role], split: Int) -> Bool {
  slots.size == holds.size
    and 0 <= old_split <= holds.size
    and 0 <= split <= slots.size
    and slots.count_of(:anchor) == pin_count(holds)
    and slots[..split].count_of(:anchor) == pin_count(holds[..old_split])
    and every at in 0..holds.size {
      not is_pin(holds[at])
        or is_slot(holds, at, slots, joined_needed_index(holds, old_split, split, at))
    }
}

proof fn slots_join(holds: [Hold], old_split: Int, ours: [Role], theirs: [Role]) {
  require 0 <= old_split <= holds.size, ours.size + theirs.size == holds.size
  require has_slots(holds[..old_split], ours), has_slots(holds[old_split..], theirs)
  claim has_joined_slots(holds, old_split, ours + theirs, ours.size)

  prove every at in 0..holds.size {
    if is_pin(holds[at]) {
      is_slot(holds, at, ours + theirs, joined_needed_index(holds, old_split, ours.size, at))
    }
  }
}

spec fn anchors_are_pins(before: [Role], holds: [Hold]) -> Bool {
  before.size == holds.size
    and every at in 0..holds.size { (before[at] == :anchor) == is_pin(holds[at]) }
}

proof fn anchors_count_pins(before: [Role], holds: [Hold]) {
  require anchors_are_pins(before, holds)
  claim every at in 0..=holds.size { before[..at].count_of(:anchor) == pin_count(holds[..at]) }
  claim before.count_of(:anchor) == pin_count(holds)
}

// A matching gives the nth pin the nth anchor, and that is its slot.
proof fn pins_reach_slots(
  before: [Role],
  holds: [Hold],
  old_split: Int,
  slots: [Role],
  after: [Role],
  split: Int,
  new_index: [Int],
) {
  require anchors_are_pins(before, holds), has_joined_slots(holds, old_split, slots, split)
  require roles.same_anchors(slots, after), roles.is_matching(before, after, new_index)
  claim every at in 0..holds.size {
    if is_pin(holds[at]) {
      new_index[at] == joined_needed_index(holds, old_split, split, at)
    }
  } by {
    roles.match_is_unique(
      before,
      at,
      after,
      new_index[at],
      joined_needed_index(holds, old_split, split, at),
    )
  }

  anchors_count_pins(before, holds)
  prove every at in 0..=slots.size {
    slots[..at].count_of(:anchor) == after[..at].count_of(:anchor)
  }
}

// Each of the two lists has as many slots as it had pins.
spec fn has_same_pins(before: [Role], old_split: Int, slots: [Role], split: Int) -> Bool {
  slots.size == before.size
    and 0 <= old_split <= before.size
    and 0 <= split <= slots.size
    and slots.count_of(:anchor) == before.count_of(:anchor)
    and slots[..split].count_of(:anchor) == before[..old_split].count_of(:anchor)
}

proof fn sides_have_counts(before: [Role], old_split: Int) {
  require has_sides(before, old_split, :selected, :partner)
  claim old_split
    == before.count_of(:selected)
      + depth_at(before, old_split)
      + before[..old_split].count_of(:anchor)
  claim before[..old_split].count_of(:selected) == before.count_of(:selected)
  claim before[..old_split].count_of(:partner) == 0
  claim before.count_of(:partner) <= before.size - old_split

  prove before[..old_split].count_of(:partner) == 0 and before[old_split..].count_of(:selected) == 0

  roles.counts_add_up(before[..old_split])
}

proof fn counts_tell_sides(after: [Role], split: Int) {
  require 0 <= split <= after.size, after[..split].count_of(:selected) == 0
  require after[..split].count_of(:partner) == after.count_of(:partner)
  claim has_sides(after, split, :partner, :selected)
}

// In a swap, the source's part of the traded layout just fills the source's free positions.
proof fn trading_crosses(
  before: [Role],
  old_split: Int,
  slots: [Role],
  free: [Role],
  after: [Role],
  split: Int,
) {
  require has_sides(before, old_split, :selected, :partner),
    has_same_pins(before, old_split, slots, split)
  require split == old_split - before.count_of(:selected) + before.count_of(:partner)
  require is_swap_layout(before, free),
    layout.is_filled(slots, free, after),
    roles.same_counts(before, after)
  claim crosses(before, old_split, after, split)

  sides_have_counts(before, old_split)
  prove layout.starts_with_trade(
    before[..old_split],
    before.count_of(:selected),
    before.count_of(:partner),
    free,
  )
  prove layout.free_index(slots, split) == place_start(before, old_split)
  prove layout.has_free_counts(slots, split, free, after)
  counts_tell_sides(after, split)
}

proof fn block_has_counts(free: [Role], from: Int, to: Int, at: Int) {
  require layout.is_block(free, from, to), 0 <= from <= to, 0 <= at <= min(to, free.size)
  claim depth_at(free, at) == min(at, from) and free[..at].count_of(:selected) == max(at - from, 0)

  if at > 0 { block_has_counts(free, from, to, at - 1) }
}

// In a transfer, the source's free positions are used up before the selected items begin.
proof fn block_crosses(
  before: [Role],
  old_split: Int,
  slots: [Role],
  free: [Role],
  after: [Role],
  split: Int,
  depth: Int,
) {
  require has_sides(before, old_split, :selected, :other),
    has_same_pins(before, old_split, slots, split)
  require split == old_split - before.count_of(:selected), depth_at(before, old_split) <= depth
  require layout.is_block(free, depth, depth + before.count_of(:selected))
  require layout.is_filled(slots, free, after), roles.same_counts(before, after)
  claim crosses(before, old_split, after, split)

  sides_have_counts(before, old_split)
  prove before.count_of(:partner) == 0
  prove layout.has_free_counts(slots, split, free, after)
  block_has_counts(free, depth, depth + before.count_of(:selected), layout.free_index(slots, split))
  counts_tell_sides(after, split)
}

// Pins may split a block, but no `other` item comes between its selected items.
proof fn block_has_one_depth(slots: [Role], free: [Role], after: [Role], from: Int, to: Int) {
  require layout.is_block(free, from, to), 0 <= from <= to, layout.is_filled(slots, free, after)
  claim every at in 0..after.size {
    if after[at] == :selected { depth_at(after, at) == from }
  } by {
    block_has_counts(free, from, to, layout.free_index(slots, at))
  }
}
