// Why filling the positions around the pins' slots gives the results that rules.stet describes.
part of reorder

spec fn pin_count(holds: [Hold]) -> Int {
  holds.count_of(:pinned_to_start) + holds.count_of(:pinned_to_end)
}

// The nth pin's slot is the nth anchor.
spec fn is_slot(holds: [Hold], pin: Int, slots: [Role], to: Int) -> Bool {
  0 <= pin < holds.size
    and 0 <= to < slots.size
    and slots[to] == :anchor
    and slots[..to].count_of(:anchor) == pin_count(holds[..pin])
}

// Each pin of one list has its slot at the index that it needs.
spec fn has_slots(holds: [Hold], slots: [Role]) -> Bool {
  slots.count_of(:anchor) == pin_count(holds) and every at in 0..holds.size {
    not is_pin(holds[at]) or is_slot(holds, at, slots, needed_index(holds, slots.size, at))
  }
}

// When the lists are joined, the pins that are tied to the place where they meet move with it.
spec fn joined_needed_index(holds: [Hold], old_split: Int, split: Int, pin: Int) -> Int {
  require 0 <= pin < holds.size

  if (holds[pin] == :pinned_to_end) == (pin < old_split) { pin + split - old_split } else { pin }
}

spec fn has_joined_slots(holds: [Hold], old_split: Int, slots: [Role], split: Int) -> Bool {
  slots.size == holds.size
    and 0 <= old_split <= holds.size
    and 0 <= split <= slots.size
    and slots.count_of(:anchor) == pin_count(holds)
    and slots[..split].count_of(:anchor) == pin_count(holds[..old_split])
    and every at in 0..holds.size {
      not is_pin(holds[at])
        or is_slot(holds, at, slots, joined_needed_index(holds, old_split, split, at))
    }
}

proof fn slots_join(holds: [Hold], old_split: Int, ours: [Role], theirs: [Role]) {
  require 0 <= old_split <= holds.size, ours.size + theirs.size == holds.size
  require has_slots(holds[..old_split], ours), has_slots(holds[old_split..], theirs)
  claim has_joined_slots(holds, old_split, ours + theirs, ours.size)

  prove every at in 0..holds.size {
    if is_pin(holds[at]) {
      is_slot(holds, at, ours + theirs, joined_needed_index(holds, old_split, ours.size, at))
    }
  }
}

spec fn anchors_are_pins(before: [Role], holds: [Hold]) -> Bool {
  before.size == holds.size
    and every at in 0..holds.size { (before[at] == :anchor) == is_pin(holds[at]) }
}

proof fn anchors_count_pins(before: [Role], holds: [Hold]) {
  require anchors_are_pins(before, holds)
  claim every at in 0..=holds.size { before[..at].count_of(:anchor) == pin_count(holds[..at]) }
  claim before.count_of(:anchor) == pin_count(holds)
}

// A matching gives the nth pin the nth anchor, and that is its slot.
proof fn pins_reach_slots(
  before: [Role],
  holds: [Hold],
  old_split: Int,
  slots: [Role],
  after: [Role],
  split: Int,
  new_index: [Int],
) {
  require anchors_are_pins(before, holds), has_joined_slots(holds, old_split, slots, split)
  require roles.same_anchors(slots, after), roles.is_matching(before, after, new_index)
  claim every at in 0..holds.size {
    if is_pin(holds[at]) {
      new_index[at] == joined_needed_index(holds, old_split, split, at)
    }
  } by {
    roles.match_is_unique(
      before,
      at,
      after,
      new_index[at],
      joined_needed_index(holds, old_split, split, at),
    )
  }

  anchors_count_pins(before, holds)
  prove every at in 0..=slots.size {
    slots[..at].count_of(:anchor) == after[..at].count_of(:anchor)
  }
}
