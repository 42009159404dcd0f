// Works out where the pinned items go when their lists change size.
part of reorder

// A layout that has an anchor at each pin's slot and `other` everywhere else, or else the old
// position of the first pin that can't be kept.
type PinPlan<Position> = fits(List<Role>) | no_room(Position)

// Plans for two lists that are joined end to end. The source ends at `old_split` before the move,
// and at `split` after it.
fn plan_pins(holds: [Hold], old_split: Int, split: Int) -> PinPlan<Place> {
  proved require 0 <= old_split <= holds.size and 0 <= split <= holds.size
  claim match result {
    :fits(slots) => has_joined_slots(holds, old_split, slots, split)
    :no_room(pin) => is_to_blame(holds, old_split, split, pin)
  }

  ours = match plan_list(holds[..old_split], split) {
    :fits(slots) => slots
    :no_room(at) => return :no_room(:source(at))
  }

  theirs = match plan_list(holds[old_split..], holds.size - split) {
    :fits(slots) => slots
    :no_room(at) => return :no_room(:target(at))
  }

  proof slots_join(holds, old_split, ours, theirs)
  :fits(ours + theirs)
}

fn plan_list(holds: [Hold], new_size: Size) -> PinPlan<Int> {
  claim match result {
    :fits(slots) => slots.size == new_size and has_room(holds, new_size) and has_slots(holds, slots)
    :no_room(pin) => is_first_without_room(holds, new_size, pin)
  }

  var slots = List<Role>()
  slots.reserve(new_size)
  for at, hold in holds {
    invariant slots.size <= new_size and slots.count_of(:anchor) == pin_count(holds[..at])
    invariant every i in 0..at { has_room_for(holds, new_size, i) }
    invariant every i in 0..at {
      not is_pin(holds[i]) or is_slot(holds, i, slots, needed_index(holds, new_size, i))
    }

    invariant slots.size == 0 or any i in 0..at {
      is_pin(holds[i]) and needed_index(holds, new_size, i) == slots.size - 1
    }

    needed = match hold {
      :unlocked | :loosely_locked => continue
      :pinned_to_start => at
      :pinned_to_end => new_size - (holds.size - at)
    }

    // The slots so far end with the pin before this one.
    if not (slots.size <= needed < new_size) { return :no_room(at) }
    slots.grow_to(needed, :other)
    slots.push(:anchor)
  }

  slots.grow_to(new_size, :other)
  :fits(slots)
}
