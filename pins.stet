// Works out where the pinned items go when their lists change size.
part of reorder

// A layout that has `locked` wherever a pin has to go and `other` everywhere else, or else the old
// position of the first pin that can't be kept.
type PinPlan<Position> = fits(List<Role>) | no_room(Position)

// Plans for two lists that are joined end to end. The source ends at `old_split` before the move,
// and at `split` after it.
fn plan_pins(holds: [Hold], old_split: Int, split: Int) -> PinPlan<Place> {
  require 0 <= old_split <= holds.size, 0 <= split <= holds.size

  ours = match plan_list(holds[..old_split], split) {
    :fits(slots) => slots
    :no_room(at) => return :no_room(:source(at))
  }

  match plan_list(holds[old_split..], holds.size - split) {
    :fits(theirs) => :fits(ours + theirs)
    :no_room(at) => :no_room(:target(at))
  }
}

fn plan_list(holds: [Hold], new_size: Size) -> PinPlan<Int> {
  var slots = List<Role>()
  slots.reserve(new_size)
  for at, hold in holds {
    needed = match hold {
      :unlocked | :loosely_locked => continue
      :pinned_to_start => at
      :pinned_to_end => new_size - (holds.size - at)
    }

    // The slots so far end with the pin before this one.
    if not (slots.size <= needed < new_size) { return :no_room(at) }
    slots.grow_to(needed, :other)
    slots.push(:locked)
  }

  slots.grow_to(new_size, :other)
  :fits(slots)
}
