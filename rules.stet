// The terms that the claims in reorder.stet are written in. They come from the specification and
// call none of the code, which never runs them.
part of reorder

// The role of each item in a move within a list, given the answers of the caller's closures.
spec fn roles_by(selected: [Bool], locked: [Bool]) -> [Role] {
  require selected.size == locked.size

  range_list(0, selected.size).map(at => {
    if locked.get(at) == true {
      Role.anchor
    } else if selected.get(at) == true {
      Role.selected
    } else {
      Role.other
    }
  })
}

spec fn overlap(first: [Bool], second: [Bool]) -> Bool {
  any at in 0..first.size { first[at] and second.get(at) == true }
}

// No item is lost or copied: there are as many as before, and each is at an index of its own, which
// is the one that the mapping gives.
spec fn keeps_items<T: Exact>(items: [T], new_items: [T], new_index: [Int]) -> Bool {
  new_items.size == items.size
    and new_index.size == items.size
    and (every at in 0..items.size {
      0 <= new_index[at] < items.size and identical(new_items[new_index[at]], items[at])
    })
    and every j in 0..items.size {
      every i in 0..j { new_index[i] != new_index[j] }
    }
}

// Items that have the same role keep their order.
spec fn keeps_order(was: [Role], new_index: [Int]) -> Bool {
  new_index.size == was.size and every j in 0..was.size {
    every i in 0..j { was[i] != was[j] or new_index[i] < new_index[j] }
  }
}

spec fn keeps_locks(was: [Role], new_index: [Int]) -> Bool {
  new_index.size == was.size
    and every at in 0..was.size { was[at] != :anchor or new_index[at] == at }
}

// The selection lists the new indexes of just the items with this role, in ascending order.
spec fn selects(was: [Role], role: Role, new_index: [Int], selection: [Int]) -> Bool {
  new_index.size == was.size
    and (every at in selection { 0 <= at < was.size })
    and (every at in 0..was.size { selection.has(new_index[at]) == (was[at] == role) })
    and every k in 1..selection.size { selection[k - 1] < selection[k] }
}

// All the rules for a list that has been reordered.
spec fn is_faithful<T>(items: [T], was: [Role], moved: Reordered<T>) -> Bool {
  keeps_items(items, moved.items, moved.new_index)
    and keeps_order(was, moved.new_index)
    and keeps_locks(was, moved.new_index)
    and selects(was, :selected, moved.new_index, moved.selection)
    and any at in 0..items.size { moved.new_index[at] != at }
}

// What each move means: whether the `other` item at one index should end up before the selected
// item at another. Along with the rules above, this leaves only one possible result.
spec fn belongs_before(was: [Role], wanted: Move, other: Int, selected: Int) -> Bool {
  match wanted {
    :nudge_up => other < selected and any at in other + 1..selected { was.get(at) == :other }
    :nudge_down => other < selected or not any at in selected + 1..other { was.get(at) == :other }
    :to_start => false
    :to_end => true
    :drop(gap) => other < gap
    :gather => not any at in 0..other { was.get(at) == :selected }
    // The others fill the unlocked indexes before this one, for as long as they last.
    :to_index(index) => up_to(was, other).count_of(:other) < unlocked_count(up_to(was, index))
  }
}

// The roles at the indexes that are less than `end`.
spec fn up_to(was: [Role], end: Int) -> [Role] { was[..end.clamp(0, was.size)] }

spec fn unlocked_count(was: [Role]) -> Int { was.size - was.count_of(:anchor) }

spec fn does_move(was: [Role], wanted: Move, new_index: [Int]) -> Bool {
  new_index.size == was.size and every selected in 0..was.size {
    every other in 0..was.size {
      if was[selected] == :selected and was[other] == :other {
        (new_index[other] < new_index[selected]) == belongs_before(was, wanted, other, selected)
      }
    }
  }
}

// Leaving every item where it is gives what was asked for.
spec fn changes_nothing(was: [Role], wanted: Move) -> Bool {
  does_move(was, wanted, range_list(0, was.size))
}

spec fn without_locks(was: [Role]) -> [Role] {
  roles_by(was.map(role => role == :selected), was.map(_ => false))
}

// A gap has to be in the list. An index may be past its end.
spec fn is_in_range(size: Int, wanted: Move) -> Bool {
  match wanted {
    :drop(gap) => 0 <= gap <= size
    :to_index(index) => index >= 0
    else => true
  }
}

// What a nudge, a move to an end, a gather or a drop promises, if some items are selected and none
// of those is locked. The locks are blamed just if nothing moves, and something would without them.
spec fn is_outcome_of<T>(
  items: [T],
  was: [Role],
  wanted: Move,
  outcome: Outcome<Reordered<T>>,
) -> Bool {
  match outcome {
    :moved(moved) => is_faithful(items, was, moved) and does_move(was, wanted, moved.new_index)
    :unchanged(:already_there) =>
      changes_nothing(was, wanted) and changes_nothing(without_locks(was), wanted)
    :blocked(:locks_in_the_way) =>
      changes_nothing(was, wanted) and not changes_nothing(without_locks(was), wanted)
    else => false
  }
}

// What a move to an index promises for such a selection. The locks are blamed just if one has that
// very index, and the selection has room there.
spec fn is_outcome_at_index<T>(
  items: [T],
  was: [Role],
  index: Int,
  outcome: Outcome<Reordered<T>>,
) -> Bool {
  match outcome {
    :moved(moved) => is_faithful(items, was, moved)
      and does_move(was, :to_index(index), moved.new_index)
      and lands_at(was, index, moved)
      and settles_at(was, index, moved.selection)
    :unchanged(:already_there) =>
      changes_nothing(was, :to_index(index)) and (starts_at(was, index) or not fits_at(was, index))
    :blocked(:locks_in_the_way) => was.get(index) == :anchor and fits_at(was, index)
    else => false
  }
}

// From this index to the end, there's an unlocked index for each selected item.
spec fn fits_at(was: [Role], index: Int) -> Bool {
  0 <= index <= was.size and unlocked_count(was[index..]) >= was.count_of(:selected)
}

spec fn starts_at(was: [Role], index: Int) -> Bool {
  was.get(index) == :selected and not was[..index].has(:selected)
}

// The first selected item is at exactly this index, or the selection had no room and is at the end.
spec fn lands_at<T>(was: [Role], index: Int, moved: Reordered<T>) -> Bool {
  if fits_at(was, index) {
    moved.selection.first() == index
  } else {
    does_move(was, :to_end, moved.new_index)
  }
}

// Each selected item has as many others before it as a move to this index would put there.
spec fn is_settled(was: [Role], index: Int) -> Bool {
  every at in 0..was.size {
    if was[at] == :selected {
      was[..at].count_of(:other) == min(unlocked_count(up_to(was, index)), was.count_of(:other))
    }
  }
}

// The roles that the next call finds, given the same locks and the new selection.
spec fn reselected(was: [Role], selection: [Int]) -> [Role] {
  roles_by(range_list(0, was.size).map(at => selection.has(at)), was.map(role => role == :anchor))
}

// The selection wasn't settled at the index, and now it is. It has as many items as before, and
// none of them is locked. This is what a second call needs in order to find it already there.
spec fn settles_at(was: [Role], index: Int, selection: [Int]) -> Bool {
  now = reselected(was, selection)
  not is_settled(was, index)
    and is_settled(now, index)
    and (every role: Role { now.count_of(role) == was.count_of(role) })
    and every at in selection { was.get(at) != :anchor }
}

// Marks the items of a second selection as partners.
spec fn with_partners(was: [Role], partners: [Bool]) -> [Role] {
  range_list(0, was.size)
    .map(at => if partners.get(at) == true { Role.partner } else { was.get(at) else Role.other })
}

// The nth selected item and the nth partner are each other's counterparts. Any other item is its
// own.
spec fn are_counterparts(was: [Role], i: Int, j: Int) -> Bool {
  require 0 <= i < was.size, 0 <= j < was.size

  match was[i] {
    :selected => was[j] == :partner and was[..j].count_of(:partner) == was[..i].count_of(:selected)
    :partner => was[j] == :selected and was[..j].count_of(:selected) == was[..i].count_of(:partner)
    :other | :anchor => i == j
  }
}

// When both sides of a swap have the same number of items, each gets its counterpart's very index.
spec fn trades_places(was: [Role], new_index: [Int]) -> Bool {
  new_index.size == was.size and every i in 0..was.size {
    every j in 0..was.size { not are_counterparts(was, i, j) or new_index[i] == j }
  }
}

// The item at `i` goes to the place of the one at `j`. The nth item of one side of a swap takes the
// place of the other side's nth, or of its last if there is no nth. An `other` item keeps its own.
spec fn takes_place_of(was: [Role], i: Int, j: Int) -> Bool {
  require 0 <= i < was.size, 0 <= j < was.size

  match (was[i], was[j]) {
    (:selected, :partner) | (:partner, :selected) =>
      was[..j].count_of(was[j]) == min(was[..i].count_of(was[i]), was.count_of(was[j]) - 1)
    (:other, :other) => i == j
    else => false
  }
}

// Without this, a slip in `takes_place_of` could let some items land anywhere.
spec fn has_places_for_all(was: [Role]) -> Bool {
  every i in 0..was.size {
    was[i] == :anchor or any j in 0..was.size { takes_place_of(was, i, j) }
  }
}

// What a swap means for sides of any size: the items end up in the order of the places that they
// take. Those that share a place keep their order, so this leaves only one possible result.
spec fn does_swap(was: [Role], new_index: [Int]) -> Bool {
  new_index.size == was.size and has_places_for_all(was) and every i in 0..was.size {
    every j in 0..was.size {
      every later in 0..was.size {
        every earlier in 0..later {
          if takes_place_of(was, i, earlier) and takes_place_of(was, j, later) {
            new_index[i] < new_index[j]
          }
        }
      }
    }
  }
}

// The rules for two lists treat them as one, joined end to end. These are the roles in a plain
// move.
spec fn joined_roles(selected: [Bool], source_size: Int) -> [Role] {
  range_list(0, selected.size).map(at => {
    if selected.get(at) != true {
      Role.other
    } else if at < source_size {
      Role.selected
    } else {
      Role.partner
    }
  })
}

spec fn joined_mapping<T>(moved: Exchanged<T>) -> [Int] {
  (moved.source.new_place + moved.target.new_place).map(place => match place {
    :source(at) => at
    :target(at) => moved.source.items.size + at
  })
}

// Each item has a place in one of the new lists, and has changed lists just if it was selected.
spec fn only_selected_cross<T>(was: [Role], moved: Exchanged<T>) -> Bool {
  places = moved.source.new_place + moved.target.new_place
  places.size == was.size and every i in 0..was.size {
    match places[i] {
      :source(at) => 0 <= at < moved.source.items.size
        and (i < moved.source.new_place.size) == (was[i] is :other | :anchor)
      :target(at) => 0 <= at < moved.target.items.size
        and (i < moved.source.new_place.size) != (was[i] is :other | :anchor)
    }
  }
}

// All the rules for two lists that have exchanged items.
spec fn is_fair_exchange<T>(source: [T], target: [T], was: [Role], moved: Exchanged<T>) -> Bool {
  new_index = joined_mapping(moved)
  moved.source.new_place.size == source.size
    and only_selected_cross(was, moved)
    and keeps_items(source + target, moved.source.items + moved.target.items, new_index)
    and keeps_order(was, new_index)
    and selects(was, :partner, new_index, moved.source.selection)
    and selects(
      was,
      :selected,
      new_index,
      moved.target.selection.map(at => moved.source.items.size + at),
    )
}

spec fn is_pin(hold: Hold) -> Bool { hold is :pinned_to_start | :pinned_to_end }

// Marks the pins as anchors, for a pinned move.
spec fn with_pins(was: [Role], holds: [Hold]) -> [Role] {
  range_list(0, was.size).map(at => {
    if holds.get(at) is some(hold) and is_pin(hold) {
      Role.anchor
    } else {
      was.get(at) else Role.other
    }
  })
}

// Each of one list's pins is as far as it was from the end that it's pinned to.
spec fn keeps_pins<T>(holds: [Hold], side: Side<T>) -> Bool {
  side.new_place.size == holds.size and every at in 0..holds.size {
    match side.new_place[at] {
      :source(to) | :target(to) => match holds[at] {
        :pinned_to_start => to == at
        :pinned_to_end => side.items.size - to == holds.size - at
        :unlocked | :loosely_locked => true
      }
    }
  }
}

spec fn needed_index(holds: [Hold], new_size: Int, pin: Int) -> Int {
  require 0 <= pin < holds.size

  if holds[pin] == :pinned_to_end { pin + new_size - holds.size } else { pin }
}

// If the item is a pin, the index that it needs is in the new list, and is past those that the pins
// before it need.
spec fn has_room_for(holds: [Hold], new_size: Int, at: Int) -> Bool {
  require 0 <= at < holds.size

  needed = needed_index(holds, new_size, at)
  not is_pin(holds[at])
    or (0 <= needed < new_size and every earlier in 0..at {
      not is_pin(holds[earlier]) or needed_index(holds, new_size, earlier) < needed
    })
}

spec fn has_room(holds: [Hold], new_size: Int) -> Bool {
  every at in 0..holds.size { has_room_for(holds, new_size, at) }
}

spec fn is_first_without_room(holds: [Hold], new_size: Int, pin: Int) -> Bool {
  0 <= pin < holds.size
    and not has_room_for(holds, new_size, pin)
    and every at in 0..pin { has_room_for(holds, new_size, at) }
}

// This is the first pin that can't be kept if the source's size goes from `old_split` to `split`.
spec fn is_to_blame(holds: [Hold], old_split: Int, split: Int, pin: Place) -> Bool {
  0 <= old_split <= holds.size and match pin {
    :source(at) => is_first_without_room(holds[..old_split], split, at)
    :target(at) => has_room(holds[..old_split], split)
      and is_first_without_room(holds[old_split..], holds.size - split, at)
  }
}
