import reorder { Blocked, Exchanged, Side }
import ./calls
import ./items { Between, Kind, Movable, Pinned, items_of, small_lists }
import ./pictures { describe_both, items_in }

fn transferred(source: Str, target: Str, gap: Int) -> Pinned {
  calls.transfer_pinned(items_in(source), items_in(target), gap)
}

test "a pinned transfer keeps the pins of both lists, and maps every item" {
  expect transferred("aB1cDe", "x2yz", 1) == :moved(Exchanged {
    source: Side {
      items: items_in("ac1e"),
      selection: [],
      new_place: [:source(0), :target(2), :source(2), :source(1), :target(3), :source(3)],
    },
    target: Side {
      items: items_in("x2BDyz"),
      selection: [2, 3],
      new_place: [:target(0), :target(1), :target(4), :target(5)],
    },
  })
}

test "a plain transfer of the same lists shifts their locked items" {
  outcome = calls.transfer(items_in("aB1cDe"), items_in("x2yz"), 1)
  expect describe_both(outcome) == "a1ce/xBD2yz"
}

// A new case would break every caller that has an arm for each.
test "the plain calls' reasons don't include pins" {
  expect Blocked.all == [
    :no_such_gap,
    :selected_item_is_locked,
    :locks_in_the_way,
    :nothing_to_swap_with,
    :selections_overlap,
  ]
}

test "a selection that's sent to an end lands inside the pins there" {
  expect describe_both(transferred("1aBc$", "2x%", 0)) == "1ac$/2Bx%"
  expect describe_both(transferred("1aBc$", "2x%", 3)) == "1ac$/2xB%"
  expect describe_both(transferred("1AB$", "", 0)) == "1$/AB"
}

test "loosely locked items shift, and flow around the pins" {
  expect describe_both(transferred("A*1bc", "+2x", 0)) == "*b1c/A2+x"
  expect describe_both(transferred("A*bc", "+x", 0)) == "*bc/A+x"
}

test "a list that shrinks may have no room for a pin" {
  expect describe_both(transferred("Ab1c", "x", 0)) == "bc1/Ax"
  expect transferred("AB1c", "x", 0) == :blocked(:no_room_for_pin(:source(2)))
  expect transferred("A1$", "x", 0) == :blocked(:no_room_for_pin(:source(2)))
  expect transferred("$A", "x", 0) == :blocked(:no_room_for_pin(:source(0)))
}

test "the pins of a list that grows can't meet or change order" {
  expect transferred(each("A", "AB"), "%2", 0) == :blocked(:no_room_for_pin(:target(1)))
}

test "a transfer blames the first pin that can't be kept, if there's no other reason" {
  expect transferred("AB12", "%3", 0) == :blocked(:no_room_for_pin(:source(2)))
  expect transferred("AB12", "%3", each(-1, 3, Int.min_value(), Int.max_value()))
    == :blocked(:no_such_gap)
  expect transferred("AB!2", "%3", 0) == :blocked(:selected_item_is_locked)
  expect transferred("ab12", "%3", 0) == :unchanged(:nothing_selected)
}

fn swapped(source: Str, target: Str) -> Pinned {
  calls.swap_between_pinned(items_in(source), items_in(target))
}

test "a pinned swap keeps the pins of both lists, and maps every item" {
  expect swapped("A1bc$", "X2YZw%") == :moved(Exchanged {
    source: Side {
      items: items_in("X1YZbc$"),
      selection: [0, 2, 3],
      new_place: [:target(0), :source(1), :source(4), :source(5), :source(6)],
    },
    target: Side {
      items: items_in("A2w%"),
      selection: [0],
      new_place: [:source(0), :target(1), :source(2), :source(3), :target(2), :target(3)],
    },
  })
}

test "in a pinned swap, loosely locked items shift and the pins don't" {
  expect swapped("*A1b", "XY+%") == :moved(Exchanged {
    source: Side {
      items: items_in("*X1Yb"),
      selection: [1, 3],
      new_place: [:source(0), :target(0), :source(2), :source(4)],
    },
    target: Side {
      items: items_in("A+%"),
      selection: [0],
      new_place: [:source(1), :source(3), :target(1), :target(2)],
    },
  })
}

test "a swap blames the first pin that can't be kept, if there's no other reason" {
  expect swapped("A", "XY2") == :blocked(:no_room_for_pin(:target(2)))
  expect swapped("A$1", "XY2") == :blocked(:no_room_for_pin(:source(2)))
  expect swapped("A", "XY!") == :blocked(:selected_item_is_locked)
  expect swapped("AB12", "%3") == :blocked(:nothing_to_swap_with)
  expect swapped("ab12", "%3") == :unchanged(:nothing_selected)
}

fn agree(pinned: Pinned, plain: Between) -> Bool {
  match pinned {
    :moved(moved) => plain == :moved(moved)
    :unchanged(why) => plain == :unchanged(why)
    :blocked(why) => plain is :blocked(reason) and reason.name == why.name
  }
}

fn check_without_pins(source_kinds: [Kind], target_kinds: [Kind]) {
  source = items_of(source_kinds)
  target = items_of(target_kinds, source.size)
  for gap in -1..=target.size + 1 {
    expect agree(calls.transfer_pinned(source, target, gap), calls.transfer(source, target, gap))
  }

  expect agree(calls.swap_between_pinned(source, target), calls.swap_between(source, target))
}

test "with nothing pinned, short lists get the plain move's answer" {
  short = small_lists(3)
  for source in short {
    for target in short { check_without_pins(source, target) }
  }
}

test "with nothing pinned, longer lists get it too" (source: List<Movable>, target: List<Movable>) {
  check_without_pins(source.map(kind => kind), target.map(kind => kind))
}
