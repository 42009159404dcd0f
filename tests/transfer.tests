import reorder { Exchanged, Side }
import ./calls
import ./pictures { describe_both, items_in }

fn transferred(source: Str, target: Str, gap: Int) -> Text {
  describe_both(calls.transfer(items_in(source), items_in(target), gap))
}

test "the selection lands in the gap, in order" {
  expect transferred("aBcD", "xy", 0) == "ac/BDxy"
  expect transferred("aBcD", "xy", 1) == "ac/xBDy"
  expect transferred("aBcD", "xy", 2) == "ac/xyBD"
  expect transferred("AB", "", 0) == "/AB"
}

test "locked items stay in their lists, and shift like any others" {
  expect transferred("Ab1c", "2x", 0) == "b1c/A2x"
}

test "locked items close up behind a selection that leaves for an empty list" {
  expect calls.transfer(items_in("1A2"), [], 0) == :moved(Exchanged {
    source: Side {
      items: items_in("12"),
      selection: [],
      new_place: [:source(0), :target(0), :source(1)],
    },
    target: Side { items: items_in("A"), selection: [0], new_place: [] },
  })
}

test "a transfer that can't be made says why" {
  expect transferred("ab", "xy", 1) == "unchanged: nothing_selected"
  expect transferred("A!", "xy", 1) == "blocked: selected_item_is_locked"
  expect transferred("Ab", "xy", each(-1, 3, Int.min_value(), Int.max_value()))
    == "blocked: no_such_gap"
}

test "the items of both lists are mapped to their new places" {
  outcome = reorder.transfer([10, 11, 12], (at, _) => at == 1, (_, _) => false, [20, 21], 1)
  expect outcome == :moved(Exchanged {
    source: Side {
      items: [10, 12],
      selection: [],
      new_place: [:source(0), :target(1), :source(1)],
    },
    target: Side { items: [20, 11, 21], selection: [1], new_place: [:target(0), :target(2)] },
  })
}
