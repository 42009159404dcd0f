import reorder { Exchanged, Side }
import ./calls
import ./items { Item }
import ./pictures { describe, describe_both, items_in, made }

fn swapped_between(source: Str, target: Str) -> Text {
  describe_both(calls.swap_between(items_in(source), items_in(target)))
}

test "selections of one size trade places between lists, and nothing else moves" {
  expect swapped_between("Ab1C", "wXY2") == "Xb1Y/wAC2"
}

test "a larger selection's extra items follow the last one that got a place" {
  expect swapped_between("aBc", "XwY") == "aXYc/Bw"
  expect swapped_between("aBc", "XwYZ1") == "aXYZc/Bw1"
  expect swapped_between("AbCdE", "XwYv") == "XbYd/AwCEv"
}

test "a swap between lists maps every item, locked or not" {
  expect calls.swap_between(items_in("A1B"), items_in("2Xy")) == :moved(Exchanged {
    source: Side {
      items: items_in("X1"),
      selection: [0],
      new_place: [:target(1), :source(1), :target(2)],
    },
    target: Side {
      items: items_in("2ABy"),
      selection: [1, 2],
      new_place: [:target(0), :source(0), :target(3)],
    },
  })
}

test "a swap between lists that can't be made says why" {
  expect swapped_between("ab", "") == "unchanged: nothing_selected"
  expect swapped_between("Ab", "xy") == "blocked: nothing_to_swap_with"
  expect swapped_between("ab", "Xy") == "blocked: nothing_to_swap_with"
  expect swapped_between("A!", "Xy") == "blocked: selected_item_is_locked"
  expect swapped_between("Ab", "X!") == "blocked: selected_item_is_locked"
}

test "the tests of a swap are told which list an item is in" {
  outcome = reorder.swap_between(
    [10, 11],
    [20, 21],
    (place, _) => place is :source(0) | :target(1),
    (place, _) => place is :source(1) | :target(0),
  )
  expect outcome == :moved(Exchanged {
    source: Side { items: [21, 11], selection: [0], new_place: [:target(1), :source(1)] },
    target: Side { items: [20, 10], selection: [1], new_place: [:target(0), :source(0)] },
  })
}

// `selected` and `partners` list the items on each side of the swap.
fn swapped_within(picture: Str, selected: Str, partners: Str) -> Text {
  list = items_in(picture).map(item => Item { ..item, is_selected: selected.has(u8(item.id)) })
  describe(calls.swap_within(list, list.filter(item => partners.has(u8(item.id)))))
}

test "selections of one size trade places within a list, and nothing else moves" {
  expect swapped_within("AmB1XnY", "AB", "XY") == "XmY1AnB"
  expect swapped_within("AXYB", "AB", "XY") == "XABY"
}

test "selections of different sizes swap around locked items" {
  expect swapped_within("ABCmX", "ABC", "X") == "XmABC"
  expect swapped_within("AB1CmX2n", "ABC", "X") == "Xm1ABC2n"
}

test "extra partners flow around a lock, and the new selection leaves the partners out" {
  expect calls.swap_within(items_in("A1xmy"), items_in("xy")) == made("x1yAm", [3], [3, 1, 0, 4, 2])
}

test "a second swap of different sizes doesn't undo the first" {
  expect swapped_within("AmBnX", "AB", "X") == "XmnAB"
  expect swapped_within("XmnAB", "AB", "X") == "ABmnX"
}

test "a swap within a list that can't be made says why" {
  expect swapped_within("ab", "", "") == "unchanged: nothing_selected"
  expect swapped_within("Ab", "A", "") == "blocked: nothing_to_swap_with"
  expect swapped_within("aX", "", "X") == "blocked: nothing_to_swap_with"
  expect swapped_within("ABX", "AB", "BX") == "blocked: selections_overlap"
  expect swapped_within("A1", "A", "1") == "blocked: selected_item_is_locked"
  expect swapped_within("1X", "1", "X") == "blocked: selected_item_is_locked"
}
