import reorder { Move, Outcome, Reordered }
import ./items { Item, Kind, Movable, items_of, small_lists }
import ./pictures { describe, is_locked, is_selected }

fn outcome_of(picture: Str, wanted: Move) -> Outcome<Reordered<Char>> {
  reorder.move(picture.char_list(), (_, c) => is_selected(c), (_, c) => is_locked(c), wanted)
}

fn moved_to(picture: Str, index: Int) -> Text { describe(outcome_of(picture, :to_index(index))) }

fn made(picture: Str, selection: [Int], new_index: [Int]) -> Outcome<Reordered<Char>> {
  :moved(Reordered { items: picture.char_list(), selection, new_index })
}

test "the selection starts at the index, where a drop lands short" {
  expect outcome_of("aBcDef", :to_index(3)) == made("aceBDf", [3, 4], [0, 3, 1, 4, 2, 5])
  expect describe(outcome_of("aBcDef", :drop(3))) == "acBDef"
}

test "a selection moves up to an index" {
  expect outcome_of("abcDeF", :to_index(1)) == made("aDFbce", [1, 2], [0, 3, 4, 1, 5, 2])
  expect moved_to("abcDeF", 0) == "DFabce"
}

test "a selection that just fits, or doesn't, goes to the end" {
  index = each(3, 4, 5, 9999, 9223372036854775807)
  expect outcome_of("AbCde", :to_index(index)) == made("bdeAC", [3, 4], [3, 0, 4, 1, 2])
}

test "the selection closes up behind a first item that's at the index already" {
  expect outcome_of("aBcD", :to_index(1)) == made("aBDc", [1, 2], [0, 1, 3, 2])
  expect outcome_of("aB1cD", :to_index(1)) == made("aB1Dc", [1, 3], [0, 1, 2, 4, 3])
}

test "a selection that's already there says so" {
  expect moved_to("aBCd", 1) == "unchanged: already_there"
  expect moved_to("abCD", 9) == "unchanged: already_there"
  expect moved_to("ABC", 2) == "unchanged: already_there"
}

test "a negative index is refused before any other reason" {
  expect moved_to(each("aBc", "aB1Cd", "abc", "a!", ""), each(-1, Int.min_value()))
    == "blocked: no_such_gap"
}

test "a move to an index needs a selection" {
  expect moved_to("abc", 1) == "unchanged: nothing_selected"
  expect moved_to("", 0) == "unchanged: nothing_selected"
}

test "the index counts locked items, and the selection flows around them" {
  expect moved_to("A1bCde", 3) == "b1dACe"
  expect moved_to("ABc1de", 2) == "cdA1Be"
}

test "a selection can't start at a locked item's index" {
  expect moved_to(each("Ab1cd", "Ab1c", "ab1Cd", "ab1cD", "aB1Cd"), 2)
    == "blocked: locks_in_the_way"
  expect moved_to(each("1aB", "1Ab"), 0) == "blocked: locks_in_the_way"
  expect moved_to("a1b", 1) == "unchanged: nothing_selected"
  expect moved_to("!1b", 1) == "blocked: selected_item_is_locked"
}

test "locked indexes don't count as room" {
  expect moved_to("ABcd1", 3) == "cdAB1"
  expect moved_to("Ab1", 2) == "bA1"
  expect moved_to("ABc1d", 3) == "cdA1B"
}

test "a selection that starts at the index is already there, even if locks split it" {
  expect outcome_of("ABc1de", :to_index(2)) == made("cdA1Be", [2, 4], [2, 4, 0, 3, 1, 5])
  expect moved_to("cdA1Be", 2) == "unchanged: already_there"
  expect moved_to("aB1Cd", 1) == "unchanged: already_there"
  expect moved_to("1aBC2", 2) == "unchanged: already_there"
}

test "a selection that only locks keep from the very end is already there" {
  expect moved_to("Ab1", 9999) == "bA1"
  expect moved_to("bA1", each(1, 2, 9999)) == "unchanged: already_there"
}

test "a lock isn't in the way at an index where the selection has no room" {
  expect moved_to("A1B", each(0, 1, 2)) == "unchanged: already_there"
}

fn move_items(items: [Item], wanted: Move) -> Outcome<Reordered<Item>> {
  reorder.move(items, (_, item) => item.is_selected, (_, item) => item.is_locked(), wanted)
}

// The selection starts at the index, or else has no room and goes where a move to the end puts it.
// Only a lock at an index with room is in the way, and asking again finds the selection there.
fn check_rules(kinds: [Kind]) {
  items = items_of(kinds)
  for index in 0..=items.size {
    outcome = move_items(items, :to_index(index))
    has_room =
      items[index..].count(item => not item.is_locked()) >= items.count(item => item.is_selected)
    if not has_room {
      expect outcome == match move_items(items, :to_end) {
        :blocked(:locks_in_the_way) => :unchanged(:already_there)
        same => same
      }
    }

    if outcome is :blocked(:locks_in_the_way) { expect has_room and items[index].is_locked() }
    if outcome is :unchanged(:already_there) {
      expect (items.find_where(item => item.is_selected) == index) == has_room
    }

    if outcome is :moved(moved) {
      expect (moved.selection[0] == index) == has_room
      expect move_items(moved.items, :to_index(index)) is :unchanged(:already_there)
    }
  }
}

test "the rules hold at every index of every short list" {
  for kinds in small_lists(6) { check_rules(kinds) }
}

test "the rules hold at every index of a longer list" (kinds: List<Movable>) {
  check_rules(kinds.map(kind => kind))
}
