import ./calls
import ./items { Kind, Movable, items_of, small_lists }
import ./pictures { items_in, made, moved }

test "the selection starts at the index, where a drop lands short" {
  expect calls.move(items_in("aBcDef"), :to_index(3)) == made("aceBDf", [3, 4], [0, 3, 1, 4, 2, 5])
  expect moved("aBcDef", :drop(3)) == "acBDef"
}

test "a selection moves up to an index" {
  expect calls.move(items_in("abcDeF"), :to_index(1)) == made("aDFbce", [1, 2], [0, 3, 4, 1, 5, 2])
  expect moved("abcDeF", :to_index(0)) == "DFabce"
}

test "a selection that just fits, or doesn't, goes to the end" {
  index = each(3, 4, 5, 9999, 9223372036854775807)
  expect calls.move(items_in("AbCde"), :to_index(index)) == made("bdeAC", [3, 4], [3, 0, 4, 1, 2])
}

test "the selection closes up behind a first item that's at the index already" {
  expect calls.move(items_in("aBcD"), :to_index(1)) == made("aBDc", [1, 2], [0, 1, 3, 2])
  expect calls.move(items_in("aB1cD"), :to_index(1)) == made("aB1Dc", [1, 3], [0, 1, 2, 4, 3])
}

test "a selection that's already there says so" {
  expect moved("aBCd", :to_index(1)) == "unchanged: already_there"
  expect moved("abCD", :to_index(9)) == "unchanged: already_there"
  expect moved("ABC", :to_index(2)) == "unchanged: already_there"
}

test "a negative index is refused before any other reason" {
  expect moved(each("aBc", "aB1Cd", "abc", "a!", ""), :to_index(each(-1, Int.min_value())))
    == "blocked: no_such_gap"
}

test "a move to an index needs a selection" {
  expect moved("abc", :to_index(1)) == "unchanged: nothing_selected"
  expect moved("", :to_index(0)) == "unchanged: nothing_selected"
}

test "the index counts locked items, and the selection flows around them" {
  expect moved("A1bCde", :to_index(3)) == "b1dACe"
  expect moved("ABc1de", :to_index(2)) == "cdA1Be"
}

test "a selection can't start at a locked item's index" {
  expect moved(each("Ab1cd", "Ab1c", "ab1Cd", "ab1cD", "aB1Cd"), :to_index(2))
    == "blocked: locks_in_the_way"
  expect moved(each("1aB", "1Ab"), :to_index(0)) == "blocked: locks_in_the_way"
  expect moved("a1b", :to_index(1)) == "unchanged: nothing_selected"
  expect moved("!1b", :to_index(1)) == "blocked: selected_item_is_locked"
}

test "locked indexes don't count as room" {
  expect moved("ABcd1", :to_index(3)) == "cdAB1"
  expect moved("Ab1", :to_index(2)) == "bA1"
  expect moved("ABc1d", :to_index(3)) == "cdA1B"
}

test "a selection that's sent to a lock at the end stops before it, and is then already there" {
  expect calls.move(items_in("A1b2"), :to_index(3)) == made("b1A2", [2], [2, 1, 0, 3])
  expect moved("b1A2", :to_index(3)) == "unchanged: already_there"
}

test "a selection that starts at the index is already there, even if locks split it" {
  expect calls.move(items_in("ABc1de"), :to_index(2)) == made("cdA1Be", [2, 4], [2, 4, 0, 3, 1, 5])
  expect moved("cdA1Be", :to_index(2)) == "unchanged: already_there"
  expect moved("aB1Cd", :to_index(1)) == "unchanged: already_there"
  expect moved("1aBC2", :to_index(2)) == "unchanged: already_there"
}

test "a selection that only locks keep from the very end is already there" {
  expect moved("Ab1", :to_index(9999)) == "bA1"
  expect moved("bA1", :to_index(each(1, 2, 9999))) == "unchanged: already_there"
}

test "a lock isn't in the way at an index where the selection has no room" {
  expect moved("A1B", :to_index(each(0, 1, 2))) == "unchanged: already_there"
}

// The selection starts at the index, or else has no room and goes where a move to the end puts it.
// Only a lock at an index with room is in the way, and asking again finds the selection there.
fn check_rules(kinds: [Kind]) {
  items = items_of(kinds)
  for index in 0..=items.size {
    outcome = calls.move(items, :to_index(index))
    has_room =
      items[index..].count(item => not item.is_locked()) >= items.count(item => item.is_selected)
    if not has_room {
      expect outcome == match calls.move(items, :to_end) {
        :blocked(:locks_in_the_way) => :unchanged(:already_there)
        same => same
      }
    }

    if outcome is :blocked(:locks_in_the_way) { expect has_room and items[index].is_locked() }
    if outcome is :unchanged(:already_there) {
      expect (items.find_where(item => item.is_selected) == index) == has_room
    }

    if outcome is :moved(list) {
      expect (list.selection[0] == index) == has_room
      expect calls.move(list.items, :to_index(index)) is :unchanged(:already_there)
    }
  }
}

test "the rules hold at every index of every short list" {
  for kinds in small_lists(6) { check_rules(kinds) }
}

test "the rules hold at every index of a longer list" (kinds: List<Movable>) {
  check_rules(kinds.map(kind => kind))
}
