import reorder { Move }
import ./calls
import ./pictures { items_in, made, moved }

test "a nudge takes each selected item past one other" {
  expect moved("abCDeFg", :nudge_up) == "aCDbFeg"
  expect moved("abCDeFg", :nudge_down) == "abeCDgF"
}

test "a nudge hops over locked items" {
  expect moved("a12B", :nudge_up) == "B12a"
  expect moved("A1Bc", :nudge_down) == "c1AB"
}

test "a nudge over several locks maps each of them to itself" {
  expect calls.move(items_in("aB12c"), :nudge_down) == made("ac12B", [4], [0, 4, 2, 3, 1])
}

test "when part of a selection is at the end already, a nudge moves the rest" {
  expect moved("AbC", :nudge_up) == "ACb"
  expect moved("AbC1", :nudge_down) == "bAC1"
}

test "the opposite nudge isn't always an undo" {
  expect moved(moved("AbC", :nudge_up), :nudge_down) == "bAC"
}

test "a nudge with nowhere to go says why" {
  expect moved("ABc", :nudge_up) == "unchanged: already_there"
  expect moved("aBC", :nudge_down) == "unchanged: already_there"
  expect moved("1Ab", :nudge_up) == "blocked: locks_in_the_way"
  expect moved("aB1C", :nudge_down) == "blocked: locks_in_the_way"
}

test "a selection moves to either end" {
  expect moved("aBcDe", :to_start) == "BDace"
  expect moved("aBcDe", :to_end) == "aceBD"
}

test "a gap is counted with the selected items still in the list" {
  expect moved("AbcDeF", :drop(0)) == "ADFbce"
  expect moved("AbcDeF", :drop(2)) == "bADFce"
  expect moved("AbcDeF", :drop(3)) == "bcADFe"
  expect moved("AbcDeF", :drop(4)) == "bcADFe"
  expect moved("AbcDeF", :drop(6)) == "bceADF"
}

test "gathering leaves the first selected item where it is" {
  expect moved("aBcDeF", :gather) == "aBDFce"
  expect moved("aB1cD", :gather) == "aB1Dc"
}

test "items flow around the locked ones" {
  expect moved("0a1BcD2", :to_start) == "0B1Dac2"
  expect moved("0A1BcD2", :to_end) == "0c1ABD2"

  // A has to come between b and c, and only the position before the lock is between them.
  expect moved("Ab1c", :drop(3)) == "bA1c"
}

test "a gathered selection can still have a lock inside it" {
  expect calls.move(items_in("A1b2C"), :gather) == made("A1C2b", [0, 2], [0, 1, 4, 3, 2])
}

test "a drop just before a lock can land after it" {
  expect calls.move(items_in("a1bC"), :drop(1)) == made("a1Cb", [2], [0, 1, 3, 2])
}

test "a move that changes nothing says so" {
  expect moved("", :to_end) == "unchanged: nothing_selected"
  expect moved("a1b", :drop(1)) == "unchanged: nothing_selected"
  expect moved("AB1c", :to_start) == "unchanged: already_there"
  expect moved("ABC", :to_end) == "unchanged: already_there"
  expect moved("aBCd", :drop(each(1, 2, 3))) == "unchanged: already_there"
}

test "a move that is blocked says why" {
  expect moved(each("0Ab", "1Ab"), :to_start) == "blocked: locks_in_the_way"
  expect moved("bA1", :to_end) == "blocked: locks_in_the_way"
  expect moved(each("A1B", "aB1Cd"), :gather) == "blocked: locks_in_the_way"
  expect moved("aB1c", :drop(3)) == "blocked: locks_in_the_way"
  expect moved("aB!", :to_start) == "blocked: selected_item_is_locked"
}

test "a gap that isn't in the list is refused" {
  expect moved("aBc", :drop(each(-1, 4, Int.min_value(), Int.max_value())))
    == "blocked: no_such_gap"
}

test "equal items can be told apart by their indexes" {
  songs: List<Text> = ["intro", "theme", "waltz", "theme"]
  outcome = reorder.move(songs, (at, _) => at == 3, (at, _) => at == 0, :to_start)
  expect outcome == :moved(reorder.Reordered {
    items: ["intro", "theme", "theme", "waltz"],
    selection: [1],
    new_index: [0, 2, 3, 1],
  })
}

test "the moves in the README" {
  moves: List<Move> = [:nudge_up, :nudge_down, :to_start, :to_end, :gather, :drop(4), :to_index(3)]
  expect moves.map(wanted => moved("aB1cDe", wanted))
    == ["Ba1Dce", "ac1BeD", "BD1ace", "ac1eBD", "aB1Dce", "ac1BDe", "ac1BDe"]
}
