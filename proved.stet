// A generic function is proved for the types and closures that the package gives it, and this file
// gives it the most general ones. Each test looks its answer up by position in a list that may hold
// anything, so it stands for any test that a caller could write. Users can't import this file.
import ./reorder { Move, Outcome, Reordered }

pub fn move(
  items: [Int],
  selected: [Bool],
  locked: [Bool],
  wanted: Move,
) -> Outcome<Reordered<Int>> {
  reorder.move(
    items,
    (at, _) => selected.get(at) == true,
    (at, _) => locked.get(at) == true,
    wanted,
  )
}
