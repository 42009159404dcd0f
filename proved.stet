// A generic function is proved for the types and closures that the package gives it, and this file
// gives it the most general ones. Each test looks its answer up by position in a list that may hold
// anything, so it stands for any test that a caller could write. Users can't import this file.
import ./reorder { Exchanged, Move, Outcome, Place, Reordered }

fn says(answers: [Bool], at: Int) -> Bool { answers.get(at) == true }

pub fn move(
  items: [Int],
  selected: [Bool],
  locked: [Bool],
  wanted: Move,
) -> Outcome<Reordered<Int>> {
  claim never panics
  claim terminates

  reorder.move(items, (at, _) => says(selected, at), (at, _) => says(locked, at), wanted)
}

pub fn swap_within(
  items: [Int],
  selected: [Bool],
  partners: [Bool],
  locked: [Bool],
) -> Outcome<Reordered<Int>> {
  claim never panics
  claim terminates

  reorder.swap_within(
    items,
    (at, _) => says(selected, at),
    (at, _) => says(partners, at),
    (at, _) => says(locked, at),
  )
}

pub fn transfer(
  source: [Int],
  selected: [Bool],
  locked: [Bool],
  target: [Int],
  gap: Int,
) -> Outcome<Exchanged<Int>> {
  claim never panics
  claim terminates

  reorder.transfer(source, (at, _) => says(selected, at), (at, _) => says(locked, at), target, gap)
}

pub fn swap_between(
  source: [Int],
  target: [Int],
  selected: [Place],
  locked: [Place],
) -> Outcome<Exchanged<Int>> {
  claim never panics
  claim terminates

  reorder.swap_between(
    source,
    target,
    (place, _) => selected.has(place),
    (place, _) => locked.has(place),
  )
}
