// A generic function is proved for the types and closures that the package gives it, and this file
// gives it the most general ones. Each test looks its answer up by position in a list that may hold
// anything, so it stands for any test that a caller could write. Users can't import this file.
import ./reorder { Exchanged, Hold, Move, Outcome, PinnedBlocked, Place, Reordered }

// This holds the whole package to what a caller with the same line needs. It isn't in reorder.stet,
// because `stet add` would then refuse the guards in generic code that only claims rule out.
must not panic

fn says(answers: [Bool], at: Int) -> Bool { answers.get(at) == true }

// A test may count on being given an item with its own position, as `(at, _) => flags[at]` does.
// These three panic if they aren't, so the claims that nothing panics rule that out as well.
fn says_of_item(answers: [Bool], items: [Int], at: Int, item: Int) -> Bool {
  require items.get(at) == item

  says(answers, at)
}

fn has_item(places: [Place], source: [Int], target: [Int], place: Place, item: Int) -> Bool {
  require match place {
    :source(at) => source.get(at) == item
    :target(at) => target.get(at) == item
  }

  places.has(place)
}

fn hold_of_item(
  holds: Map<Place, Hold>,
  source: [Int],
  target: [Int],
  place: Place,
  item: Int,
) -> Hold {
  require match place {
    :source(at) => source.get(at) == item
    :target(at) => target.get(at) == item
  }

  holds.get(place) else :unlocked
}

pub fn move(
  items: [Int],
  selected: [Bool],
  locked: [Bool],
  wanted: Move,
) -> Outcome<Reordered<Int>> {
  claim never panics
  claim terminates

  reorder.move(
    items,
    (at, item) => says_of_item(selected, items, at, item),
    (at, item) => says_of_item(locked, items, at, item),
    wanted,
  )
}

pub fn swap_within(
  items: [Int],
  selected: [Bool],
  partners: [Bool],
  locked: [Bool],
) -> Outcome<Reordered<Int>> {
  claim never panics
  claim terminates

  reorder.swap_within(
    items,
    (at, item) => says_of_item(selected, items, at, item),
    (at, item) => says_of_item(partners, items, at, item),
    (at, item) => says_of_item(locked, items, at, item),
  )
}

pub fn transfer(
  source: [Int],
  selected: [Bool],
  locked: [Bool],
  target: [Int],
  gap: Int,
) -> Outcome<Exchanged<Int>> {
  claim never panics
  claim terminates

  reorder.transfer(
    source,
    (at, item) => says_of_item(selected, source, at, item),
    (at, item) => says_of_item(locked, source, at, item),
    target,
    gap,
  )
}

pub fn swap_between(
  source: [Int],
  target: [Int],
  selected: [Place],
  locked: [Place],
) -> Outcome<Exchanged<Int>> {
  claim never panics
  claim terminates

  reorder.swap_between(
    source,
    target,
    (place, item) => has_item(selected, source, target, place, item),
    (place, item) => has_item(locked, source, target, place, item),
  )
}

pub fn transfer_pinned(
  source: [Int],
  selected: [Bool],
  holds: Map<Place, Hold>,
  target: [Int],
  gap: Int,
) -> Outcome<Exchanged<Int>, PinnedBlocked> {
  claim never panics
  claim terminates

  reorder.transfer_pinned(
    source,
    (at, item) => says_of_item(selected, source, at, item),
    (place, item) => hold_of_item(holds, source, target, place, item),
    target,
    gap,
  )
}

pub fn swap_between_pinned(
  source: [Int],
  target: [Int],
  selected: [Place],
  holds: Map<Place, Hold>,
) -> Outcome<Exchanged<Int>, PinnedBlocked> {
  claim never panics
  claim terminates

  reorder.swap_between_pinned(
    source,
    target,
    (place, item) => has_item(selected, source, target, place, item),
    (place, item) => hold_of_item(holds, source, target, place, item),
  )
}

// No test is asked about an item twice. Each function below watches one position, which may be any,
// and returns the most times that one test was asked about it. The invariants hold because a test
// is asked in ascending order, so the watched position can only have come up once it's been passed.

pub fn times_asked_by_move(
  items: [Int],
  selected: [Bool],
  locked: [Bool],
  wanted: Move,
  watched: Int,
) -> Int {
  claim result <= 1

  var asked_selected = 0, asked_locked = 0
  _ = reorder.move(
    items,
    (at, _) => {
      invariant asked_selected <= Int(watched < at)

      asked_selected += Int(at == watched)
      says(selected, at)
    },
    (at, _) => {
      invariant asked_locked <= Int(watched < at)

      asked_locked += Int(at == watched)
      says(locked, at)
    },
    wanted,
  )
  max(asked_selected, asked_locked)
}

pub fn times_asked_by_swap_within(
  items: [Int],
  selected: [Bool],
  partners: [Bool],
  locked: [Bool],
  watched: Int,
) -> Int {
  claim result <= 1

  var asked_selected = 0, asked_partners = 0, asked_locked = 0
  _ = reorder.swap_within(
    items,
    (at, _) => {
      invariant asked_selected <= Int(watched < at)

      asked_selected += Int(at == watched)
      says(selected, at)
    },
    (at, _) => {
      invariant asked_partners <= Int(watched < at)

      asked_partners += Int(at == watched)
      says(partners, at)
    },
    (at, _) => {
      invariant asked_locked <= Int(watched < at)

      asked_locked += Int(at == watched)
      says(locked, at)
    },
  )
  max(asked_selected, max(asked_partners, asked_locked))
}

pub fn times_asked_by_transfer(
  source: [Int],
  selected: [Bool],
  locked: [Bool],
  target: [Int],
  gap: Int,
  watched: Int,
) -> Int {
  claim result <= 1

  var asked_selected = 0, asked_locked = 0
  _ = reorder.transfer(
    source,
    (at, _) => {
      invariant asked_selected <= Int(watched < at)

      asked_selected += Int(at == watched)
      says(selected, at)
    },
    (at, _) => {
      invariant asked_locked <= Int(watched < at)

      asked_locked += Int(at == watched)
      says(locked, at)
    },
    target,
    gap,
  )
  max(asked_selected, asked_locked)
}

// How many items a test is asked about before the one at this place.
spec fn turn_of(place: Place, source_size: Int) -> Int {
  match place {
    :source(at) => at
    :target(at) => source_size + at
  }
}

// An invariant can't name a parameter that's a Place, so these count the calls instead.
pub fn times_asked_by_swap_between(
  source: [Int],
  target: [Int],
  selected: [Place],
  locked: [Place],
  watched: Place,
) -> Int {
  claim result <= 1

  spec turn = turn_of(watched, source.size)

  var selected_calls = 0, locked_calls = 0
  var asked_selected = 0, asked_locked = 0
  _ = reorder.swap_between(
    source,
    target,
    (place, _) => {
      invariant asked_selected <= Int(turn < selected_calls)

      selected_calls += 1
      asked_selected += Int(place == watched)
      selected.has(place)
    },
    (place, _) => {
      invariant asked_locked <= Int(turn < locked_calls)

      locked_calls += 1
      asked_locked += Int(place == watched)
      locked.has(place)
    },
  )
  max(asked_selected, asked_locked)
}

pub fn times_asked_by_transfer_pinned(
  source: [Int],
  selected: [Bool],
  holds: Map<Place, Hold>,
  target: [Int],
  gap: Int,
  watched: Place,
) -> Int {
  claim result <= 1

  spec turn = turn_of(watched, source.size)

  var hold_calls = 0
  var asked_selected = 0, asked_hold = 0
  _ = reorder.transfer_pinned(
    source,
    (at, _) => {
      invariant asked_selected <= Int(turn < at)

      asked_selected += Int(watched == :source(at))
      says(selected, at)
    },
    (place, _) => {
      invariant asked_hold <= Int(turn < hold_calls)

      hold_calls += 1
      asked_hold += Int(place == watched)
      holds.get(place) else :unlocked
    },
    target,
    gap,
  )
  max(asked_selected, asked_hold)
}

pub fn times_asked_by_swap_between_pinned(
  source: [Int],
  target: [Int],
  selected: [Place],
  holds: Map<Place, Hold>,
  watched: Place,
) -> Int {
  claim result <= 1

  spec turn = turn_of(watched, source.size)

  var selected_calls = 0, hold_calls = 0
  var asked_selected = 0, asked_hold = 0
  _ = reorder.swap_between_pinned(
    source,
    target,
    (place, _) => {
      invariant asked_selected <= Int(turn < selected_calls)

      selected_calls += 1
      asked_selected += Int(place == watched)
      selected.has(place)
    },
    (place, _) => {
      invariant asked_hold <= Int(turn < hold_calls)

      hold_calls += 1
      asked_hold += Int(place == watched)
      holds.get(place) else :unlocked
    },
  )
  max(asked_selected, asked_hold)
}
