// A generic function is proved for the types and closures that the package gives it, and this file
// gives it the most general ones. Each closure looks its answer up by position in a list that may
// hold anything, so it stands for any closure that a caller could write. Users can't import this
// file.
import ./reorder { Exchanged, Hold, Move, Outcome, PinnedBlocked, Place, Reordered }

// This holds the whole package to what a caller with the same line needs. It isn't in reorder.stet,
// because `stet add` would then refuse the guards in generic code that only claims rule out.
must not panic

fn says(answers: [Bool], at: Int) -> Bool { answers.get(at) == true }

fn hold_at(holds: Map<Place, Hold>, place: Place) -> Hold { holds.get(place) else :unlocked }

// A closure may count on being given an item with its own position, as `(at, _) => flags[at]` does.
// These two panic if it isn't, so the claims that nothing panics rule that out as well.
fn own_index(items: [Int], at: Int, item: Int) -> Int {
  require items.get(at) == item

  at
}

fn own_place(source: [Int], target: [Int], place: Place, item: Int) -> Place {
  require match place {
    :source(at) => source.get(at) == item
    :target(at) => target.get(at) == item
  }

  place
}

pub fn move(
  items: [Int],
  selected: [Bool],
  locked: [Bool],
  wanted: Move,
) -> Outcome<Reordered<Int>> {
  claim never panics
  claim terminates

  reorder.move(
    items,
    (at, item) => says(selected, own_index(items, at, item)),
    (at, item) => says(locked, own_index(items, at, item)),
    wanted,
  )
}

pub fn swap_within(
  items: [Int],
  selected: [Bool],
  partners: [Bool],
  locked: [Bool],
) -> Outcome<Reordered<Int>> {
  claim never panics
  claim terminates

  reorder.swap_within(
    items,
    (at, item) => says(selected, own_index(items, at, item)),
    (at, item) => says(partners, own_index(items, at, item)),
    (at, item) => says(locked, own_index(items, at, item)),
  )
}

pub fn transfer(
  source: [Int],
  selected: [Bool],
  locked: [Bool],
  target: [Int],
  gap: Int,
) -> Outcome<Exchanged<Int>> {
  claim never panics
  claim terminates

  reorder.transfer(
    source,
    (at, item) => says(selected, own_index(source, at, item)),
    (at, item) => says(locked, own_index(source, at, item)),
    target,
    gap,
  )
}

pub fn swap_between(
  source: [Int],
  target: [Int],
  selected: [Place],
  locked: [Place],
) -> Outcome<Exchanged<Int>> {
  claim never panics
  claim terminates

  reorder.swap_between(
    source,
    target,
    (place, item) => selected.has(own_place(source, target, place, item)),
    (place, item) => locked.has(own_place(source, target, place, item)),
  )
}

pub fn transfer_pinned(
  source: [Int],
  selected: [Bool],
  holds: Map<Place, Hold>,
  target: [Int],
  gap: Int,
) -> Outcome<Exchanged<Int>, PinnedBlocked> {
  claim never panics
  claim terminates

  reorder.transfer_pinned(
    source,
    (at, item) => says(selected, own_index(source, at, item)),
    (place, item) => hold_at(holds, own_place(source, target, place, item)),
    target,
    gap,
  )
}

pub fn swap_between_pinned(
  source: [Int],
  target: [Int],
  selected: [Place],
  holds: Map<Place, Hold>,
) -> Outcome<Exchanged<Int>, PinnedBlocked> {
  claim never panics
  claim terminates

  reorder.swap_between_pinned(
    source,
    target,
    (place, item) => selected.has(own_place(source, target, place, item)),
    (place, item) => hold_at(holds, own_place(source, target, place, item)),
  )
}

// No closure is asked about an item twice. Each function below watches one place, which may be any,
// and returns the most times that one closure was asked about it. A single list is the source.

// Counts the questions that one closure is asked.
type Tally { watched: Place, questions: Int = 0, times: Int = 0 }

// This is inline so that its sums are proved at each call, where a list's size limits them.
inline fn Tally.answer<Answer: Plain>(edit self, place: Place, answer: Answer) -> Answer {
  @questions += 1
  @times += Int(place == @watched)
  answer
}

// A closure is asked in ascending order, with the source first, so the watched place can only have
// come up once its turn has passed. Each closure has to repeat this as its own invariant, since
// that's the only way to tell the prover about the loop that calls it.
spec fn Tally.is_in_turn(self, source_size: Int) -> Bool {
  turn = match @watched {
    :source(at) => at
    :target(at) => source_size + at
  }

  @times <= Int(turn < @questions)
}

pub fn times_asked_by_move(
  items: [Int],
  selected: [Bool],
  locked: [Bool],
  wanted: Move,
  watched: Place,
) -> Int {
  claim result <= 1

  var of_selected = Tally { watched }, of_locked = Tally { watched }
  _ = reorder.move(
    items,
    (at, _) => {
      invariant of_selected.is_in_turn(items.size)

      of_selected.answer(:source(at), says(selected, at))
    },
    (at, _) => {
      invariant of_locked.is_in_turn(items.size)

      of_locked.answer(:source(at), says(locked, at))
    },
    wanted,
  )
  max(of_selected.times, of_locked.times)
}

pub fn times_asked_by_swap_within(
  items: [Int],
  selected: [Bool],
  partners: [Bool],
  locked: [Bool],
  watched: Place,
) -> Int {
  claim result <= 1

  var of_selected = Tally { watched }
  var of_partners = Tally { watched }
  var of_locked = Tally { watched }
  _ = reorder.swap_within(
    items,
    (at, _) => {
      invariant of_selected.is_in_turn(items.size)

      of_selected.answer(:source(at), says(selected, at))
    },
    (at, _) => {
      invariant of_partners.is_in_turn(items.size)

      of_partners.answer(:source(at), says(partners, at))
    },
    (at, _) => {
      invariant of_locked.is_in_turn(items.size)

      of_locked.answer(:source(at), says(locked, at))
    },
  )
  max(of_selected.times, max(of_partners.times, of_locked.times))
}

pub fn times_asked_by_transfer(
  source: [Int],
  selected: [Bool],
  locked: [Bool],
  target: [Int],
  gap: Int,
  watched: Place,
) -> Int {
  claim result <= 1

  var of_selected = Tally { watched }, of_locked = Tally { watched }
  _ = reorder.transfer(
    source,
    (at, _) => {
      invariant of_selected.is_in_turn(source.size)

      of_selected.answer(:source(at), says(selected, at))
    },
    (at, _) => {
      invariant of_locked.is_in_turn(source.size)

      of_locked.answer(:source(at), says(locked, at))
    },
    target,
    gap,
  )
  max(of_selected.times, of_locked.times)
}

pub fn times_asked_by_swap_between(
  source: [Int],
  target: [Int],
  selected: [Place],
  locked: [Place],
  watched: Place,
) -> Int {
  claim result <= 1

  var of_selected = Tally { watched }, of_locked = Tally { watched }
  _ = reorder.swap_between(
    source,
    target,
    (place, _) => {
      invariant of_selected.is_in_turn(source.size)

      of_selected.answer(place, selected.has(place))
    },
    (place, _) => {
      invariant of_locked.is_in_turn(source.size)

      of_locked.answer(place, locked.has(place))
    },
  )
  max(of_selected.times, of_locked.times)
}

pub fn times_asked_by_transfer_pinned(
  source: [Int],
  selected: [Bool],
  holds: Map<Place, Hold>,
  target: [Int],
  gap: Int,
  watched: Place,
) -> Int {
  claim result <= 1

  var of_selected = Tally { watched }, of_holds = Tally { watched }
  _ = reorder.transfer_pinned(
    source,
    (at, _) => {
      invariant of_selected.is_in_turn(source.size)

      of_selected.answer(:source(at), says(selected, at))
    },
    (place, _) => {
      invariant of_holds.is_in_turn(source.size)

      of_holds.answer(place, hold_at(holds, place))
    },
    target,
    gap,
  )
  max(of_selected.times, of_holds.times)
}

pub fn times_asked_by_swap_between_pinned(
  source: [Int],
  target: [Int],
  selected: [Place],
  holds: Map<Place, Hold>,
  watched: Place,
) -> Int {
  claim result <= 1

  var of_selected = Tally { watched }, of_holds = Tally { watched }
  _ = reorder.swap_between_pinned(
    source,
    target,
    (place, _) => {
      invariant of_selected.is_in_turn(source.size)

      of_selected.answer(place, selected.has(place))
    },
    (place, _) => {
      invariant of_holds.is_in_turn(source.size)

      of_holds.answer(place, hold_at(holds, place))
    },
  )
  max(of_selected.times, of_holds.times)
}
