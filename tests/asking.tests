// A caller's closure may be slow or have side effects, so it's asked about each item at most once,
// whatever the outcome. It also has to be given each item along with that item's own position.
// The claims about results leave out closures that have side effects, so each outcome is also
// compared with the one for pure ones.
import reorder { Place }
import ./calls
import ./items { Item, Kind, Movable, all_moves, items_of, made_movable, small_lists }

// The questions that one closure was asked. A position is counted through both lists, like an id.
type Questions { positions: List<Int> = [] }

fn Questions.answer<Answer: Plain>(edit self, at: Int, item: Item, answer: Answer) -> Answer {
  expect at == item.id and not @positions.has(at)
  @positions.push(at)
  answer
}

fn check_moves(kinds: [Kind]) {
  items = items_of(kinds)
  for wanted in all_moves(items.size) {
    var selected = Questions {}, locked = Questions {}
    outcome = reorder.move(
      items,
      (at, item) => selected.answer(at, item, item.is_selected),
      (at, item) => locked.answer(at, item, item.is_locked()),
      wanted,
    )
    expect outcome == calls.move(items, wanted)
  }
}

fn check_swap_within(kinds: [Kind], partners: [Bool]) {
  items = items_of(kinds)
  var selected = Questions {}, partner = Questions {}, locked = Questions {}
  outcome = reorder.swap_within(
    items,
    (at, item) => selected.answer(at, item, item.is_selected),
    (at, item) => partner.answer(at, item, partners[at]),
    (at, item) => locked.answer(at, item, item.is_locked()),
  )
  expect outcome == calls.swap_within(items, items.filter(item => partners[item.id]))
}

fn check_transfers(source_kinds: [Kind], target_kinds: [Kind]) {
  source = items_of(source_kinds)
  target = items_of(target_kinds, source.size)
  for gap in -1..=target.size + 1 {
    var selected = Questions {}, locked = Questions {}
    outcome = reorder.transfer(
      source,
      (at, item) => selected.answer(at, item, item.is_selected),
      (at, item) => locked.answer(at, item, item.is_locked()),
      target,
      gap,
    )
    expect outcome == calls.transfer(source, target, gap)

    // These closures are only about the source.
    expect (selected.positions + locked.positions).all(at => at < source.size)
  }
}

fn joined_index(place: Place, source_size: Int) -> Int {
  match place {
    :source(at) => {
      expect at < source_size
      at
    }
    :target(at) => {
      expect at >= 0
      source_size + at
    }
  }
}

fn check_swap_between(source_kinds: [Kind], target_kinds: [Kind]) {
  source = items_of(source_kinds)
  target = items_of(target_kinds, source.size)
  var selected = Questions {}, locked = Questions {}
  outcome = reorder.swap_between(
    source,
    target,
    (place, item) => selected.answer(joined_index(place, source.size), item, item.is_selected),
    (place, item) => locked.answer(joined_index(place, source.size), item, item.is_locked()),
  )
  expect outcome == calls.swap_between(source, target)
}

test "each test is asked about each item once" {
  var asked_selected = List<Int>(), asked_locked = List<Int>()
  _ = reorder.move(
    [7, 8, 9],
    (at, _) => {
      asked_selected.push(at)
      at == 1
    },
    (at, _) => {
      asked_locked.push(at)
      at == 0
    },
    :nudge_up,
  )

  expect asked_selected == [0, 1, 2] and asked_locked == [0, 1, 2]
}

test "a move asks about each item at most once" {
  for kinds in small_lists(4) { check_moves(kinds) }
}

test "a swap within a list asks about each item at most once" {
  for kinds in small_lists(4) {
    for subset in 0..(1 << kinds.size) {
      check_swap_within(kinds, List.filled_by(kinds.size, at => ((subset >> at) & 1) == 1))
    }
  }
}

test "a transfer or a swap between lists asks about each item at most once" {
  lists = small_lists(3)
  for source in lists {
    for target in lists {
      check_transfers(source, target)
      check_swap_between(source, target)
    }
  }
}

test "longer lists are asked about at most once too" (
  rows: List<(Movable, Bool)>,
  others: List<Movable>,
) {
  kinds: List<Kind> = rows.map(row => row.0)
  target: List<Kind> = others.map(kind => kind)
  check_moves(kinds)
  check_swap_within(kinds, rows.map(row => row == (:plain, true)))
  check_transfers(kinds, target)
  check_swap_between(kinds, target)
}

fn check_pinned_transfers(source_kinds: [Kind], target_kinds: [Kind]) {
  source = items_of(source_kinds)
  target = items_of(target_kinds, source.size)
  for gap in -1..=target.size + 1 {
    var selected = Questions {}, held = Questions {}
    outcome = reorder.transfer_pinned(
      source,
      (at, item) => selected.answer(at, item, item.is_selected),
      (place, item) => held.answer(joined_index(place, source.size), item, item.hold),
      target,
      gap,
    )
    expect outcome == calls.transfer_pinned(source, target, gap)
    expect selected.positions.all(at => at < source.size)
  }
}

fn check_pinned_swap(source_kinds: [Kind], target_kinds: [Kind]) {
  source = items_of(source_kinds)
  target = items_of(target_kinds, source.size)
  var selected = Questions {}, held = Questions {}
  outcome = reorder.swap_between_pinned(
    source,
    target,
    (place, item) => selected.answer(joined_index(place, source.size), item, item.is_selected),
    (place, item) => held.answer(joined_index(place, source.size), item, item.hold),
  )
  expect outcome == calls.swap_between_pinned(source, target)
}

test "a pinned move asks about each item at most once" {
  lists = small_lists(2, Kind.all)
  for source in lists {
    for target in lists {
      check_pinned_transfers(source, target)
      check_pinned_swap(source, target)
    }
  }
}

test "a pinned move between longer lists asks at most once too" (
  source: List<Kind>,
  target: List<Kind>,
) {
  check_pinned_transfers(made_movable(source), made_movable(target))
  check_pinned_swap(made_movable(source), made_movable(target))
}
