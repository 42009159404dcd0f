// Compares the package with the model, on every short list and on longer random ones.
import ./calls
import ./items { Item, Kind, Movable, Pinned, all_moves, items_of, made_movable, small_lists }
import ./model

fn check_moves(kinds: [Kind]) {
  items = items_of(kinds)
  for wanted in all_moves(items.size) {
    expect calls.move(items, wanted) == model.move(items, wanted)
  }
}

test "every move of every short list matches the model" {
  for kinds in small_lists(6) { check_moves(kinds) }
}

test "every move of a longer list matches the model" (kinds: List<Movable>) {
  check_moves(kinds.map(kind => kind))
}

fn check_transfers(kinds: [Kind], target_size: Int) {
  source = items_of(kinds)
  target = items_of(List.filled(target_size, Kind.plain), source.size)
  for gap in -1..=target_size + 1 {
    expect calls.transfer(source, target, gap) == model.transfer(source, target, gap)
  }
}

test "every transfer between short lists matches the model" {
  for kinds in small_lists(5) {
    for target_size in 0..=3 { check_transfers(kinds, target_size) }
  }
}

test "every transfer between longer lists matches the model" (
  kinds: List<Movable>,
  target_size: u8,
) {
  check_transfers(kinds.map(kind => kind), target_size % 32)
}

fn check_swap_between(source_kinds: [Kind], target_kinds: [Kind]) {
  source = items_of(source_kinds)
  target = items_of(target_kinds, source.size)
  expect calls.swap_between(source, target) == model.swap_between(source, target)
}

test "every swap between short lists matches the model" {
  lists = small_lists(4)
  for source in lists {
    for target in lists { check_swap_between(source, target) }
  }
}

test "a swap between longer lists matches the model" (
  source: List<Movable>,
  target: List<Movable>,
) {
  check_swap_between(source.map(kind => kind), target.map(kind => kind))
}

fn check_swap_within(items: [Item], partners: [Item]) {
  expect calls.swap_within(items, partners) == model.swap_within(items, partners)
}

test "every swap within a short list matches the model" {
  for kinds in small_lists(5) {
    items = items_of(kinds)
    for subset in 0..(1 << items.size) {
      check_swap_within(items, items.filter(item => ((subset >> item.id) & 1) == 1))
    }
  }
}

test "a swap within a longer list matches the model" (rows: List<(Movable, Bool)>) {
  items = items_of(rows.map(row => row.0))
  check_swap_within(items, items.filter(item => rows[item.id] == (:plain, true)))
}

// Returns the outcome for gap 0.
fn check_pinned_transfers(source_kinds: [Kind], target_kinds: [Kind]) -> Pinned {
  source = items_of(source_kinds)
  target = items_of(target_kinds, source.size).map(item => Item { ..item, is_selected: false })
  for gap in -1..=target.size + 1 {
    expect calls.transfer_pinned(source, target, gap) == model.transfer_pinned(source, target, gap)
  }

  model.transfer_pinned(source, target, 0)
}

// The pins of a long random list seldom all fit. So this loosens the one that's blamed, and checks
// again, until the rest do.
fn check_until_pins_fit(
  source_kinds: [Kind],
  target_kinds: [Kind],
  check: fn([Kind], [Kind]) -> Pinned,
) {
  var source = made_movable(source_kinds), target = made_movable(target_kinds)
  while check(source, target) is :blocked(:no_room_for_pin(pin)) {
    match pin {
      :source(at) => source[at] = :locked
      :target(at) => target[at] = :locked
    }
  }
}

test "every pinned transfer between short lists matches the model" {
  targets = small_lists(3, Kind.all.filter(kind => not kind.is_selected))
  for source in small_lists(3, Kind.all) {
    for target in targets { _ = check_pinned_transfers(source, target) }
  }
}

test "every pinned transfer between longer lists matches the model" (
  source: List<Kind>,
  target: List<Kind>,
) {
  check_until_pins_fit(source, target, check_pinned_transfers)
}

fn check_pinned_swap(source_kinds: [Kind], target_kinds: [Kind]) -> Pinned {
  source = items_of(source_kinds)
  target = items_of(target_kinds, source.size)
  outcome = calls.swap_between_pinned(source, target)
  expect outcome == model.swap_between_pinned(source, target)
  outcome
}

test "every pinned swap between short lists matches the model" {
  movable = Kind.all.filter(kind => not kind.is_selected or kind.hold == :unlocked)
  lists = each(small_lists(3, Kind.all), small_lists(4, movable))
  for source in lists {
    for target in lists { _ = check_pinned_swap(source, target) }
  }
}

test "a pinned swap between longer lists matches the model" (
  source: List<Kind>,
  target: List<Kind>,
) {
  check_until_pins_fit(source, target, check_pinned_swap)
}
