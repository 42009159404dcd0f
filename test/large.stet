// Runs every kind of move on a million items, and prints how long each took. Work that grew with
// the square of a list's size would go far over the time limit.
import reorder { Exchanged, Hold, Move, Outcome, Place, Reordered }

const size = 1_000_000

// This is about fifty times what a call takes, so that a slow or busy machine still passes.
const time_limit = 4s

// A hash scatters the roles, so that a processor can't predict them.
fn kind(item: Int) -> u64 {
  mixed = u64(item) *% 0x9e37_79b9_7f4a_7c15
  ((mixed ^ (mixed >> 32)) *% 0x9e37_79b9_7f4a_7c15) >> 61
}

fn is_selected(item: Int) -> Bool { kind(item) < 3 }

fn is_partner(item: Int) -> Bool { kind(item) == 3 }

fn is_locked(item: Int) -> Bool { kind(item) == 4 }

fn timed_outcome<R, Why>(name: Str, work: fn() -> Outcome<R, Why>) -> Outcome<R, Why> {
  start = Clock.monotonic()
  outcome = work()
  taken = Clock.monotonic() - start
  Console.print("{name}: {taken.ms()} ms")
  if taken > time_limit { panic("{name} took {taken}") }
  outcome
}

fn timed<R, Why>(name: Str, work: fn() -> Outcome<R, Why>) -> R {
  :moved(lists) = timed_outcome(name, work) else panic("{name} moved nothing")
  lists
}

fn check_within(items: [Int], moved: Reordered<Int>) {
  if moved.items.size != items.size { panic("the size changed") }
  for at, item in items {
    if moved.items[moved.new_index[at]] != item { panic("item {item} was lost") }
    if is_locked(item) and moved.new_index[at] != at { panic("locked item {item} moved") }
  }
}

fn check_between(items: [Int], moved: Exchanged<Int>) {
  if moved.source.items.size + moved.target.items.size != items.size { panic("the size changed") }
  for at, place in moved.source.new_place + moved.target.new_place {
    found = match place {
      :source(index) => moved.source.items[index]
      :target(index) => moved.target.items[index]
    }

    if found != items[at] { panic("item {items[at]} was lost") }
  }
}

// Most moves that change nothing are planned a second time, to see whether the locks are to blame.
fn run_idle_moves(items: [Int]) {
  settled = timed_outcome(
    "already there",
    () => reorder.move(items, (at, _) => at < size / 2, (_, _) => false, :to_start),
  )
  if settled is not :unchanged(:already_there) { panic("the selection wasn't already there") }

  hemmed_in = timed_outcome(
    "locks in the way",
    () => reorder.move(items, (at, _) => at % 2 == 1, (at, _) => at % 2 == 0, :gather),
  )
  if hemmed_in is not :blocked(:locks_in_the_way) { panic("the locks weren't in the way") }

  split_up = timed_outcome(
    "already at the index",
    () => reorder.move(items, (at, _) => at % 2 == 1, (at, _) => at % 2 == 0, :to_index(1)),
  )
  if split_up is not :unchanged(:already_there) { panic("the selection wasn't at its index") }
}

// Carries the selection from one move into the next, as README.md shows.
fn run_chained_nudges(items: [Int]) {
  first = timed(
    "first nudge",
    () => reorder.move(items, (at, _) => at % 2 == 0, (_, _) => false, :nudge_down),
  )
  second = timed("next nudge", () => {
    selection = Set.of(first.selection)
    reorder.move(first.items, (at, _) => selection.has(at), (_, _) => false, :nudge_down)
  })

  if second.selection.map(at => second.items[at]) != items.filter(n => n % 2 == 0) {
    panic("other items are selected")
  }
}

// One item trades places with very many, which all go to its one place.
fn run_lopsided_swaps(items: [Int]) {
  partner = items.find_last_where(n => is_partner(n)) else panic("there's no partner")
  swapped = timed(
    "lopsided swap_within",
    () => reorder.swap_within(
      items,
      (_, n) => is_selected(n),
      (at, _) => at == partner,
      (_, n) => is_locked(n),
    ),
  )
  check_within(items, swapped)

  traded = timed(
    "lopsided swap_between",
    () => reorder.swap_between(items[..1], items[1..], (_, _) => true, (_, _) => false),
  )
  check_between(items, traded)
}

// Each half of the items is a list. Its locked items are pinned to an end if they're near it, which
// leaves the list room to shrink.
fn hold_of(item: Int) -> Hold {
  if not is_locked(item) { return :unlocked }
  match item % (size / 2) / (size / 8) {
    0 => :pinned_to_start
    3 => :pinned_to_end
    else => :loosely_locked
  }
}

fn check_pins(items: [Int], new_items: [Int]) {
  for at, item in items {
    needed = match hold_of(item) {
      :unlocked | :loosely_locked => continue
      :pinned_to_start => at
      :pinned_to_end => at + new_items.size - items.size
    }

    if new_items[needed] != item { panic("pinned item {item} moved") }
  }
}

fn run_pinned_moves(items: [Int]) {
  (source, target) = (items[..size / 2], items[size / 2..])
  sent = timed(
    "transfer_pinned",
    () => reorder.transfer_pinned(
      source,
      (_, n) => is_selected(n),
      (_, n) => hold_of(n),
      target,
      size / 4,
    ),
  )
  traded = timed(
    "swap_between_pinned",
    () => reorder.swap_between_pinned(
      source,
      target,
      (place, n) => if place is :source(_) { is_selected(n) } else { is_partner(n) },
      (_, n) => hold_of(n),
    ),
  )
  for moved in [sent, traded] {
    check_between(items, moved)
    check_pins(source, moved.source.items)
    check_pins(target, moved.target.items)
  }

  // Every item but the one that leaves is pinned, and only the last pin can't be kept.
  crowded = timed_outcome(
    "no room for a pin",
    () => reorder.transfer_pinned(
      items,
      (_, n) => n == 0,
      (_, n) => if n == 0 { :unlocked } else { :pinned_to_start },
      [],
      0,
    ),
  )
  if crowded != :blocked(:no_room_for_pin(:source(size - 1))) {
    panic("the last pin wasn't blamed")
  }
}

fn main() {
  items = List.filled_by(size, at => at)
  middle = items[..size / 2].find_last_where(n => not is_locked(n)) else panic("all are locked")
  moves: List<Move> = [
    :nudge_up,
    :nudge_down,
    :to_start,
    :to_end,
    :drop(size / 2),
    :gather,
    :to_index(middle),
    :to_index(size),
  ]
  for wanted in moves {
    moved = timed(
      "{wanted}",
      () => reorder.move(items, (_, n) => is_selected(n), (_, n) => is_locked(n), wanted),
    )
    check_within(items, moved)
  }

  swapped = timed(
    "swap_within",
    () => reorder.swap_within(
      items,
      (_, n) => is_selected(n),
      (_, n) => is_partner(n),
      (_, n) => is_locked(n),
    ),
  )
  check_within(items, swapped)

  (source, target) = (items[..size / 2], items[size / 2..])
  sent = timed(
    "transfer",
    () => reorder.transfer(
      source,
      (_, n) => is_selected(n),
      (_, n) => is_locked(n),
      target,
      size / 4,
    ),
  )
  check_between(items, sent)

  traded = timed(
    "swap_between",
    () => reorder.swap_between(source, target, (_, n) => is_selected(n), (_, n) => is_locked(n)),
  )
  check_between(items, traded)

  run_idle_moves(items)
  run_chained_nudges(items)
  run_lopsided_swaps(items)
  run_pinned_moves(items)
}
