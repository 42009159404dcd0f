// Runs every kind of move on a million items, and prints how long each took. Work that grew with
// the square of a list's size would never finish.
import reorder { Exchanged, Move, Outcome, Reordered }

const size = 1_000_000

// A hash scatters the roles, so that a processor can't predict them.
fn kind(item: Int) -> u64 {
  mixed = u64(item) *% 0x9e37_79b9_7f4a_7c15
  ((mixed ^ (mixed >> 32)) *% 0x9e37_79b9_7f4a_7c15) >> 61
}

fn is_selected(item: Int) -> Bool { kind(item) < 3 }

fn is_partner(item: Int) -> Bool { kind(item) == 3 }

fn is_locked(item: Int) -> Bool { kind(item) == 4 }

fn timed<R>(name: Str, work: fn() -> Outcome<R>) -> R {
  start = Clock.monotonic()
  :moved(lists) = work() else panic("{name} moved nothing")
  Console.print("{name}: {(Clock.monotonic() - start).ms()} ms")
  lists
}

fn check_within(items: [Int], moved: Reordered<Int>) {
  if moved.items.size != items.size { panic("the size changed") }
  for at, item in items {
    if moved.items[moved.new_index[at]] != item { panic("item {item} was lost") }
    if is_locked(item) and moved.new_index[at] != at { panic("locked item {item} moved") }
  }
}

fn check_between(items: [Int], moved: Exchanged<Int>) {
  if moved.source.items.size + moved.target.items.size != items.size { panic("the size changed") }
  for at, place in moved.source.new_place + moved.target.new_place {
    found = match place {
      :source(index) => moved.source.items[index]
      :target(index) => moved.target.items[index]
    }

    if found != items[at] { panic("item {items[at]} was lost") }
  }
}

fn main() {
  items = List.filled_by(size, at => at)
  moves: List<Move> = [:nudge_up, :nudge_down, :to_start, :to_end, :drop(size / 2), :gather]
  for wanted in moves {
    moved = timed(
      "{wanted}",
      () => reorder.move(items, (_, n) => is_selected(n), (_, n) => is_locked(n), wanted),
    )
    check_within(items, moved)
  }

  swapped = timed(
    "swap_within",
    () => reorder.swap_within(
      items,
      (_, n) => is_selected(n),
      (_, n) => is_partner(n),
      (_, n) => is_locked(n),
    ),
  )
  check_within(items, swapped)

  (source, target) = (items[..size / 2], items[size / 2..])
  sent = timed(
    "transfer",
    () => reorder.transfer(
      source,
      (_, n) => is_selected(n),
      (_, n) => is_locked(n),
      target,
      size / 4,
    ),
  )
  check_between(items, sent)

  traded = timed(
    "swap_between",
    () => reorder.swap_between(source, target, (_, n) => is_selected(n), (_, n) => is_locked(n)),
  )
  check_between(items, traded)
}
