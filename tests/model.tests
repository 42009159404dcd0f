// A slow, plain model of the package, which shuffles the items themselves as a person would. It
// calls nothing of the package's. against_model.tests compares the two.
import reorder { Exchanged, Move, Place, Reordered, Side }
import ./items { Between, Item, Pinned, Within }

fn selected(items: [Item]) -> List<Item> { items.filter(item => item.is_selected) }

fn unselected(items: [Item]) -> List<Item> { items.filter(item => not item.is_selected) }

fn selection_in(items: [Item]) -> List<Int> { selected(items).filter_map(item => items.find(item)) }

fn nudged_up(items: [Item]) -> List<Item> {
  var list = copy items
  for at in 1..list.size {
    if list[at].is_selected and not list[at - 1].is_selected { list.swap(at - 1, at) }
  }

  list
}

fn dropped(items: [Item], gap: Int) -> List<Item> {
  unselected(items[..gap]) + selected(items) + unselected(items[gap..])
}

// Makes a move as if no item were locked.
fn moved_freely(items: [Item], wanted: Move) -> List<Item> {
  match wanted {
    :nudge_up => nudged_up(items)
    :nudge_down => nudged_up(items.reversed()).reversed()
    :to_start => selected(items) + unselected(items)
    :to_end => unselected(items) + selected(items)
    :drop(gap) => dropped(items, gap)
    :gather => dropped(items, selection_in(items)[0])
    :to_index(index) => {
      rest = unselected(items)
      above = rest.first_items(index)
      above + selected(items) + rest[above.size..]
    }
  }
}

// Takes the locked items out of `moved`, and puts each back at the index that it had in `items`.
fn with_locks_restored(items: [Item], moved: [Item]) -> List<Item> {
  var list = moved.filter(item => not item.is_locked())
  for at, item in items {
    if item.is_locked() { list.insert(at, item) }
  }

  list
}

fn reordered(items: [Item], moved: [Item]) -> Reordered<Item> {
  Reordered {
    items: moved,
    selection: selection_in(moved),
    new_index: items.filter_map(item => moved.find(item)),
  }
}

pub fn move(items: [Item], wanted: Move) -> Within {
  if wanted is :drop(gap) and (gap < 0 or gap > items.size) { return :blocked(:no_such_gap) }
  if wanted is :to_index(index) and index < 0 { return :blocked(:no_such_gap) }
  if selected(items).any(item => item.is_locked()) { return :blocked(:selected_item_is_locked) }
  if selected(items).is_empty() { return :unchanged(:nothing_selected) }

  if wanted is :to_index(index) {
    room = items[min(index, items.size)..].count(item => not item.is_locked())
    if room < selected(items).size {
      to_end = move(items, :to_end)
      return if to_end is :moved(_) { to_end } else { :unchanged(:already_there) }
    }

    if items[index].is_locked() { return :blocked(:locks_in_the_way) }
  }

  free = items.filter(item => not item.is_locked())
  among_free: Move = match wanted {
    :drop(gap) => :drop(items[..gap].count(item => not item.is_locked()))
    :to_index(index) => :to_index(items[..index].count(item => not item.is_locked()))
    else => wanted
  }

  moved = with_locks_restored(items, moved_freely(free, among_free))
  if moved != items { return :moved(reordered(items, moved)) }
  if wanted is :to_index(_) { return :unchanged(:already_there) }
  if moved_freely(items, wanted) != items { return :blocked(:locks_in_the_way) }
  :unchanged(:already_there)
}

fn exchanged(
  source: [Item],
  target: [Item],
  new_source: [Item],
  new_target: [Item],
) -> Exchanged<Item> {
  Exchanged {
    source: Side {
      items: new_source,
      selection: selection_in(new_source),
      new_place: source.map(item => place_in(new_source, new_target, item)),
    },
    target: Side {
      items: new_target,
      selection: selection_in(new_target),
      new_place: target.map(item => place_in(new_source, new_target, item)),
    },
  }
}

fn place_in(source: [Item], target: [Item], item: Item) -> Place {
  if source.find(item) is some(at) { return :source(at) }
  :target(target.find(item) else panic("the model lost an item"))
}

pub fn transfer(source: [Item], target: [Item], gap: Int) -> Between {
  if gap < 0 or gap > target.size { return :blocked(:no_such_gap) }
  if selected(source).any(item => item.is_locked()) { return :blocked(:selected_item_is_locked) }
  if selected(source).is_empty() { return :unchanged(:nothing_selected) }

  new_target = target[..gap] + selected(source) + target[gap..]
  :moved(exchanged(source, target, unselected(source), new_target))
}

// Returns what takes the place of each item in `leaving`.
fn replacements(leaving: [Item], arriving: [Item]) -> Map<Int, List<Item>> {
  var by_id = Map.of(leaving, item => (item.id, List<Item>()))
  for at, item in arriving { by_id[leaving[min(at, leaving.size - 1)].id].push(item) }
  by_id
}

fn replaced(items: [Item], leaving: [Item], arriving: [Item]) -> List<Item> {
  by_id = replacements(leaving, arriving)
  items.flat_map(item => by_id.get(item.id) else [item])
}

pub fn swap_between(source: [Item], target: [Item]) -> Between {
  ours = selected(source)
  theirs = selected(target)
  if (ours + theirs).any(item => item.is_locked()) { return :blocked(:selected_item_is_locked) }
  if ours.is_empty() and theirs.is_empty() { return :unchanged(:nothing_selected) }
  if ours.is_empty() or theirs.is_empty() { return :blocked(:nothing_to_swap_with) }

  :moved(exchanged(source, target, replaced(source, ours, theirs), replaced(target, theirs, ours)))
}

pub fn swap_within(items: [Item], theirs: [Item]) -> Within {
  ours = selected(items)
  if (ours + theirs).any(item => item.is_locked()) { return :blocked(:selected_item_is_locked) }
  if ours.any(item => theirs.has(item)) { return :blocked(:selections_overlap) }
  if ours.is_empty() and theirs.is_empty() { return :unchanged(:nothing_selected) }
  if ours.is_empty() or theirs.is_empty() { return :blocked(:nothing_to_swap_with) }

  for_ours = replacements(ours, theirs)
  for_theirs = replacements(theirs, ours)
  moved = items.flat_map(item => for_ours.get(item.id) else for_theirs.get(item.id) else [item])
  :moved(reordered(items, with_locks_restored(items, moved)))
}

fn unpinned(items: [Item]) -> List<Item> {
  items.filter(item => item.hold is :unlocked | :loosely_locked)
}

// Puts the pins of `items` back among `free`. Fails with the first one that can't be kept.
fn with_pins_restored(items: [Item], free: [Item]) -> List<Item> {
  new_size = free.size + items.size - unpinned(items).size
  var pins = List<(Int, Item)>()
  for at, item in items {
    if item.hold == :pinned_to_start { pins.push((at, item)) }
    if item.hold == :pinned_to_end { pins.push((new_size - 1 - items[at + 1..].size, item)) }
  }

  for nth, (index, pin) in pins {
    if index < 0 or index >= new_size or (nth > 0 and index <= pins[nth - 1].0) { fail pin }
  }

  var list = copy free
  for (index, pin) in pins { list.insert(index, pin) }
  list
}

// Given what the plain move does to the lists without their pins, puts the pins back.
fn repinned(source: [Item], target: [Item], plain: Between) -> Pinned {
  match plain {
    :moved(free) => {
      (new_source, new_target) = (
        with_pins_restored(source, free.source.items),
        with_pins_restored(target, free.target.items),
      ) catch pin {
        return :blocked(:no_room_for_pin(place_in(source, target, pin)))
      }

      :moved(exchanged(source, target, new_source, new_target))
    }
    :unchanged(why) => :unchanged(why)
    :blocked(:no_such_gap) => :blocked(:no_such_gap)
    :blocked(:selected_item_is_locked) => :blocked(:selected_item_is_locked)
    :blocked(:nothing_to_swap_with) => :blocked(:nothing_to_swap_with)
    :blocked(why) => panic("a move between lists gave {why}")
  }
}

pub fn transfer_pinned(source: [Item], target: [Item], gap: Int) -> Pinned {
  if gap < 0 or gap > target.size { return :blocked(:no_such_gap) }
  if selected(source).any(item => item.is_locked()) { return :blocked(:selected_item_is_locked) }

  repinned(
    source,
    target,
    transfer(unpinned(source), unpinned(target), unpinned(target[..gap]).size),
  )
}

pub fn swap_between_pinned(source: [Item], target: [Item]) -> Pinned {
  if selected(source + target).any(item => item.is_locked()) {
    return :blocked(:selected_item_is_locked)
  }

  repinned(source, target, swap_between(unpinned(source), unpinned(target)))
}
