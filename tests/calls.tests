// Calls each of the package's functions with closures that just read the items.
import reorder { Move }
import ./items { Between, Item, Pinned, Within }

pub fn move(items: [Item], wanted: Move) -> Within {
  reorder.move(items, (_, item) => item.is_selected, (_, item) => item.is_locked(), wanted)
}

pub fn swap_within(items: [Item], partners: [Item]) -> Within {
  reorder.swap_within(
    items,
    (_, item) => item.is_selected,
    (_, item) => partners.has(item),
    (_, item) => item.is_locked(),
  )
}

pub fn transfer(source: [Item], target: [Item], gap: Int) -> Between {
  reorder.transfer(
    source,
    (_, item) => item.is_selected,
    (_, item) => item.is_locked(),
    target,
    gap,
  )
}

pub fn swap_between(source: [Item], target: [Item]) -> Between {
  reorder.swap_between(source, target, (_, item) => item.is_selected, (_, item) => item.is_locked())
}

pub fn transfer_pinned(source: [Item], target: [Item], gap: Int) -> Pinned {
  reorder.transfer_pinned(
    source,
    (_, item) => item.is_selected,
    (_, item) => item.hold,
    target,
    gap,
  )
}

pub fn swap_between_pinned(source: [Item], target: [Item]) -> Pinned {
  reorder.swap_between_pinned(source, target, (_, item) => item.is_selected, (_, item) => item.hold)
}
