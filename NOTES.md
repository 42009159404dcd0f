# Notes

## Open questions about the spec
- **Can a selection pass a locked item?** The spec says that moves work around locked items, and also that "the others" keep their order. Both can't hold if locked items count among the others: moving `S` to the start of `a L S` gives `S L a`, where `a` has crossed `L`. We let selections pass. Within a list, "the others" are the items that are neither selected nor locked.
- **What if an item is both selected and locked?** The whole move is blocked. Moving the rest past it would change the selection's order.
- **What is a swap?** The spec names it but doesn't describe it. Here two selections trade places, first with first, second with second, and so on. Each of the two keeps its own order.
- **What is gathering?** Here it closes the selection up behind its first item. A drop gathers it at any other place.
- **What if one list is passed as both source and target?** It's treated as two lists, since a pure function can't tell it from two that are equal. Transferring the `A` of `Abc` to its own end gives `bc` and `AbcA`, so a caller who keeps either one has lost or copied `A`. README.md warns of this. To refuse it, each call would need an id for each list.

## Rules that must always hold
1. No item is ever lost or copied.
2. The selected items keep their order among themselves, and so do the others.
3. A move within a list never changes a locked item's index, and no locked item leaves its list.
4. The mapping says where each item really went, and the same items are selected afterward.
5. The selection goes where I asked.
6. A move that is blocked or changes nothing says so, and a move that can be made is made.
7. Each of my tests is asked about each item at most once, and with that item's own position.
8. A call's work grows no faster than the lists do.

## Other rules
- If only part of a selection can be nudged, that part moves, and the outcome is `:moved`.
- A drop puts the selection between the unlocked items on each side of the gap. Next to a lock, that can be on the lock's far side: dropping `A` after the `1` of `Ab1c` gives `bA1c`.
- A move counts as a change when an item's position changes, even if it trades places with an equal item.
- After `swap_within`, the selection is the selected items and not their partners, which `new_index` finds.
