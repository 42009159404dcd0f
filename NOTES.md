# Notes

## Open questions about the spec
None.

## Rules that must always hold
1. No item is ever lost or copied.
2. The selected items keep their order among themselves, and so do the others. A selection may pass a locked item, so within a list "the others" leaves out the locked items. In a pinned move, it leaves out the pinned ones.
3. A move within a list never changes a locked item's index, and no locked item leaves its list.
4. The mapping says where each item really went, and the same items are selected afterward.
5. The selection goes where I asked.
6. A move that is blocked or changes nothing says so, and a move that can be made is made.
7. Each of my tests is asked about each item at most once, and with that item's own position.
8. A call's work grows no faster than the lists do.
9. After a pinned move, every pinned item is in its own list, exactly as far as before from the end that it's pinned to, and the pins keep their order. A move is blocked for a pin only when that can't be done.
10. When a move to an index is made, the first selected item is at exactly that index, unless the selection had no room between there and the end.
11. After a move to an index is made, asking for the same index again straight afterward says that the selection is already there.
12. A move to an index says that locks are in the way only when a locked item has that index and the selection has room there.

## Other rules
- A selected item that's locked blocks the whole move. Every hold but `:unlocked` counts as locked.
- In a swap, two selections trade places, first with first, second with second, and so on. Each of the two keeps its own order.
- Gathering closes the selection up behind its first item. A drop gathers it at any other place.
- One list that's passed as both source and target counts as two, and README.md has to warn of it. Transferring the `A` of `Abc` to its own end gives `bc` and `AbcA`.
- In a pinned move, the unpinned items get the lists and the order that `transfer` or `swap_between` would give if the pins weren't there, and fill the indexes that the pins leave free. With nothing pinned, the answers are the same as theirs.
- A pin can't be kept if the index that it needs is outside its new list, or isn't greater than the one that the pin before it needs. The first such pin blocks the whole move, with the source's before the target's. Every other reason comes before this one.
- The pinned moves have a type of their own for why they're blocked, so a caller's `match` on the other calls' reasons needs no arm for pins.
- If only part of a selection can be nudged, that part moves, and the outcome is `:moved`.
- A selection has room at an index if there's an unlocked index for each of its items from there to the end. With no room, the items go where a move to the end puts them, even if a locked item has the index: moving `Ab1` to index 2 gives `bA1`.
- A move counts as a change when an item's position changes, even if it trades places with an equal item.
- After `swap_within`, the selection is the selected items and not their partners, which `new_index` finds.
