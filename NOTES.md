# Notes

## Open questions about the spec
None.

## Rules that must always hold
1. No item is ever lost or copied.
2. The selected items keep their order among themselves, and so do the others. A selection may pass a locked item, so within a list "the others" leaves out the locked items. In a pinned move, it leaves out the pinned ones.
3. No locked item leaves its list. A move within a list never changes a locked item's index. After a pinned move, every pin is exactly as far as before from the end that it's pinned to, and the pins keep their order. A move is blocked for a pin only when that can't be done.
4. The mapping says where each item really went, and the same items are selected afterward.
5. The selection goes where the caller asked.
6. A move that is blocked or changes nothing says so, and a move that can be made is made.
7. A move to an index that's made puts the first selected item at exactly that index, unless the selection has no room between there and the end. Asking for the same index straight afterward says that the selection is already there. Locks are in its way only when a locked item has that index and the selection has room there.
8. Each of the caller's closures is asked about each item at most once, and with that item's own position.
9. A call's work grows no faster than the lists do.

## Other rules
- If only part of a selection can be nudged, that part moves, and the outcome is `:moved`.
- A move counts as a change when an item's position changes, even if it trades places with an equal item.
- After `swap_within`, the selection is the selected items and not their partners, which `new_index` finds.
