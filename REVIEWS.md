# Reviews

## 2027-01-07, at f48e8ee
No bug found.

### What I tried
The callers were separate projects that took the package by `stet add`.

- I compared all six functions with a model of my own, on 2.4 million calls. Every list, selection, mapping and reason agreed. The calls had every list of up to 8 items, every pair of short lists with pins, and random lists of up to 78 items. They used every gap and index of the short lists, and the largest and smallest Int.
- Items that are `Frozen` records, Texts, borrowed Strs, lists, Maps, optionals, NaN and -0.0 came through unchanged.
- I timed every move on five patterns of selection and locks, including nearly all locked and nearly all selected. The slowest took 49 ms on a million Ints, 247 ms on four million, 204 ms on a million Texts, and 4 ms on 100,000 `Frozen` handles to a 1 MB text.
- Two callers that say `must not panic` passed `stet release`, one of them with tests that print and change a variable.
- The demo and the README's two programs print what they should.

### For the owner to decide
These are all in NOTES.md, and none is a bug, but each could trip a user. Capitals are selected and digits are locked.

1. **Typing a locked row's position is refused.** Moving `1aB` to index 0 gives `:blocked(:locks_in_the_way)`, while `:to_start` gives `1Ba`. So in a playlist with a locked intro, typing the first position never works. The other end is more forgiving: moving `Ab1` to index 2 gives `bA1`. This is the open question in NOTES.md.
2. **Repeating a move that worked can say that it's blocked.** Moving `Ab1` to index 9999 gives `bA1`, and asking again gives `:blocked(:locks_in_the_way)`. The same happens after `ABc1de` goes to index 2 and becomes `cdA1Be`. Nothing moves, as the ticket asks, but an app that shows an error for `:blocked` would show one for a selection that's just where it was sent.
3. **A drop next to a lock can land on the lock's other side.** Dropping `A` after the `1` of `Ab1c` gives `bA1c`, with `A` before the `1`. README.md doesn't mention this for `move`.
4. **One list passed as both source and target loses or copies items, with no warning at run time.** Transferring the `A` of `Abc` to its own end gives `bc` and `AbcA`. You've settled this one already, and README.md warns of it.
