# Reviews

## 2027-01-07, at f48e8ee
No bug found.

### What I tried
The callers were separate projects that took the package by `stet add`.

- I compared all six functions with a model of my own, on 2.4 million calls. Every list, selection, mapping and reason agreed. The calls had every list of up to 8 items, every pair of short lists with pins, and random lists of up to 78 items. They used every gap and index of the short lists, and the largest and smallest Int.
- Items that are `Frozen` records, Texts, borrowed Strs, lists, Maps, optionals, NaN and -0.0 came through unchanged.
- I timed every move on five patterns of selection and locks, including nearly all locked and nearly all selected. The slowest took 49 ms on a million Ints, 247 ms on four million, 204 ms on a million Texts, and 4 ms on 100,000 `Frozen` handles to a 1 MB text.
- Two callers that say `must not panic` passed `stet release`, one of them with tests that print and change a variable.
- The demo and the README's two programs print what they should.

### For the owner to decide
These are all in NOTES.md, and none is a bug, but each could trip a user. Capitals are selected and digits are locked.

1. **Typing a locked row's position is refused.** Moving `1aB` to index 0 gives `:blocked(:locks_in_the_way)`, while `:to_start` gives `1Ba`. So in a playlist with a locked intro, typing the first position never works. The other end is more forgiving: moving `Ab1` to index 2 gives `bA1`. This is the open question in NOTES.md.
2. **Repeating a move that worked can say that it's blocked.** Moving `Ab1` to index 9999 gives `bA1`, and asking again gives `:blocked(:locks_in_the_way)`. The same happens after `ABc1de` goes to index 2 and becomes `cdA1Be`. Nothing moves, as the ticket asks, but an app that shows an error for `:blocked` would show one for a selection that's just where it was sent.
3. **A drop next to a lock can land on the lock's other side.** Dropping `A` after the `1` of `Ab1c` gives `bA1c`, with `A` before the `1`. README.md doesn't mention this for `move`.
4. **One list passed as both source and target loses or copies items, with no warning at run time.** Transferring the `A` of `Abc` to its own end gives `bc` and `AbcA`. You've settled this one already, and README.md warns of it.

## 2027-01-07, at 3a4035c
No bug found. This review looked where the one above didn't.

### What I tried
The callers were separate projects that took the package from a fresh clone by `stet add`.

- **JavaScript and WebAssembly builds.** I ran 1,500 sessions of 100 calls on each, where every call works on the lists that the last one left. The lists started with up to 300 items, and the gaps and indexes included 2^31, 2^32, 2^53 and the largest and smallest Int. All six functions agreed with a new model of my own, on 38,816 moves and on every kind of reason. Time grows in proportion there too: on a million Ints, the slowest move took 1.2 s in JavaScript and 107 ms in WebAssembly.
- **Other items.** Bytes, Bools, Chars, tuples, empty records, nested groups, Boxes, stored functions and 64 KB arrays came through all six functions, in a normal build and a development one. So did an array, and two slices of one list as source and target.
- **Awkward tests.** Tests that wait, in 50 tasks at once, and a test that itself calls `move` got the right answers. A test that panics leaves the list as it was, and one that changes the list doesn't compile.
- **A long session.** After 795,379 moves within and between two lists of Texts, every item was there just once, and memory hadn't grown.
- **Shipping.** The package passes `stet release`, and `stet prove deps` passes in a caller, which doesn't get the saved proofs. A caller that says `must not panic` was released, though it indexes its lists by `selection`, `new_index` and a blamed pin's place with no checks of its own.

### For the owner to decide
Neither is a bug. Capitals are selected.

1. **Using the returned `selection` as it comes makes the next call slow on a long list.** It's a List, and the README's test, `(at, _) => selection.has(at)`, compiles just as well with a List as with the Set that the example has. But then it searches the List for every item. With every other row selected, one nudge took 0.5 s on 100,000 Texts and 99 s on a million, against 11 ms and 73 ms with a Set. The demo calls `Set.of(moved.selection)`, but README.md doesn't say to.
2. **The opposite move isn't always an undo.** Nudging `AbC` up and then down gives `bAC`. Swapping `A` and `B` with the `X` of `AmBnX`, and then swapping them again, gives `ABmnX`. Both follow from the rules in NOTES.md, and the mapping is right each time, so an app should undo by the mapping or keep the old list. README.md doesn't mention undo.
