# reorder

This package moves the selected items of a list, as a layer panel or a playlist does when someone picks a few scattered rows and drags them somewhere else. Its functions nudge, gather, drop and swap a selection, within one list or between two, and they work around locked items. They never change your lists. They return new ones, along with the new selection and a mapping that says where every item went.

## A first move

Add the package to your project with `stet add PATH/TO/THIS/FOLDER you/reorder`.

Its main function is `move`. You give it a list, two closures and the move that you want. Each closure is given an item's index and the item. The first says whether that item is selected, and the second says whether it's locked. This program sends two layers to the start, past a locked grid:

```stet
import you/reorder

data Layer { name: Text, is_locked: Bool = false }

fn main() {
  layers: List<Layer> = [
    Layer { name: "title" },
    Layer { name: "grid", is_locked: true },
    Layer { name: "bird" },
    Layer { name: "tree" },
    Layer { name: "cloud" },
  ]
  selection = Set.of([2, 4])

  match reorder.move(layers, (at, _) => selection.has(at), (_, layer) => layer.is_locked, :to_start) {
    :moved(moved) => {
      Console.print(moved.items.map(layer => layer.name).join(" "))  // bird grid cloud title tree
      Console.print("{moved.selection}")  // [0, 2]
      Console.print("{moved.new_index}")  // [3, 1, 0, 4, 2]
    }
    :unchanged(why) => Console.print("nothing to do: {why.name}")
    :blocked(why) => Console.print("blocked: {why.name}")
  }
}
```

Save it as main.stet, and run it with `stet run main.stet`. It prints what its comments say.

In this package, demo/main.stet is a small layer panel to start from. `stet build demo/main.stet -o tmp/demo` builds it.

## Within a list

In these pictures, capitals are selected and digits are locked. A locked item keeps its index, and the rest flow around it.

`move(items, is_selected, is_locked, wanted)` makes one of these moves:

| `wanted` | What it does | `aB1cDe` becomes |
|-|-|-|
| `:nudge_up` | Each selected item passes one unselected, unlocked item toward index 0, if it can | `Ba1Dce` |
| `:nudge_down` | The same toward the end | `ac1BeD` |
| `:to_start` | Moves the selection to the start | `BD1ace` |
| `:to_end` | Moves it to the end | `ac1eBD` |
| `:gather` | Closes it up behind its first item | `aB1Dce` |
| `:drop(4)` | Drops it into the gap before index 4 | `ac1BDe` |
| `:to_index(3)` | Closes it up so that it starts at index 3 of the new list | `ac1BDe` |

Gaps run from 0 to the list's size, and are counted as the user sees them, with the selected items still in place. So a dropped selection lands short of its gap's number when some of it came from above.

A drop next to a lock can land on the lock's far side. It puts the selection between the unselected, unlocked items on each side of the gap, and then the items flow around the locks, which keep their indexes. Dropping the `A` of `Ab1c` into gap 3, after the lock, gives `bA1c`: `A` has to come between `b` and `c`, and the only free index there is before the lock.

`swap_within(items, is_selected, is_partner, is_locked)` has the selected items trade places with their partners, first with first, second with second and so on. If one side has more, its extra items follow the last one that got a place. Swapping `ABC` with `X` turns `ABCmX` into `XmABC`.

Both functions give the new `items`, the selected items' new indexes as `selection`, and `new_index`, where the item that was at `i` is now at `new_index[i]`.

## Moving to an index

`:to_index` counts in the new list, as a "Move to position" box needs. Indexes count from 0, and include locked items. Moving `aBcDef` to index 3 gives `aceBDf`, while a drop into gap 3 gives `acBDef`.

A selection has room at an index if there's an unlocked index for each of its items from there to the end. That decides what happens:

- If it has no room, the items go where `:to_end` puts them, even if a locked item has the index. So 9999 can mean last, and moving `Ab1` to index 2 gives `bA1`.
- If it has room but a locked item has that very index, the outcome is `:blocked(:locks_in_the_way)`, since the selection can't start there. That's the only time that locks are in its way.
- Otherwise the first selected item goes to exactly that index, and the rest follow it with only locked items between them.

If the move isn't blocked but would leave every item where it is, the outcome is `:unchanged(:already_there)`, even if locks split the selection or keep it from the very end. Asking for the same index straight after a move always gives that answer. For example, moving `ABc1de` to index 2 gives `cdA1Be`, which is then already there.

## Between two lists

`transfer` sends the selection to another list, and `swap_between` has the selections of two lists trade places, in the same way as `swap_within`.

| Call | Example |
|-|-|
| `transfer(source, is_selected, is_locked, target, gap)` | With gap 1, `aBcD` and `xy` become `ac` and `xBDy` |
| `swap_between(source, target, is_selected, is_locked)` | `aBc` and `XwY` become `aXYc` and `Bw` |

The closures of `swap_between` are given a place, `:source(i)` or `:target(i)`, instead of an index. Both calls give a `source` and a `target`, each with its new `items`, its `selection` and `new_place`, where that list's old item `i` is now at `new_place[i]`.

Locked items never leave their list, but their indexes shift as it closes up or makes room. To keep them in place, pin them.

Pass two different lists. One list that's passed twice counts as two, so keeping either result would lose or copy items. To drop a selection into its own list, use `move`.

## Pinned items

`transfer_pinned(source, is_selected, hold_of, target, gap)` and `swap_between_pinned(source, target, is_selected, hold_of)` are the same two moves with `hold_of` instead of `is_locked`. It's asked about the items of both lists. It's given a place and the item, and returns a `Hold`:

| Hold | The item | In the pictures below |
|-|-|-|
| `:unlocked` | May be selected and moved | Letters |
| `:loosely_locked` | Stays in its list, but may shift | `*` `+` |
| `:pinned_to_start` | Keeps its index | Digits |
| `:pinned_to_end` | Keeps the number of items that come after it | `$` `%` |

The last three all count as locked, so selecting such an item blocks the move.

```stet
import you/reorder { Hold }

data Track { name: Text, hold: Hold = :unlocked }

fn names(tracks: [Track]) -> Text { tracks.map(track => track.name).join(" ") }

fn main() {
  morning: List<Track> = [
    Track { name: "reel" },
    Track { name: "ad", hold: :pinned_to_start },
    Track { name: "waltz" },
    Track { name: "polka" },
  ]
  evening: List<Track> = [
    Track { name: "intro", hold: :pinned_to_start },
    Track { name: "tango" },
    Track { name: "outro", hold: :pinned_to_end },
  ]

  // Sends the first track to the very end of the other playlist.
  match reorder.transfer_pinned(morning, (at, _) => at == 0, (_, track) => track.hold, evening, 3) {
    :moved(moved) => {
      Console.print(names(moved.source.items))  // waltz ad polka
      Console.print(names(moved.target.items))  // intro tango reel outro
      Console.print("{moved.target.selection}")  // [2]
    }
    :unchanged(why) => Console.print("nothing to do: {why.name}")
    :blocked(:no_room_for_pin(place)) => Console.print("no room for the pin at {place}")
    :blocked(why) => Console.print("blocked: {why.name}")
  }
}
```

The items that aren't pinned end up in the lists and the order that `transfer` or `swap_between` would give if the pins weren't there, and fill the indexes that the pins leave free. The gap is counted as the user sees the target, pins included, and the selection lands between the unpinned items on each side of it. With nothing pinned, the answers are the same as theirs.

| Move | Source and target | They become |
|-|-|-|
| Transfer to gap 1 | `aB1cDe` and `x2yz` | `ac1e` and `x2BDyz` |
| Transfer to gap 0 | `1aBc$` and `2x%` | `1ac$` and `2Bx%` |
| Transfer to gap 0 | `A*1bc` and `+2x` | `*b1c` and `A2+x` |
| Swap | `A1bc$` and `X2YZw%` | `X1YZbc$` and `A2w%` |

A list that shrinks or grows may have no room for its pins. A pin can't be kept if the index that it needs is outside the new list, as when `AB` leaves `AB1c`, or isn't greater than the index that the pin before it needs, as when `A` leaves `A1$`. The whole move is then blocked with `:no_room_for_pin(place)`, where `place` has that pin's list and old index. It's the first such pin, looking at the source before the target.

Both calls return an `Outcome<Exchanged<T>, PinnedBlocked>`. The other four calls' reasons are a `Blocked`, which has no case for pins.

## One move after another

The `selection` that a call returns is a List, so make it a Set before the next call's closure uses it. `selection.has(at)` compiles with either, but a List is searched again for every item. With every other row of 400,000 selected, a nudge then takes seconds instead of milliseconds. The same goes for each list's `selection` after a move between two.

```stet
import you/reorder

fn main() {
  var songs: List<Text> = ["reel", "jig", "waltz", "polka", "tango"]
  var selection = Set.of([2, 4])

  // Nudges the same two songs up twice.
  for _ in 0..2 {
    outcome = reorder.move(songs, (at, _) => selection.has(at), (_, _) => false, :nudge_up)
    if outcome is :moved(moved) {
      songs = moved.items
      selection = Set.of(moved.selection)  // A Set keeps the next move fast.
    }
  }

  Console.print(songs.join(" "))  // waltz reel tango jig polka
}
```

## Undoing a move

The opposite move isn't always an undo. Nudging `AbC` up and then down gives `bAC`, since only `C` could go up but both come down. Swapping `A` and `B` with the `X` of `AmBnX` twice gives `ABmnX`.

To undo a move, keep the old list, or get it back from the mapping. The old list's item `i` is `moved.items[moved.new_index[i]]`:

```stet
import you/reorder

fn main() {
  items: List<Text> = ["A", "b", "C"]
  selection = Set.of([0, 2])

  outcome = reorder.move(items, (at, _) => selection.has(at), (_, _) => false, :nudge_up)
  if outcome is :moved(moved) {
    Console.print(moved.items.join(""))  // ACb
    Console.print("{moved.new_index}")  // [0, 2, 1]

    restored = moved.new_index.map(at => moved.items[at])
    Console.print(restored.join(""))  // AbC
  }
}
```

After a move between two lists, each list's `new_place` gives that list back in the same way. Look a `:source(at)` up in `moved.source.items`, and a `:target(at)` in `moved.target.items`.

## When nothing moves

Only a `:moved` outcome has new lists. After any other, the lists that you passed in are still right.

| Outcome | Why |
|-|-|
| `:unchanged(:nothing_selected)` | No item is selected |
| `:unchanged(:already_there)` | The selection is where the move would put it, as when it's nudged against the end of the list |
| `:blocked(:locks_in_the_way)` | Nothing can move, though something would if no item were locked. A move to an index has [its own rule](#moving-to-an-index) |
| `:blocked(:selected_item_is_locked)` | A selected item or a partner is locked. To move the rest anyway, have `is_selected` leave locked items out |
| `:blocked(:no_such_gap)` | The gap isn't in the list, or the index is negative |
| `:blocked(:nothing_to_swap_with)` | Only one side of a swap has any items |
| `:blocked(:selections_overlap)` | An item is both selected and a partner |
| `:blocked(:no_room_for_pin(place))` | A pinned move can't keep the pin that's at `place` |

If several reasons hold, `:no_such_gap` comes first, then `:selected_item_is_locked`, and then any other, with `:no_room_for_pin` last.

## What's proved

The compiler proves these rules for lists of any size, with any selection and any locks:

- No item is lost or copied, and each is where the mapping says.
- The selected items keep their order, and so do the others. In a swap, each side keeps its own order. Within a list, "the others" leaves out the locked items, since items flow past those. In a pinned move, it leaves out the pins.
- Within a list, a locked item keeps its index. Between lists, the selected items change lists, and no other item does.
- After a pinned move, each pin is in its own list, as far as before from the end that it's pinned to, and the pins keep their order.
- A move is blocked for a pin only if the new lists couldn't keep all the pins both in place and in order. The pin that's named is the first that can't be kept.
- The new selection is just the items that were selected. Between lists, each list's selection is the items that arrived in it.
- A nudge, a move to an end, a gather, a drop, a transfer and both swaps put the selection where this page says, with or without pins, and even if a swap's sides differ in size.
- A move to an index does all that "Moving to an index" says, and that includes asking again with the new list, the new selection and the same locks.
- Any other kind of move that would leave every item where it is gives `:locks_in_the_way` if something would move with no item locked, and `:already_there` if not.
- `:moved` means that some item has a new position. Any other outcome means what "When nothing moves" says, and if several reasons hold, you get the one that it puts first.
- Each of your closures is asked about an item at most once, and is only ever given an item with its own position.
- Every call returns if your closures do, and doesn't panic unless they do or memory runs out. Code that says `must not panic` can call all six functions.

The claims are in reorder.stet, and rules.stet defines their terms. Those about panics and how often a closure is asked are in proved.stet.

The proofs stop here:

- They're checked for lists of Int, and for the records in test/strict_caller.stet. The code is the same for any type, and only passes items to your closures and copies them.
- The claims about results are for closures that have no side effects.
- Nothing checks that the two lists of a transfer or a swap are different lists in your program.

No rule is left to a check at run time. `stet add` warns of "unproved guards that could panic" because it doesn't look at the claims, which prove that none of them can.

## What's only tested

Closures with side effects get the same results as pure ones. The package's tests check this for all six functions, on every short list and on longer random ones. On such lists they also compare all six with a slow, plain model, and compare a pinned move that has nothing pinned with `transfer` or `swap_between`.

The programs on this page print what their comments say. The script test/readme.sh runs them.

A call takes time in proportion to the lists' size, plus the cost of your closures. The program test/large.stet runs every kind of move on a million Ints, and fails if one takes over 4 s. The slowest took under 100 ms. The new lists hold copies of the items, so wrap large ones in `Frozen`.

To check all of this yourself, run `stet prove` and `stet test --scripts` in this folder.
