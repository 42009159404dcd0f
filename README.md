# reorder

Pure functions that nudge, gather, drop and swap scattered selections within or between lists, as a layer panel or a playlist needs. They work around locked items, and say where everything went.

Add the package with `stet add PATH/TO/THIS/FOLDER you/reorder`, and then:

```stet
import you/reorder

data Layer { name: Text, is_locked: Bool = false }

fn main() {
  layers: List<Layer> = [
    Layer { name: "title" },
    Layer { name: "grid", is_locked: true },
    Layer { name: "bird" },
    Layer { name: "tree" },
    Layer { name: "cloud" },
  ]
  selection = Set.of([2, 4])

  // Each test is given an item's index and the item.
  match reorder.move(layers, (at, _) => selection.has(at), (_, layer) => layer.is_locked, :to_start) {
    :moved(moved) => {
      Console.print(moved.items.map(layer => layer.name).join(" "))  // bird grid cloud title tree
      Console.print("{moved.selection}")  // [0, 2]
      Console.print("{moved.new_index}")  // [3, 1, 0, 4, 2]
    }
    :unchanged(why) => Console.print("nothing to do: {why.name}")
    :blocked(why) => Console.print("blocked: {why.name}")
  }
}
```

demo/main.stet is a small layer panel to start from. `stet build demo/main.stet -o tmp/demo` builds it.

## Within a list

In these pictures, capitals are selected and digits are locked. A locked item keeps its index, and the rest flow around it.

`move(items, is_selected, is_locked, wanted)` makes one of these moves:

| `wanted` | What it does | `aB1cDe` becomes |
|-|-|-|
| `:nudge_up` | Each selected item passes one unselected, unlocked item toward index 0, if it can | `Ba1Dce` |
| `:nudge_down` | The same toward the end | `ac1BeD` |
| `:to_start` | Moves the selection to the start | `BD1ace` |
| `:to_end` | Moves it to the end | `ac1eBD` |
| `:gather` | Closes it up behind its first item | `aB1Dce` |
| `:drop(4)` | Drops it into the gap before index 4 | `ac1BDe` |

Gaps run from 0 to the list's size, and are counted as the user sees them, with the selected items still in place.

`swap_within(items, is_selected, is_partner, is_locked)` has the selected items trade places with their partners, first with first, second with second and so on. If one side has more, its extra items follow the last one that got a place. Swapping `ABC` with `X` turns `ABCmX` into `XmABC`.

Both give the new `items`, the selected items' new indexes as `selection`, and `new_index`, where the item that was at `i` is now at `new_index[i]`.

## Between two lists

| Call | Example |
|-|-|
| `transfer(source, is_selected, is_locked, target, gap)` | With gap 1, `aBcD` and `xy` become `ac` and `xBDy` |
| `swap_between(source, target, is_selected, is_locked)` | `aBc` and `XwY` become `aXYc` and `Bw` |

The tests of `swap_between` are given a place, `:source(i)` or `:target(i)`, instead of an index. Both calls give a `source` and a `target`, each with its new `items`, its `selection` and `new_place`, where that list's old item `i` is now at `new_place[i]`.

Locked items never leave their list, but their indexes shift as it closes up or makes room. Pass two different lists: to drop a selection into its own list, use `move`.

## When nothing moves

| Outcome | Why |
|-|-|
| `:unchanged(:nothing_selected)` | No item is selected |
| `:unchanged(:already_there)` | The selection is where the move would put it, as when it's nudged against the end of the list |
| `:blocked(:locks_in_the_way)` | Nothing can move, though something would if no item were locked |
| `:blocked(:selected_item_is_locked)` | A selected item or a partner is locked. To move the rest anyway, have `is_selected` leave locked items out |
| `:blocked(:no_such_gap)` | The gap isn't in the list |
| `:blocked(:nothing_to_swap_with)` | Only one side of a swap has any items |
| `:blocked(:selections_overlap)` | An item is both selected and a partner |

If several reasons hold, `:no_such_gap` comes first, then `:selected_item_is_locked`, and then the one that's left.

## What's proved

For lists of any size, with any selection and any locks:

- No item is lost or copied, and each is where the mapping says.
- The selected items keep their order, and so do the others. In a swap, each side keeps its own order. Within a list, "the others" leaves out the locked items, since items flow past those.
- Within a list, a locked item keeps its index. Between lists, the selected items change lists, and no other item does.
- The new selection is just the items that were selected.
- A nudge, a move to an end, a gather, a drop, a transfer and both swaps put the selection where this page says, even if a swap's sides differ in size.
- `:moved` means that some item has a new position. Any other outcome means that its reason holds. A move that would leave every item where it is gives `:locks_in_the_way` if something would move with no item locked, and `:already_there` if not.
- If several reasons hold, the one that's given is the one that this page says.
- Each of your tests is asked about an item at most once, and is only ever given an item with its own position.
- Every call returns if your tests do, and doesn't panic unless they do or memory runs out. Code that says `must not panic` can call all four functions.

The claims are in reorder.stet, and rules.stet defines their terms. Those about panics and how often a test is asked are in proved.stet.

The proofs stop here:

- They're checked for lists of Int, and for the records in test/strict_caller.stet. The code is the same for any type, and only passes items to your tests and copies them.
- The claims about results are for tests that have no side effects.
- Nothing checks that the two lists of a transfer or a swap are different lists in your program.

No rule is left to a check at run time. `stet add` mentions unproved guards because it doesn't use the claims, which rule them all out.

## What's only tested

That tests with side effects get the same results as pure ones. This is checked for all four functions, on every short list and on longer random ones. All four are also compared with a plain model in the same way.

That a call takes time in proportion to the lists' size, plus the cost of your tests. test/large.stet runs every kind of move on a million Ints, and fails if one takes over 4 s. The slowest took under 100 ms. The new lists hold copies of the items, so wrap large ones in `Frozen`.
