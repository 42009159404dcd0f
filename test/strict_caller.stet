// A caller that must not panic can use all six functions, and can prove its own rules from their
// claims. Its items are records that own memory and hold a float, where the other proofs use Ints.
import reorder { Hold, Move }

must not panic

data Layer { name: Text, opacity: F64, is_selected: Bool, is_locked: Bool }

spec fn keeps_locked(layers: [Layer], new_layers: [Layer]) -> Bool {
  new_layers.size == layers.size and every at in 0..layers.size {
    not layers[at].is_locked or identical(new_layers[at], layers[at])
  }
}

fn after_move(layers: [Layer], wanted: Move) -> List<Layer> {
  claim keeps_locked(layers, result)

  outcome =
    reorder.move(layers, (_, layer) => layer.is_selected, (_, layer) => layer.is_locked, wanted)
  if outcome is :moved(moved) { moved.items } else { layers }
}

fn after_swap(layers: [Layer], partner: Int) -> List<Layer> {
  claim keeps_locked(layers, result)

  outcome = reorder.swap_within(
    layers,
    (_, layer) => layer.is_selected,
    (at, _) => at == partner,
    (_, layer) => layer.is_locked,
  )
  if outcome is :moved(moved) { moved.items } else { layers }
}

fn after_transfer(source: [Layer], target: [Layer], gap: Int) -> (List<Layer>, List<Layer>) {
  claim result.0.size + result.1.size == source.size + target.size

  outcome = reorder.transfer(
    source,
    (_, layer) => layer.is_selected,
    (_, layer) => layer.is_locked,
    target,
    gap,
  )
  if outcome is :moved(moved) { (moved.source.items, moved.target.items) } else { (source, target) }
}

fn after_trade(source: [Layer], target: [Layer]) -> (List<Layer>, List<Layer>) {
  claim result.0.size + result.1.size == source.size + target.size

  outcome = reorder.swap_between(
    source,
    target,
    (_, layer) => layer.is_selected,
    (_, layer) => layer.is_locked,
  )
  if outcome is :moved(moved) { (moved.source.items, moved.target.items) } else { (source, target) }
}

fn hold_of(layer: Layer) -> Hold {
  if layer.is_locked { :pinned_to_start } else { :unlocked }
}

spec fn keeps_pinned(layers: [Layer], new_layers: [Layer]) -> Bool {
  every at in 0..layers.size {
    not layers[at].is_locked or (at < new_layers.size and identical(new_layers[at], layers[at]))
  }
}

fn after_pinned_transfer(source: [Layer], target: [Layer], gap: Int) -> (List<Layer>, List<Layer>) {
  claim keeps_pinned(source, result.0) and keeps_pinned(target, result.1)

  outcome = reorder.transfer_pinned(
    source,
    (_, layer) => layer.is_selected,
    (_, layer) => hold_of(layer),
    target,
    gap,
  )
  if outcome is :moved(moved) { (moved.source.items, moved.target.items) } else { (source, target) }
}

fn after_pinned_trade(source: [Layer], target: [Layer]) -> (List<Layer>, List<Layer>) {
  claim keeps_pinned(source, result.0) and keeps_pinned(target, result.1)

  outcome = reorder.swap_between_pinned(
    source,
    target,
    (_, layer) => layer.is_selected,
    (_, layer) => hold_of(layer),
  )
  if outcome is :moved(moved) { (moved.source.items, moved.target.items) } else { (source, target) }
}

fn starts_with_bird(layers: [Layer]) -> Bool {
  layers.first() is some(layer) and layer.name == "bird"
}

fn main() -> u8 {
  poster: List<Layer> = [
    Layer { name: "title", opacity: 1.0, is_selected: false, is_locked: false },
    Layer { name: "grid", opacity: 0.2, is_selected: false, is_locked: true },
    Layer { name: "bird", opacity: 0.0 / 0.0, is_selected: true, is_locked: false },
  ]
  flyer: List<Layer> = [Layer { name: "paper", opacity: 1.0, is_selected: true, is_locked: false }]

  all_moved = starts_with_bird(after_move(poster, :to_start))
    and starts_with_bird(after_swap(poster, 0))
    and starts_with_bird(after_transfer(poster, flyer, 0).1)
    and starts_with_bird(after_trade(poster, flyer).1)
    and starts_with_bird(after_pinned_transfer(poster, flyer, 0).1)
    and starts_with_bird(after_pinned_trade(poster, flyer).1)
  if all_moved { 0 } else { 1 }
}
