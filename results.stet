// Builds the new lists, selections and mappings from the layouts before and after a move.
part of reorder

fn rearrange<T: Copy>(items: [T], before: [Role], after: [Role]) -> Reordered<T> {
  proved require before.size == items.size and before != after
  proved require roles.same_counts(before, after) and roles.same_anchors(before, after)
  claim is_faithful(items, before, result) and roles.is_matching(before, after, result.new_index)
  claim roles.lists_positions(after, :selected, result.selection)

  old_index = match_up(after, before)
  new_index = match_up(before, after)
  proof roles.matchings_undo_each_other(before, after, new_index, old_index)
  proof roles.matching_keeps_order(before, after, new_index)
  proof roles.matching_keeps_anchors(before, after, new_index)
  Reordered {
    items: old_index.map(from => items[from]),
    selection: positions_of(after, :selected),
    new_index,
  }
}

// Rearranges the two lists as if they were joined end to end, and cuts the result at `split`.
fn exchange<T: Copy>(
  source: [T],
  target: [T],
  before: [Role],
  after: [Role],
  split: Int,
) -> Exchanged<T> {
  proved require before.size == source.size + target.size
  proved require crosses(before, source.size, after, split)
  claim is_fair_exchange(source, target, before, result)
  claim roles.is_matching(before, after, joined_mapping(result))
    and result.source.items.size == split

  old_index = match_up(after, before)
  new_index = match_up(before, after)
  proof roles.matchings_undo_each_other(before, after, new_index, old_index)
  proof roles.matching_keeps_order(before, after, new_index)
  proof only_selections_cross(before, source.size, after, split, new_index)

  moved = Exchanged {
    source: Side {
      items: old_index[..split].map(from => item_at(source, target, from)),
      selection: positions_of(after[..split], :partner),
      new_place: new_index[..source.size].map(to => place_of(to, split)),
    },
    target: Side {
      items: old_index[split..].map(from => item_at(source, target, from)),
      selection: positions_of(after[split..], :selected),
      new_place: new_index[source.size..].map(to => place_of(to, split)),
    },
  }

  prove joined_mapping(moved) == new_index
  prove only_selected_cross(before, moved)

  prove keeps_items(source + target, moved.source.items + moved.target.items, new_index)
  prove roles.lists_positions(after, :partner, moved.source.selection)
  prove roles.lists_positions(after, :selected, moved.target.selection.map(at => split + at))
  moved
}

fn item_at<T: Copy>(source: [T], target: [T], joined_index: Int) -> T {
  require 0 <= joined_index < source.size + target.size

  if joined_index < source.size { source[joined_index] } else { target[joined_index - source.size] }
}

fn place_of(joined_index: Int, split: Size) -> Place {
  if joined_index < split { :source(joined_index) } else { :target(joined_index - split) }
}
