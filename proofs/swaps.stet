// Why a traded layout puts each item of a swap where rules.stet says.
part of reorder

proof fn flipped_counts(before: [Role], after: [Role], role: Role, at: Int) {
  require layout.is_flipped(before, after), 0 <= at <= before.size
  claim after[..at].count_of(layout.flipped(role)) == before[..at].count_of(role)

  if at > 0 { flipped_counts(before, after, role, at - 1) }
}

proof fn flipping_trades_places(before: [Role], after: [Role], new_index: [Int]) {
  require layout.is_flipped(before, after), roles.is_matching(before, after, new_index)
  claim trades_places(before, new_index)

  prove every i in 0..before.size {
    every j in 0..before.size {
      if are_counterparts(before, i, j) { new_index[i] == j }
    }
  } by {
    flipped_counts(before, after, before[j], j)
    roles.match_is_unique(before, i, after, new_index[i], j)
  }
}

// Where the items that take the place at this index begin, in a layout without the anchors.
spec fn place_start(before: [Role], at: Int) -> Int {
  require 0 <= at <= before.size

  layout.traded_size(before[..at], before.count_of(:selected), before.count_of(:partner))
}

spec fn is_swap_layout(before: [Role], free: [Role]) -> Bool {
  before.count_of(:selected) > 0
    and before.count_of(:partner) > 0
    and layout.is_traded(before, before.count_of(:selected), before.count_of(:partner), free)
}

// An item lands before a cut just if the place that it takes is before that cut.
proof fn lands_beside_cut(before: [Role], free: [Role], item: Int, to: Int, place: Int, cut: Int) {
  require is_swap_layout(before, free), roles.is_match(before, item, free, to)
  require 0 <= place < before.size, takes_place_of(before, item, place), 0 <= cut <= before.size
  claim (to < place_start(before, cut)) == (place < cut)

  (role, start) = (before[item], place_start(before, cut))
  roles.rank_tells_side(before, item, before.size)
  roles.rank_tells_side(before, place, cut)
  roles.rank_tells_side(free, to, start)
}

// The index of the item that has this role, and has `rank` more of that role before it.
spec fn nth_with_role(was: [Role], role: Role, rank: Int) -> Int {
  require 0 <= rank < was.count_of(role)
  claim 0 <= result < was.size and was[result] == role and was[..result].count_of(role) == rank

  earlier = was[..was.size - 1]
  if rank < earlier.count_of(role) { nth_with_role(earlier, role, rank) } else { earlier.size }
}

proof fn every_item_has_a_place(was: [Role]) {
  require was.count_of(:selected) > 0, was.count_of(:partner) > 0
  claim has_places_for_all(was)

  prove every i in 0..was.size {
    was[i] == :anchor or any j in 0..was.size { takes_place_of(was, i, j) }
  } by {
    if was[i] is :selected | :partner {
      opposite = layout.flipped(was[i])
      rank = min(was[..i].count_of(was[i]), was.count_of(opposite) - 1)
      prove takes_place_of(was, i, nth_with_role(was, opposite, rank))
    }
  }
}

proof fn trading_does_swap(
  before: [Role],
  slots: [Role],
  free: [Role],
  after: [Role],
  new_index: [Int],
) {
  require is_swap_layout(before, free), roles.is_matching(before, after, new_index)
  require layout.is_filled(slots, free, after)
  claim does_swap(before, new_index)

  every_item_has_a_place(before)
  prove every i in 0..before.size {
    every j in 0..before.size {
      every later in 0..before.size {
        every earlier in 0..later {
          if takes_place_of(before, i, earlier) and takes_place_of(before, j, later) {
            new_index[i] < new_index[j]
          }
        }
      }
    }
  } by {
    // Leave out the anchors, and cut at the later place. One item lands on each side of the cut.
    prove layout.has_free_counts(slots, new_index[i], free, after)
      and layout.has_free_counts(slots, new_index[j], free, after)
    lands_beside_cut(before, free, i, layout.free_index(slots, new_index[i]), earlier, later)
    lands_beside_cut(before, free, j, layout.free_index(slots, new_index[j]), later, later)
    if new_index[j] <= new_index[i] { free_index_grows(slots, new_index[j], new_index[i]) }
  }
}

proof fn free_index_grows(was: [Role], i: Int, j: Int) {
  require 0 <= i <= j <= was.size
  claim layout.free_index(was, i) <= layout.free_index(was, j)
}
