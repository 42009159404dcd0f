// Why flipping the roles of two selections of one size makes their items trade places.
part of reorder

proof fn flipped_counts(before: [Role], after: [Role], role: Role, at: Int) {
  require layout.is_flipped(before, after), 0 <= at <= before.size
  claim after[..at].count_of(layout.flipped(role)) == before[..at].count_of(role)

  if at > 0 { flipped_counts(before, after, role, at - 1) }
}

proof fn flipping_trades_places(before: [Role], after: [Role], new_index: [Int]) {
  require layout.is_flipped(before, after), roles.is_matching(before, after, new_index)
  claim trades_places(before, new_index)

  prove every i in 0..before.size {
    every j in 0..before.size {
      if are_counterparts(before, i, j) { new_index[i] == j }
    }
  } by {
    flipped_counts(before, after, before[j], j)
    roles.match_is_unique(before, i, after, new_index[i], j)
  }
}
