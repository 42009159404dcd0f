// Facts about counting roles, and what follows from them for a matching.
part of roles

pub proof fn counts_add_up(roles: [Role]) {
  claim roles.size
    == roles.count_of(:selected)
      + roles.count_of(:partner)
      + roles.count_of(:other)
      + roles.count_of(:anchor)
}

pub proof fn counts_grow(roles: [Role], role: Role, i: Int, j: Int) {
  require 0 <= i <= j <= roles.size
  claim roles[..i].count_of(role) <= roles[..j].count_of(role)
  claim if i < j and roles[i] == role { roles[..i].count_of(role) < roles[..j].count_of(role) }
}

// An item's rank is the number of its role that come before it. That tells which side of a cut it's
// on.
pub proof fn rank_tells_side(roles: [Role], at: Int, cut: Int) {
  require 0 <= at < roles.size, 0 <= cut <= roles.size
  claim (at < cut) == (roles[..at].count_of(roles[at]) < roles[..cut].count_of(roles[at]))
}

// Items with the same role keep their order, and no two items get the same position.
pub proof fn matching_keeps_order(from: [Role], to: [Role], matches: [Int]) {
  require is_matching(from, to, matches)
  claim every j in 0..from.size {
    every i in 0..j {
      if from[i] == from[j] { matches[i] < matches[j] } else { matches[i] != matches[j] }
    }
  }

  prove every j in 0..from.size {
    every i in 0..j {
      if from[i] == from[j] { matches[i] < matches[j] }
    }
  } by {
    counts_grow(from, from[i], i, j)
    if matches[j] <= matches[i] { counts_grow(to, from[i], matches[j], matches[i]) }
  }
}

// A position has only one match.
pub proof fn match_is_unique(from: [Role], i: Int, to: [Role], j: Int, k: Int) {
  require is_match(from, i, to, j), is_match(from, i, to, k)
  claim j == k
}

pub proof fn matchings_undo_each_other(from: [Role], to: [Role], there: [Int], back: [Int]) {
  require is_matching(from, to, there), is_matching(to, from, back)
  claim every i in 0..from.size { back[there[i]] == i } by {
    match_is_unique(to, there[i], from, back[there[i]], i)
  }
}

pub proof fn matching_keeps_anchors(from: [Role], to: [Role], matches: [Int]) {
  require is_matching(from, to, matches), same_anchors(from, to)
  claim every i in 0..from.size {
    if from[i] == :anchor { matches[i] == i }
  } by {
    match_is_unique(from, i, to, matches[i], i)
  }

  prove every i in 0..=from.size { from[..i].count_of(:anchor) == to[..i].count_of(:anchor) }
}
