// Every move is worked out in two stages. The first looks only at the role that each item has, and
// decides which role each position will have afterward. That list of roles is called a layout. The
// second stage, which is here, hands each role's new positions to its items in order. So whatever a
// layout says, items with the same role can't overtake each other.
part proofs/matchings

// The part that an item plays in one move. In a layout, a position has the role of the item that
// will be there.
//
// An anchor is an item whose new position is decided first, so that the rest flow around it. Which
// of the caller's locked items are anchors depends on the move:
// - Within a list, all of them are, and each keeps its index.
// - In a pinned move, only the pins are. Each goes to its slot, which is the position that keeps it
//   as far as before from the end that it's pinned to.
// - In a plain move between lists, none is.
// A locked item that isn't an anchor is an `other`, since it shifts like any unselected item.
//
// In a swap, the partners are the items that the selected ones trade places with.
pub type Role = selected | partner | other | anchor

// For each position in `from`, returns its position in `to`. The first item of a role gets the
// first position that has that role, the second gets the second, and so on.
pub fn match_up(from: [Role], to: [Role]) -> List<Int> {
  proved require same_counts(from, to)
  claim is_matching(from, to, result)
  claim never panics
  claim terminates

  var matches = List<Int>(), search_from = List.filled(Role.all.size, 0)
  matches.reserve(from.size)
  for at, role in from {
    // Every position so far has its match, and each role's search resumes just after its last one.
    invariant every i in 0..at { is_match(from, i, to, matches[i]) }
    invariant every each: Role {
      0 <= search_from[Int(each)] <= to.size
        and to[..search_from[Int(each)]].count_of(each) == from[..at].count_of(each)
    }

    proof counts_grow(from, role, at, from.size)
    var found = search_from[Int(role)]
    while to[found] != role {
      invariant 0 <= found < to.size and to[..found].count_of(role) == from[..at].count_of(role)
      decreases to.size - found

      found += 1
    }

    matches.push(found)
    search_from[Int(role)] = found + 1
  }

  matches
}

pub fn count(roles: [Role], wanted: Role) -> Size {
  claim result == roles.count_of(wanted)

  roles.count(role => role == wanted)
}

pub fn positions_of(roles: [Role], wanted: Role) -> List<Int> {
  claim lists_positions(roles, wanted, result)

  var positions = List<Int>()
  for at, role in roles {
    if role == wanted { positions.push(at) }
  }

  positions
}

// The claims above are written in these terms.

pub spec fn same_counts(a: [Role], b: [Role]) -> Bool {
  a.size == b.size and every role: Role { a.count_of(role) == b.count_of(role) }
}

pub spec fn same_anchors(a: [Role], b: [Role]) -> Bool {
  a.size == b.size and every at in 0..a.size { (a[at] == :anchor) == (b[at] == :anchor) }
}

// The two positions have the same role, and have as many of that role before them.
pub spec fn is_match(from: [Role], i: Int, to: [Role], j: Int) -> Bool {
  0 <= i < from.size
    and 0 <= j < to.size
    and to[j] == from[i]
    and to[..j].count_of(from[i]) == from[..i].count_of(from[i])
}

pub spec fn is_matching(from: [Role], to: [Role], matches: [Int]) -> Bool {
  matches.size == from.size and every i in 0..from.size { is_match(from, i, to, matches[i]) }
}

// The list has all the positions with this role and no others, in ascending order.
pub spec fn lists_positions(roles: [Role], role: Role, positions: [Int]) -> Bool {
  (every at in positions { 0 <= at < roles.size and roles[at] == role })
    and (every at in 0..roles.size { roles[at] != role or positions.has(at) })
    and every k in 1..positions.size { positions[k - 1] < positions[k] }
}
