// Every move is worked out in two stages. The first looks only at the role that each item has, and
// decides which role each position will have afterward. That list of roles is called a layout. The
// second stage, which is here, hands each role's new positions to its items in order. So whatever a
// layout says, items with the same role can't overtake each other.

// In a swap, the partners are the items that the selected ones trade places with.
pub type Role = selected | partner | other | locked

// For each position in `from`, returns its position in `to`. The first item of a role gets the
// first position that has that role, the second gets the second, and so on. The two lists have to
// have the same number of each role.
pub fn match_up(from: [Role], to: [Role]) -> List<Int> {
  var matches = List<Int>(), search_from = List.filled(Role.all.size, 0)
  matches.reserve(from.size)
  for role in from {
    var found = search_from[Int(role)]
    while to[found] != role { found += 1 }
    matches.push(found)
    search_from[Int(role)] = found + 1
  }

  matches
}

pub fn positions_of(roles: [Role], wanted: Role) -> List<Int> {
  var positions = List<Int>()
  for at, role in roles {
    if role == wanted { positions.push(at) }
  }

  positions
}
