// Decides which role each position has after a move. roles.stet says how that is used.
//
// A selected item's depth is the number of `other` items that come before it. Locked items stay put
// and each role keeps its order, so the depths say all there is to say about a move within a list.
import ./roles { Role }

// Returns the depth of each selected item, in order.
pub fn depths(roles: [Role]) -> List<Int> {
  var found = List<Int>(), depth = 0
  for role in roles {
    if role == :selected { found.push(depth) }
    if role == :other { depth += 1 }
  }

  found
}

// Returns the layout in which the selected items have these depths and the locks haven't moved.
pub fn at_depths(roles: [Role], wanted: [Int]) -> List<Role> {
  var layout = List<Role>(), placed = 0, depth = 0
  layout.reserve(roles.size)
  for role in roles {
    if role == :locked {
      layout.push(:locked)
    } else if placed < wanted.size and wanted[placed] == depth {
      layout.push(:selected)
      placed += 1
    } else {
      layout.push(:other)
      depth += 1
    }
  }

  layout
}

// Returns the same roles, but with the locked items treated like any others.
pub fn unlocked(roles: [Role]) -> List<Role> {
  roles.map(role => if role == :locked { Role.other } else { role })
}

// Returns a layout with one run of selected items, and this many others on each side of it.
pub fn block(others_before: Int, selected: Int, others_after: Int) -> List<Role> {
  List.filled(others_before, Role.other)
    + List.filled(selected, Role.selected)
    + List.filled(others_after, Role.other)
}
