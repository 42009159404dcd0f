// Decides which role each position has after a move. roles.stet says how that is used.
//
// A selected item's depth is the number of `other` items that come before it. Locked items stay put
// and each role keeps its order, so the depths say all there is to say about a move within a list.
import ./roles { Role }

// Returns the depth of each selected item, in order.
pub fn depths(roles: [Role]) -> List<Int> {
  var found = List<Int>(), depth = 0
  for role in roles {
    if role == :selected { found.push(depth) }
    if role == :other { depth += 1 }
  }

  found
}

// Returns the layout in which the selected items have these depths and the locks haven't moved.
pub fn at_depths(roles: [Role], wanted: [Int]) -> List<Role> {
  var layout = List<Role>(), placed = 0, depth = 0
  layout.reserve(roles.size)
  for role in roles {
    if role == :locked {
      layout.push(:locked)
    } else if placed < wanted.size and wanted[placed] == depth {
      layout.push(:selected)
      placed += 1
    } else {
      layout.push(:other)
      depth += 1
    }
  }

  layout
}

// Returns the same roles, but with the locked items treated like any others.
pub fn unlocked(roles: [Role]) -> List<Role> {
  roles.map(role => if role == :locked { Role.other } else { role })
}

// Returns a layout with one run of selected items, and this many others on each side of it.
pub fn block(others_before: Int, selected: Int, others_after: Int) -> List<Role> {
  List.filled(others_before, Role.other)
    + List.filled(selected, Role.selected)
    + List.filled(others_after, Role.other)
}

// Returns the roles that a list's items have when it is the second list in a swap.
pub fn as_partners(roles: [Role]) -> List<Role> {
  roles.map(role => if role == :selected { Role.partner } else { Role.other })
}

// Combines two selections of one list, making the second the partners of the first. Returns none if
// an item is in both.
pub fn paired(ours: [Role], theirs: [Role]) -> List<Role>? {
  var roles = copy ours
  for at, role in theirs {
    if role != :selected { continue }
    if ours[at] == :selected { return none }
    roles[at] = :partner
  }

  roles
}

// Returns the layout in which the selected items and their partners have traded places, given how
// many there are of each. It leaves out the locked items.
pub fn traded(roles: [Role], selected: Int, partners: Int) -> List<Role> {
  var layout = List<Role>(), selected_seen = 0, partners_seen = 0
  layout.reserve(roles.size)
  for role in roles {
    match role {
      :selected => {
        layout.grow_by(share(selected_seen, selected, partners), :partner)
        selected_seen += 1
      }
      :partner => {
        layout.grow_by(share(partners_seen, partners, selected), :selected)
        partners_seen += 1
      }
      :other => layout.push(:other)
      :locked => {}
    }
  }

  layout
}

// How many of the arriving items go to the vacated place with this number, counting from 0. Each
// place gets one while they last, and the last place gets all that remain.
fn share(place: Int, places: Int, arriving: Int) -> Int {
  if place >= arriving { 0 } else if place == places - 1 { arriving - place } else { 1 }
}

// Keeps the locks where `roles` has them, and fills the remaining positions from `free`.
pub fn around_locks(roles: [Role], free: [Role]) -> List<Role> {
  var layout = List<Role>(), used = 0
  layout.reserve(roles.size)
  for role in roles {
    if role == :locked {
      layout.push(:locked)
    } else {
      layout.push(free[used])
      used += 1
    }
  }

  layout
}
