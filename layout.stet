// Decides which role each position has after a move. roles.stet says how that is used.
//
// A selected item's depth is the number of `other` items that come before it. Locked items stay put
// and each role keeps its order, so the depths say all there is to say about a move within a list.
import ./roles { Role, counts_grow, same_counts, same_locks }

// Returns the depth of each selected item, in order.
pub fn depths(roles: [Role]) -> List<Int> {
  claim are_depths(roles, result) and fit(roles, result)

  var found = List<Int>(), depth = 0
  for at, role in roles {
    invariant depth == roles[..at].count_of(:other)
    invariant are_depths(roles[..at], found) and fit(roles[..at], found)

    if role == :selected { found.push(depth) }
    if role == :other { depth += 1 }
  }

  found
}

// Returns the layout in which the selected items have these depths and the locks haven't moved.
pub fn at_depths(roles: [Role], wanted: [Int]) -> List<Role> {
  proved require not roles.has(:partner) and fit(roles, wanted)
  claim same_counts(roles, result) and same_locks(roles, result) and are_depths(result, wanted)

  var layout = List<Role>(), placed = 0, depth = 0
  layout.reserve(roles.size)
  for at, role in roles {
    invariant same_locks(roles[..at], layout) and layout.count_of(:partner) == 0
    invariant layout.count_of(:locked) == roles[..at].count_of(:locked)
    invariant placed == layout.count_of(:selected) and depth == layout.count_of(:other)
    invariant placed + depth == roles[..at].count_of(:selected) + roles[..at].count_of(:other)
    invariant placed <= wanted.size and depth <= roles.count_of(:other)
    invariant placed == wanted.size or depth <= wanted[placed]
    invariant are_depths(layout, wanted[..placed])

    proof counts_grow(roles, :selected, at, roles.size)
    proof counts_grow(roles, :other, at, roles.size)
    if role == :locked {
      layout.push(:locked)
    } else if placed < wanted.size and wanted[placed] == depth {
      layout.push(:selected)
      placed += 1
    } else {
      layout.push(:other)
      depth += 1
    }
  }

  layout
}

// Returns the same roles, but with the locked items treated like any others.
pub fn unlocked(roles: [Role]) -> List<Role> {
  roles.map(role => if role == :locked { Role.other } else { role })
}

// Returns a layout with one run of selected items, and this many others on each side of it.
pub fn block(others_before: Int, selected: Int, others_after: Int) -> List<Role> {
  List.filled(others_before, Role.other)
    + List.filled(selected, Role.selected)
    + List.filled(others_after, Role.other)
}

// Returns the roles that a list's items have when it is the second list in a swap.
pub fn as_partners(roles: [Role]) -> List<Role> {
  roles.map(role => if role == :selected { Role.partner } else { Role.other })
}

// Combines two selections of one list, making the second the partners of the first. Returns none if
// an item is in both.
pub fn paired(ours: [Role], theirs: [Role]) -> List<Role>? {
  var roles = copy ours
  for at, role in theirs {
    if role != :selected { continue }
    if ours[at] == :selected { return none }
    roles[at] = :partner
  }

  roles
}

// Returns the layout in which the selected items and their partners have traded places, given how
// many there are of each. It leaves out the locked items.
pub fn traded(roles: [Role], selected: Int, partners: Int) -> List<Role> {
  var layout = List<Role>(), selected_seen = 0, partners_seen = 0
  layout.reserve(roles.size)
  for role in roles {
    match role {
      :selected => {
        layout.grow_by(share(selected_seen, selected, partners), :partner)
        selected_seen += 1
      }
      :partner => {
        layout.grow_by(share(partners_seen, partners, selected), :selected)
        partners_seen += 1
      }
      :other => layout.push(:other)
      :locked => {}
    }
  }

  layout
}

// How many of the arriving items go to the vacated place with this number, counting from 0. Each
// place gets one while they last, and the last place gets all that remain.
fn share(place: Int, places: Int, arriving: Int) -> Int {
  if place >= arriving { 0 } else if place == places - 1 { arriving - place } else { 1 }
}

// Keeps the locks where `roles` has them, and fills the remaining positions from `free`.
pub fn around_locks(roles: [Role], free: [Role]) -> List<Role> {
  var layout = List<Role>(), used = 0
  layout.reserve(roles.size)
  for role in roles {
    if role == :locked {
      layout.push(:locked)
    } else {
      layout.push(free[used])
      used += 1
    }
  }

  layout
}

pub spec fn are_depths(roles: [Role], list: [Int]) -> Bool {
  list.size == roles.count_of(:selected) and every at in 0..roles.size {
    if roles[at] == :selected {
      list.get(roles[..at].count_of(:selected)) == roles[..at].count_of(:other)
    }
  }
}

// Some layout of these roles has these depths.
pub spec fn fit(roles: [Role], list: [Int]) -> Bool {
  list.size == roles.count_of(:selected)
    and (every depth in list { 0 <= depth <= roles.count_of(:other) })
    and every k in 1..list.size { list[k - 1] <= list[k] }
}
