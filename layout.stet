// Decides which role each position has after a move. roles.stet says how that is used.
//
// A selected item's depth is the number of `other` items that come before it. Anchors stay put and
// each role keeps its order, so the depths say all there is to say about a move within a list.
import ./roles { Role, counts_add_up, counts_grow, same_counts, same_anchors }

// Returns the depth of each selected item, in order.
pub fn depths(roles: [Role]) -> List<Int> {
  claim are_depths(roles, result) and fit(roles, result)

  var found = List<Int>(), depth = 0
  for at, role in roles {
    invariant depth == roles[..at].count_of(:other)

    if role == :selected { found.push(depth) }
    if role == :other { depth += 1 }
  }

  found
}

// Returns the layout in which the selected items have these depths and the anchors haven't moved.
pub fn at_depths(roles: [Role], wanted: [Int]) -> List<Role> {
  proved require not roles.has(:partner) and fit(roles, wanted)
  claim same_counts(roles, result) and same_anchors(roles, result) and are_depths(result, wanted)

  var layout = List<Role>(), placed = 0, depth = 0
  layout.reserve(roles.size)
  for at, role in roles {
    invariant same_anchors(roles[..at], layout) and layout.count_of(:partner) == 0
    invariant layout.count_of(:anchor) == roles[..at].count_of(:anchor)
    invariant placed == layout.count_of(:selected) and depth == layout.count_of(:other)
    invariant placed + depth == roles[..at].count_of(:selected) + roles[..at].count_of(:other)
    invariant placed <= wanted.size and depth <= roles.count_of(:other)
    invariant placed == wanted.size or depth <= wanted[placed]
    invariant are_depths(layout, wanted[..placed])

    if role == :anchor {
      layout.push(:anchor)
    } else if placed < wanted.size and wanted[placed] == depth {
      layout.push(:selected)
      placed += 1
    } else {
      layout.push(:other)
      depth += 1
    }
  }

  layout
}

// Returns the same roles, but with the anchors treated like any others.
pub fn unanchored(roles: [Role]) -> List<Role> {
  roles.map(role => if role == :anchor { Role.other } else { role })
}

// Returns a layout with one run of selected items, and this many others on each side of it.
pub fn block(others_before: Int, selected: Int, others_after: Int) -> List<Role> {
  require others_before >= 0 and selected >= 0 and others_after >= 0
  claim result.size == others_before + selected + others_after
  claim is_block(result, others_before, others_before + selected)
  claim result.count_of(:selected) == selected
    and result.count_of(:other) == others_before + others_after

  List.filled(others_before, Role.other)
    + List.filled(selected, Role.selected)
    + List.filled(others_after, Role.other)
}

// Returns the roles that a list's items have when it is the second list in a swap.
pub fn as_partners(roles: [Role]) -> List<Role> {
  roles.map(role => if role == :selected { Role.partner } else { Role.other })
}

// Combines two selections of one list, making the second the partners of the first. Returns none if
// an item is in both.
pub fn paired(ours: [Role], theirs: [Role]) -> List<Role>? {
  require ours.size == theirs.size
  claim (result is none)
    == any at in 0..ours.size { ours[at] == :selected and theirs[at] == :selected }
  claim if result is some(roles) {
    roles.size == ours.size and every at in 0..ours.size {
      roles[at] == if theirs[at] == :selected { Role.partner } else { ours[at] }
    }
  }

  var roles = copy ours
  for at, role in theirs {
    if role != :selected { continue }
    if ours[at] == :selected { return none }
    roles[at] = :partner
  }

  roles
}

// Returns the layout in which the selected items and their partners have traded places, given how
// many there are of each. It leaves out the anchors.
pub fn traded(roles: [Role], selected: Int, partners: Int) -> List<Role> {
  proved require selected > 0 and roles.count_of(:selected) <= selected
  proved require partners > 0 and roles.count_of(:partner) <= partners
  claim has_traded_counts(roles, selected, partners, result)
  claim is_traded(roles, selected, partners, result)
  claim if selected == partners {
    every at in 0..roles.size { flips(roles, at, result) }
  }

  claim if roles.has(:selected) {
    any at in 0..roles.size {
      roles[at] is :selected | :partner and flips(roles, at, result)
    }
  }

  var layout = List<Role>(), selected_seen = 0, partners_seen = 0
  layout.reserve(roles.size)
  for at, role in roles {
    invariant selected_seen == roles[..at].count_of(:selected)
    invariant partners_seen == roles[..at].count_of(:partner)
    invariant has_traded_counts(roles[..at], selected, partners, layout)
    invariant every i in 0..=at { starts_with_trade(roles[..i], selected, partners, layout) }

    invariant if selected_seen + partners_seen > 0 {
      any i in 0..at { roles[i] is :selected | :partner and flips(roles, i, layout) }
    }

    proof counts_grow(roles, role, at, roles.size)
    proof counts_add_up(layout)
    match role {
      :selected => {
        layout.grow_by(share(selected_seen, selected, partners), :partner)
        selected_seen += 1
      }
      :partner => {
        layout.grow_by(share(partners_seen, partners, selected), :selected)
        partners_seen += 1
      }
      :other => layout.push(:other)
      :anchor => {}
    }
  }

  layout
}

// How many of the arriving items go to the vacated place with this number, counting from 0. Each
// place gets one while they last, and the last place gets all that remain.
fn share(place: Int, places: Int, arriving: Int) -> Int {
  require 0 <= place < places

  if place >= arriving { 0 } else if place == places - 1 { arriving - place } else { 1 }
}

// Keeps the anchors where `roles` has them, and fills the remaining positions from `free`.
pub fn around_anchors(roles: [Role], free: [Role]) -> List<Role> {
  proved require free.count_of(:anchor) == 0
  proved require free.size == roles.size - roles.count_of(:anchor)
  claim is_filled(roles, free, result)
  claim every role: Role {
    result.count_of(role)
      == if role == :anchor { roles.count_of(role) } else { free.count_of(role) }
  }

  var layout = List<Role>(), used = 0
  layout.reserve(roles.size)
  for at, role in roles {
    invariant used == free_index(roles, at)
      and used <= free.size
      and same_anchors(roles[..at], layout)

    // Apart from its anchors, the layout so far is the start of `free`.
    invariant every i in 0..=at { has_free_counts(roles, i, free, layout) }

    proof free_index_steps(roles, at)
    if role == :anchor {
      layout.push(:anchor)
    } else {
      layout.push(free[used])
      used += 1
    }
  }

  layout
}

// The claims above are written in these terms.

pub spec fn are_depths(roles: [Role], list: [Int]) -> Bool {
  list.size == roles.count_of(:selected) and every at in 0..roles.size {
    if roles[at] == :selected {
      list.get(roles[..at].count_of(:selected)) == roles[..at].count_of(:other)
    }
  }
}

// Some layout of these roles has these depths.
pub spec fn fit(roles: [Role], list: [Int]) -> Bool {
  list.size == roles.count_of(:selected)
    and (every depth in list { 0 <= depth <= roles.count_of(:other) })
    and every k in 1..list.size { list[k - 1] <= list[k] }
}

// The sum of the shares of the first few places.
pub spec fn arrived(filled: Int, places: Int, arriving: Int) -> Int {
  if filled == places { arriving } else { min(filled, arriving) }
}

pub spec fn has_traded_counts(roles: [Role], selected: Int, partners: Int, layout: [Role]) -> Bool {
  layout.count_of(:partner) == arrived(roles.count_of(:selected), selected, partners)
    and layout.count_of(:selected) == arrived(roles.count_of(:partner), partners, selected)
    and layout.count_of(:other) == roles.count_of(:other)
    and layout.count_of(:anchor) == 0
}

// How many positions these roles fill once they've been traded.
pub spec fn traded_size(roles: [Role], selected: Int, partners: Int) -> Int {
  roles.count_of(:other)
    + arrived(roles.count_of(:selected), selected, partners)
    + arrived(roles.count_of(:partner), partners, selected)
}

pub spec fn starts_with_trade(roles: [Role], selected: Int, partners: Int, layout: [Role]) -> Bool {
  end = traded_size(roles, selected, partners)
  0 <= end <= layout.size and has_traded_counts(roles, selected, partners, layout[..end])
}

// Wherever the roles are cut, the layout starts with what arrives in the places before the cut.
pub spec fn is_traded(roles: [Role], selected: Int, partners: Int, layout: [Role]) -> Bool {
  every at in 0..=roles.size { starts_with_trade(roles[..at], selected, partners, layout) }
}

// An item's index once the anchors are left out.
pub spec fn free_index(roles: [Role], at: Int) -> Int {
  require 0 <= at <= roles.size

  at - roles[..at].count_of(:anchor)
}

// Apart from the anchors, the layout has the same roles before this index as `free` has.
pub spec fn has_free_counts(roles: [Role], at: Int, free: [Role], layout: [Role]) -> Bool {
  0 <= at <= min(roles.size, layout.size)
    and 0 <= free_index(roles, at) <= free.size
    and every role: Role {
      role == :anchor or layout[..at].count_of(role) == free[..free_index(roles, at)].count_of(role)
    }
}

// The layout has its anchors where `roles` has them, and the roles of `free` in between.
pub spec fn is_filled(roles: [Role], free: [Role], layout: [Role]) -> Bool {
  same_anchors(roles, layout)
    and (every at in 0..roles.size {
      roles[at] == :anchor or free.get(free_index(roles, at)) == layout[at]
    })
    and every at in 0..=roles.size { has_free_counts(roles, at, free, layout) }
}

pub spec fn flipped(role: Role) -> Role {
  match role {
    :selected => :partner
    :partner => :selected
    :other | :anchor => role
  }
}

// A layout that leaves out the anchors has the opposite role at this item's position.
pub spec fn flips(roles: [Role], at: Int, free: [Role]) -> Bool {
  0 <= at < roles.size
    and (roles[at] == :anchor or free.get(free_index(roles, at)) == flipped(roles[at]))
}

pub spec fn is_flipped(before: [Role], after: [Role]) -> Bool {
  before.size == after.size and every at in 0..before.size { after[at] == flipped(before[at]) }
}

pub spec fn is_block(layout: [Role], from: Int, to: Int) -> Bool {
  every at in 0..layout.size {
    layout[at] == if from <= at < to { Role.selected } else { Role.other }
  }
}

proof fn free_index_steps(roles: [Role], at: Int) {
  require 0 <= at < roles.size
  claim free_index(roles, at + 1) == free_index(roles, at) + Int(roles[at] != :anchor)
  claim 0 <= free_index(roles, at)
    and free_index(roles, at + 1) <= roles.size - roles.count_of(:anchor)
}
