// Calls the caller's closures, and turns their answers into roles.
part of reorder

fn answers<T>(items: [T], ask: fn(Int, T) -> Bool) -> List<Bool> {
  claim result.size == items.size
  claim every at in 0..items.size { result[at] == ask(at, items[at]) }

  List.filled_by(items.size, at => ask(at, items[at]))
}

// The answers for the source, followed by those for the target.
fn joined_answers<T, Answer: Plain + Equal>(
  source: [T],
  target: [T],
  ask: fn(Place, T) -> Answer,
) -> List<Answer> {
  claim result.size == source.size + target.size
  claim every at in 0..source.size { result[at] == ask(:source(at), source[at]) }
  claim every at in 0..target.size { result[source.size + at] == ask(:target(at), target[at]) }

  List.filled_by(source.size, at => ask(:source(at), source[at]))
    + List.filled_by(target.size, at => ask(:target(at), target[at]))
}

// The roles in a move within a list. Returns none if an item is both selected and locked.
fn read_roles(selected: [Bool], locked: [Bool]) -> List<Role>? {
  require selected.size == locked.size
  claim (result is none) == overlap(selected, locked)
  claim if result is some(found) { found.size == selected.size }
  claim if result is some(found) { found == roles_by(selected, locked) }

  var found = List<Role>()
  found.reserve(selected.size)
  for at in 0..selected.size { found.push(try role_of(selected[at], locked[at])) }

  found
}

table role_of(is_selected: Bool, is_locked: Bool) -> Role? {
  true  | true  => none
  true  | false => :selected
  false | true  => :anchor
  false | false => :other
}

// The roles in a pinned move, for two lists that are joined at `old_split`. Returns none if a
// selected item is locked.
fn read_pinned_roles(selected: [Bool], holds: [Hold], old_split: Int) -> List<Role>? {
  require selected.size == holds.size
  claim (result is none) == overlap(selected, holds.map(hold => hold != :unlocked))
  claim if result is some(found) { found.size == selected.size }
  claim if result is some(found) { found == with_pins(joined_roles(selected, old_split), holds) }

  var found = List<Role>()
  found.reserve(selected.size)
  for at in 0..selected.size {
    found.push(try pinned_role_of(selected[at], holds[at], at < old_split))
  }

  found
}

table pinned_role_of(is_selected: Bool, hold: Hold, is_in_source: Bool) -> Role? {
  true  | :unlocked                          | true  => :selected
  true  | :unlocked                          | false => :partner
  true  | _                                  | _     => none
  false | :unlocked or :loosely_locked       | _     => :other
  false | :pinned_to_start or :pinned_to_end | _     => :anchor
}
