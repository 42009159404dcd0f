// Runs the caller's tests, and turns their answers into roles.
part of reorder

fn answers<T>(items: [T], test: fn(Int, T) -> Bool) -> List<Bool> {
  claim result.size == items.size
  claim every at in 0..items.size { result[at] == test(at, items[at]) }

  List.filled_by(items.size, at => test(at, items[at]))
}

// The answers for the source, followed by those for the target.
fn joined_answers<T>(source: [T], target: [T], test: fn(Place, T) -> Bool) -> List<Bool> {
  claim result.size == source.size + target.size
  claim every at in 0..source.size { result[at] == test(:source(at), source[at]) }
  claim every at in 0..target.size { result[source.size + at] == test(:target(at), target[at]) }

  List.filled_by(source.size, at => test(:source(at), source[at]))
    + List.filled_by(target.size, at => test(:target(at), target[at]))
}

// Returns none if an item is both selected and locked.
fn read_roles(selected: [Bool], locked: [Bool]) -> List<Role>? {
  require selected.size == locked.size
  claim (result is none) == overlap(selected, locked)
  claim if result is some(found) { found.size == selected.size }
  claim if result is some(found) { found == roles_by(selected, locked) }

  var found = List<Role>()
  found.reserve(selected.size)
  for at in 0..selected.size { found.push(try role_of(selected[at], locked[at])) }

  found
}

table role_of(is_selected: Bool, is_locked: Bool) -> Role? {
  true  | true  => none
  true  | false => :selected
  false | true  => :locked
  false | false => :other
}
