test "each role's positions are handed out in order" {
  from: List<Role> = [:other, :selected, :anchor, :other, :selected]
  to: List<Role> = [:selected, :selected, :anchor, :other, :other]
  expect match_up(from, to) == [3, 0, 2, 4, 1]
  expect match_up([], []).is_empty()
}

test "matching up in the other direction undoes it" (from: List<Role>) {
  to = from.reversed()
  there = match_up(from, to)
  back = match_up(to, from)
  for at, role in from { expect to[there[at]] == role and back[there[at]] == at }
}
