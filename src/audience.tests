test "the members that are packed are the ones that come back" (spread: [u32], near: [u16]) {
  var members = spread.map(member => member % 1_000_000) + near.map(member => Member(member))
  from_any = Audience.of_any(members)
  members.sort()
  members.dedup()
  audience = Audience(members)
  expect audience.members() == members and audience.size() == members.size
  expect from_any == audience
}

test "a block has just its own members" {
  audience = Audience([0, 8191, 8192, 3 * 8192 + 5])
  expect List.filled_by(5, block => audience.in_block(block).map(seat => Int(seat)))
    == [[0, 8191], [0], [], [5], []]
}

expect Audience([Member.max_value()]).members() == [Member.max_value()]
