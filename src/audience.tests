test "the members that are packed are the ones that come back" (spread: [u32], near: [u16]) {
  var members = spread.map(member => member % 1_000_000) + near.map(member => Member(member))
  from_any = Audience.of_any(members)
  members.sort()
  members.dedup()
  audience = Audience(members)
  expect audience.members() == members
  expect from_any == audience
}

test "a block has just its own members" {
  audience = Audience([0, 8191, 8192, 3 * 8192 + 5])
  expect List.filled_by(5, block => audience.in_block(block).map(seat => Int(seat)))
    == [[0, 8191], [0], [], [5], []]
}

test "people are counted in every block" {
  weights = List.filled_by(2 * 8192 + 2, member => Weight(member))
  expect Audience([3, 8191, 2 * 8192 + 1]).people(weights) == 3 + 8191 + 2 * 8192 + 1
}

test "a bit row picks out members in any block" {
  members: Members = [0, 63, 64, 8191, 8192, 2 * 8192 + 70]
  var row = List.filled(3 * 8192 / 64, u64(0))
  for member in [1, 63, 8191, 2 * 8192 + 70] { row[member / 64] |= u64(1) << (member % 64) }
  expect Audience(members).members_in(row) == [63, 8191, 2 * 8192 + 70]
}

test "a bit row picks out every member of a full block" {
  everyone: Members = List.filled_by(8192, member => Member(member))
  expect Audience(everyone).members_in(List.filled(8192 / 64, u64.max_value())) == everyone
}

expect Audience([Member.max_value()]).members() == [Member.max_value()]

test "an audience is within a panel that has its last member" {
  last = each(0, 8191, 8192, 3 * 8192 + 5)
  expect Audience([Member(last)]).is_within(last + 1)
  expect not Audience([Member(last)]).is_within(last)
}
