// How the quick reader finds who is in which group. It numbers the different cells and groups, so
// that it splits each cell once, and looks up no group's name for each member.
part of quick_input

spec fn is_index_of(by_name: Map<Text, List<Member>>, cells: [Text]) -> Bool {
  every name: Text {
    every m: Int {
      is_filed_under(by_name, m, name) == is_in_group(cells, m, name)
    }
  }
}

// Each key has its own position for a number.
spec fn is_numbering(numbers: Map<Text, Size>) -> Bool {
  every i, entry in numbers.entry_list() { entry.value == i }
}

spec fn key_at(numbers: Map<Text, Size>, number: Int) -> Text? {
  numbers.entry_list().get(number)?.key
}

// Returns the key's number, which is the next one if the key is new.
inline fn number_for(edit numbers: Map<Text, Size>, key: Str) -> Size {
  proved require is_numbering(numbers)
  claim is_numbering(numbers) and numbers.size >= old numbers.size
  claim result < numbers.size and key_at(numbers, result) == key
  claim every n in 0..old numbers.size { key_at(numbers, n) == key_at(old numbers, n) }

  numbers.get_or_insert(key, numbers.size)
}

fn members_by_group(
  cells: Map<Text, Size>,
  cell_by_member: [Size],
  every_cell: ProofOnly<List<Text>>,
) -> Map<Text, List<Member>> {
  proved require cell_by_member.size == every_cell.size
  proved require every m, cell in cell_by_member { key_at(cells, cell) == every_cell[m] }
  claim is_index_of(result, every_cell)

  (numbers, groups_by_cell) = split_cells(cells)
  var members = invert(groups_by_cell, cell_by_member, numbers.size)
  spec by_number = members
  var groups = Map<Text, List<Member>>()
  for name, number in numbers {
    invariant every key, n in numbers {
      if _rest.has(key) { members[n] == by_number[n] } else { groups.get(key) == by_number[n] }
    }

    invariant every key, _ in groups { numbers.has(key) }

    groups[name] = members[number].take()
  }

  prove every name: Text {
    every m in 0..every_cell.size {
      has_group(numbers, groups_by_cell[cell_by_member[m]], name)
        == is_in_group(every_cell, m, name)
    }
  }

  groups
}

spec fn has_group(numbers: Map<Text, Size>, groups: [Size], name: Text) -> Bool {
  numbers.get(name) is some(number) and groups.has(number)
}

spec fn is_split_of(numbers: Map<Text, Size>, groups: [Size], cell: Str) -> Bool {
  (every group in groups { group < numbers.size })
    and every name: Text { has_group(numbers, groups, name) == names_group(cell, name) }
}

// Numbers the groups, and returns those that each cell names.
fn split_cells(cells: Map<Text, Size>) -> (Map<Text, Size>, List<List<Size>>) {
  claim is_numbering(result.0) and result.1.size == cells.size
  claim every i, entry in cells.entry_list() { is_split_of(result.0, result.1[i], entry.key) }

  var numbers = Map<Text, Size>(), groups_by_cell = List<List<Size>>()
  for done, cell in cells.keys() {
    invariant is_numbering(numbers) and groups_by_cell.size == done
    invariant every i in 0..done {
      is_split_of(numbers, groups_by_cell[i], cells.entry_list()[i].key)
    }

    groups_by_cell.push(split_cell(cell, edit numbers))
  }

  (numbers, groups_by_cell)
}

spec fn only_adds_to(numbers: Map<Text, Size>, earlier: Map<Text, Size>) -> Bool {
  numbers.size >= earlier.size and every key: Text {
    numbers.get(key) == earlier.get(key)
      or (not earlier.has(key) and numbers.get(key) is some(n) and n >= earlier.size)
  }
}

fn split_cell(cell: Str, edit numbers: Map<Text, Size>) -> List<Size> {
  proved require is_numbering(numbers)
  claim is_numbering(numbers) and only_adds_to(numbers, old numbers)
  claim is_split_of(numbers, result, cell)

  var groups = List<Size>()
  for name in cell.split(';') {
    invariant every group: Text {
      (has_group(numbers, groups, group) or has_name(_rest.remaining(), group))
        == names_group(cell, group)
    }

    if not name.is_blank() { add_group(edit groups, unicode.trim(name), edit numbers) }
  }

  groups.sort()
  groups.dedup()
  groups
}

fn add_group(edit groups: List<Size>, name: Str, edit numbers: Map<Text, Size>) {
  proved require is_numbering(numbers), every group in groups { group < numbers.size }
  claim is_numbering(numbers) and only_adds_to(numbers, old numbers)
  claim every group in groups { group < numbers.size }
  claim every group: Text {
    has_group(numbers, groups, group)
      == (group == name or has_group(old numbers, old groups, group))
  }

  groups.push(numbers.get_or_insert(name, numbers.size))
}

// Returns each group's members.
fn invert(
  groups_by_cell: [List<Size>],
  cell_by_member: [Size],
  group_count: Size,
) -> List<List<Member>> {
  proved require every cell in cell_by_member { cell < groups_by_cell.size }
  claim result.size == group_count
  claim every group, members in result {
    every m: Int {
      is_listed(members, m)
        == (0 <= m < cell_by_member.size and groups_by_cell[cell_by_member[m]].has(group))
    }
  }

  var members = List.filled(group_count, List<Member>())
  for member, cell in cell_by_member {
    spec before = members
    for done, group in groups_by_cell[cell] {
      invariant every g, listed in members {
        every m: Int {
          is_listed(listed, m)
            == (is_listed(before[g], m) or (m == member and groups_by_cell[cell][..done].has(g)))
        }
      }

      members[group].push(Member(member))
    }
  }

  members
}

// Returns the groups in order of their names.
fn join_groups(parts: [PanelPart]) -> List<Group> {
  claim are_groups_of(result, parts.flat_map(part => part.cells))

  var by_name = Map<Text, List<Member>>(), first: Member = 0
  for done, part in parts {
    invariant first == parts[..done].flat_map(each => each.cells).size
    invariant is_index_of(by_name, parts[..done].flat_map(each => each.cells))

    add_members(edit by_name, part.groups, first)
    first += Member(part.weights.size)
  }

  groups = by_name.map((name, members) => Group { name, members })
  prove are_groups_of(groups, parts.flat_map(part => part.cells))
  groups.sorted_by(group => group.name[..])
}

fn add_members(
  edit by_name: Map<Text, List<Member>>,
  more: Map<Text, List<Member>>,
  first: Member,
) {
  claim every group: Text {
    every m: Int {
      is_filed_under(by_name, m, group)
        == (is_filed_under(old by_name, m, group) or is_filed_under(more, m - first, group))
    }
  }

  for name, members in more {
    invariant every group: Text {
      every m: Int {
        is_filed_under(by_name, m, group)
          == (is_filed_under(old by_name, m, group)
            or (not _rest.has(group) and is_filed_under(more, m - first, group)))
      }
    }

    by_name.get_or_insert(name, []).append(members.map(member => first + member))
  }
}
