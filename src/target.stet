// The target audience that --target and --except choose.
import unicode
import ./market { Group, Market, Member, Members }
import ./plain_count { is_listed }

// The names of one or more groups, as they were given.
pub data GroupNames { names: List<Text> }

pub GroupNames is Shown {
  fn text(self) -> Text { @names.join(";") }
}

pub GroupNames is FromText {
  misfit = "must be groups' names with semicolons between them, and none may be blank"

  fn read(text: Str) -> GroupNames? {
    var names = List<Text>()
    for name in text.split(';') {
      if name.is_blank() { return none }
      names.push(unicode.trim(name))
    }

    GroupNames { names }
  }
}

// A member has to be in a group of each of `wanted`, and in no group of `unwanted`.
pub data Criteria { wanted: List<GroupNames>, unwanted: GroupNames? }

spec fn is_in_any(groups: [Group], names: [Text], member: Int) -> Bool {
  groups.any(group => names.has(group.name) and is_listed(group.members, member))
}

spec fn Criteria.are_met_by(self, market: Market, member: Int) -> Bool {
  0 <= member < market.weights.size
    and (every groups in @wanted { is_in_any(market.groups, groups.names, member) })
    and not (@unwanted is some(groups) and is_in_any(market.groups, groups.names, member))
}

spec fn are_known(market: Market, names: [Text]) -> Bool {
  every name in names { market.groups.any(group => group.name == name) }
}

spec fn Criteria.are_good_for(self, market: Market) -> Bool {
  (every groups in @wanted { are_known(market, groups.names) })
    and (if @unwanted is some(groups) { are_known(market, groups.names) })
    and any m, weight in market.weights { weight > 0 and @are_met_by(market, m) }
}

pub type BadCriteria = unknown_group(Text) | nobody

pub type Target {
  pub readonly criteria: Criteria,
  pub readonly members: Members,  // Their numbers in the whole panel.
  pub readonly market: Market,    // The market without anyone else.
}

// The target has just the members who meet the criteria. They're in order, so each is there once.
pub spec fn is_selection(selected: Target?, market: Market, criteria: Criteria) -> Bool {
  target = selected else return criteria.wanted.is_empty() and criteria.unwanted is none
  target.criteria == criteria
    and target.market.is_cut_from(market, target.members)
    and every m: Int {
      is_listed(target.members, m) == criteria.are_met_by(market, m)
    }
}

// Returns none if there are no criteria, so that the market can be used as it is.
pub fn select(market: Market, criteria: Criteria) -> Target? {
  claim if succeeds { is_selection(result, market, criteria) }
  claim if criteria.wanted.is_empty() and criteria.unwanted is none {
    succeeds and result is none
  } else {
    succeeds == criteria.are_good_for(market)
  }

  if criteria.wanted.is_empty() and criteria.unwanted is none { return none }

  var members = market.everyone()
  for done, groups in criteria.wanted {
    invariant every earlier in criteria.wanted[..done] { are_known(market, earlier.names) }
    invariant every m: Int {
      is_listed(members, m)
        == (0 <= m < market.weights.size and every earlier in criteria.wanted[..done] {
          is_in_any(market.groups, earlier.names, m)
        })
    }

    is_wanted = marks_for(market, groups.names)
    members = members.filter(member => is_wanted[member])
  }

  if criteria.unwanted is some(groups) {
    is_unwanted = marks_for(market, groups.names)
    members = members.filter(member => not is_unwanted[member])
  }

  if members.all(member => market.weights[member] == 0) { fail BadCriteria.nobody }
  Target { criteria, market: market.only(members), members }
}

// Returns, for each member of the panel, whether they're in any of these groups.
fn marks_for(market: Market, names: [Text]) -> List<Bool> {
  claim succeeds == are_known(market, names)
  claim if succeeds {
    result.size == market.weights.size
      and every m, mark in result { mark == is_in_any(market.groups, names, m) }
  }

  var marks = List.filled(market.weights.size, false), found = Set<Text>()
  named = Set.of(names)
  for done, group in market.groups {
    invariant every name: Text {
      found.has(name) == (names.has(name) and market.groups[..done].any(each => each.name == name))
    }

    invariant every m, mark in marks { mark == is_in_any(market.groups[..done], names, m) }

    if not named.has(group.name) { continue }
    found.add(group.name)
    mark_all(edit marks, group.members)
  }

  for name in names {
    if not found.has(name) { fail BadCriteria.unknown_group(name) }
  }

  marks
}

fn mark_all(edit marks: [Bool], members: [Member]) {
  claim every m, mark in marks { mark == ((old marks)[m] or is_listed(members, m)) }

  for member in members { marks[member] = true }
}

// Returns the market of just the people who count.
pub fn counted_market(market: Market, target: Target?) -> read Market {
  if target is some(Target { market: theirs, .. }) { theirs } else { market }
}
