// The target audience that --target and --except choose. The code calls it a segment, since
// elsewhere a target is a number of exposures.
import unicode
import ./market { Market, Members }

// The names of one or more groups, as they were given.
pub data GroupNames { names: List<Text> }

pub GroupNames is Shown {
  fn text(self) -> Text { @names.join(";") }
}

pub GroupNames is FromText {
  misfit = "must be groups' names with semicolons between them, and none may be blank"

  fn read(text: Str) -> GroupNames? {
    var names = List<Text>()
    for name in text.split(';') {
      if name.is_blank() { return none }
      names.push(unicode.trim(name))
    }

    GroupNames { names }
  }
}

// A member has to be in a group of each of `wanted`, and in no group of `unwanted`.
pub data Criteria { wanted: List<GroupNames>, unwanted: GroupNames? }

pub type BadCriteria = unknown_group(Text) | nobody

pub type Segment {
  pub readonly criteria: Criteria,
  pub readonly members: Members,  // Their numbers in the whole panel.
  pub readonly market: Market,    // The market without anyone else.
}

// Returns none if there are no criteria, so that the whole market can be used as it is.
pub fn select(whole: Market, criteria: Criteria) -> Segment? {
  if criteria.wanted.is_empty() and criteria.unwanted is none { return none }

  var members = whole.everyone()
  for groups in criteria.wanted {
    is_wanted = marks_for(whole, groups.names)
    members = members.filter(member => is_wanted[member])
  }

  if criteria.unwanted is some(groups) {
    is_unwanted = marks_for(whole, groups.names)
    members = members.filter(member => not is_unwanted[member])
  }

  if members.all(member => whole.weights[member] == 0) { fail BadCriteria.nobody }
  Segment { criteria, market: whole.only(members), members }
}

// Returns, for each member of the panel, whether they're in any of these groups.
fn marks_for(market: Market, names: [Text]) -> List<Bool> {
  var marks = List.filled(market.weights.size, false), found = Set<Text>()
  named = Set.of(names)
  for group in market.groups {
    if not named.has(group.name) { continue }
    found.add(group.name)
    for member in group.members { marks[member] = true }
  }

  for name in names {
    if not found.has(name) { fail BadCriteria.unknown_group(name) }
  }

  marks
}

// Returns the market of just the people who count.
pub fn counted(whole: Market, segment: Segment?) -> read Market {
  if segment is some(chosen) { chosen.market } else { whole }
}
