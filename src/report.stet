// Turns results into the text that's printed.
import csv
import parallel
import unicode
import ./brief { Brief }
import ./market { Market, Members, Money, have_same_terms }
import ./number_text { add_cells }
import ./overlap { Overlap, batch_strips }
import ./plain_count { people_listed }
import ./plan { Plan, Step }
import ./purchase { Move }
import ./search { Outcome }
import ./skips { Skipped }
import ./spelling
import ./target { Criteria, Target }
import ./top_pairs { Pair }

// The plans have to be for the brief's counted market.
pub fn plan_report(brief: Brief, booked: Plan, outcome: Outcome) -> Text {
  proved require have_same_terms(outcome.plan.purchase.slots, brief.market.slots)

  plan = outcome.plan
  tables = parallel.filled_by(4, table_number => match table_number {
    0 => comparison(brief.counted().everyone(), booked, outcome)
    1 => spending(brief.channels, plan)
    2 if brief.target is none => reach_by_group(brief.market, none, plan)
    2 => reach_by_group(brief.market, brief.target, plan.measured_in(brief.market))
    else => contributions(brief, plan)
  })

  "{heading(brief)}{skipped_lines(brief.skipped)}\n{tables.join("\n")}"
}

fn heading(brief: Brief) -> Text {
  exposures = brief.exposures.with_noun("exposure", "exposures")
  criteria = brief.target?.criteria else return "Goal: the most people with at least {exposures}\n"

  // This goes through `columns` so that a control character in a name can't reach the terminal.
  target_line = columns([["Target: {describe(criteria)}"]])
  "Goal: the most people in the target with at least {exposures}\n{target_line}"
}

fn describe(criteria: Criteria) -> Text {
  choices = criteria.wanted.map(groups => {
    names = groups.names.join(" or ")
    if groups.names.size > 1 { "({names})" } else { names }
  })

  var text: Text = if choices.is_empty() { spelling.everyone } else { choices.join(" and ") }
  if criteria.unwanted is some(groups) { text.add(", except {groups.names.join(" or ")}") }
  text
}

fn skipped_lines(skipped: Skipped) -> Text {
  if skipped.names.is_empty() { return "" }
  count = skipped.slot_count.with_noun("slot")
  var rows: List<List<Text>> = [["Skipped: {skipped.names.join(", ")} ({count})"]]
  if not skipped.kept.is_empty() { rows.push(["Booked, so kept: {skipped.kept.join(", ")}"]) }
  columns(rows)
}

// The numbers of exposures that reach is shown for.
fn levels(plan: Plan) -> List<Int> {
  if plan.tally.exposures == 1 { [1] } else { [1, plan.tally.exposures] }
}

fn comparison(everyone: Members, booked: Plan, outcome: Outcome) -> Text {
  header: List<Text> = ["", "Slots", "Cost"]
  rows = [
    header + levels(booked).map(times => "Reach {times}+"),
    comparison_row(everyone, "Booked already", booked),
    comparison_row(everyone, "Cheapest per viewer", outcome.ranked),
    comparison_row(everyone, "This plan", outcome.plan),
  ]

  columns(rows)
}

fn comparison_row(everyone: Members, label: Str, plan: Plan) -> List<Text> {
  slot_count = plan.purchase.is_bought.count(is_bought => is_bought)
  cells: List<Text> = [label, slot_count.with_commas(), money(plan.purchase.cost)]
  cells + levels(plan).map(times => plan.reach(everyone, times).with_commas())
}

fn spending(channels: [Text], plan: Plan) -> Text {
  purchase = plan.purchase
  var rows: List<List<Text>> = [["Channel", "Cost", "Limit"]]
  for channel in channels {
    cap = if purchase.limits.caps.get(channel) is some(amount) { money(amount) } else { "-" }
    rows.push([channel, money(purchase.channel_cost(channel)), cap])
  }

  rows.push([spelling.all_channels, money(purchase.cost), money(purchase.limits.budget)])
  columns(rows)
}

fn reach_by_group(market: Market, target: Target?, plan: Plan) -> Text {
  var header: List<Text> = ["Group", "People"]
  for times in levels(plan) { header.extend(["Reach {times}+", "Share"]) }

  var rows: List<List<Text>> = [
    header,
    group_row(market, plan, spelling.everyone, market.everyone()),
  ]
  if target is some(Target { members, .. }) {
    rows.push(group_row(market, plan, spelling.in_the_target, members))
  }

  rows.append(
    parallel.map(market.groups, group => group_row(market, plan, group.name, group.members))
  )
  columns(rows)
}

fn group_row(market: Market, plan: Plan, name: Str, members: Members) -> List<Text> {
  claim result[1] == decimal_with_commas(people_listed(market.weights, members))
  claim result[2] == decimal_with_commas(plan.people_reached(members, 1))
  claim result[result.size - 2]
    == decimal_with_commas(plan.people_reached(members, plan.tally.exposures))

  people = market.people(members)
  var cells: List<Text> = [name, people.with_commas()]
  for times in levels(plan) {
    reach = plan.reach(members, times)
    cells.extend([reach.with_commas(), percent(reach, people)])
  }

  cells
}

fn contributions(brief: Brief, plan: Plan) -> Text {
  if not plan.purchase.is_bought.has(true) { return "The plan has no slots.\n" }

  var header: List<Text> = ["Slot", "Channel", "Booked", "Price", "Audience"]
  for times in levels(plan) {
    header.push(if times == 1 { "Unique" } else { "Needed for {times}+" })
  }

  counted = brief.counted()
  bought =
    List.filled_by(counted.slots.size, slot => slot).filter(slot => plan.purchase.is_bought[slot])
  var rows: List<List<Text>> = [header]
  rows.append(parallel.map(bought, slot => contribution_row(counted, plan, slot)))
  if brief.target is not none {
    rows[0].push("Affinity")
    for row, cell in affinities(brief.market, counted, bought) { rows[1 + row].push(cell) }
  }

  columns(rows, name_columns: 3)
}

fn contribution_row(market: Market, plan: Plan, index: Size) -> List<Text> {
  claim result[4]
    == decimal_with_commas(people_listed(market.weights, market.slots[index].viewers.plain()))
  claim result[5] == decimal_with_commas(plan.people_lost_without(index, 1))
  claim result[result.size - 1]
    == decimal_with_commas(plan.people_lost_without(index, plan.tally.exposures))

  slot = market.slots[index]
  cells: List<Text> = [
    slot.name,
    slot.channel,
    if slot.is_booked { "yes" } else { "" },
    money(slot.price),
    market.people(slot.viewers.members()).with_commas(),
  ]

  cells + levels(plan).map(times => plan.reach_lost_without(index, times).with_commas())
}

fn affinities(market: Market, counted: Market, slots: [Int]) -> List<Text> {
  claim result.size == slots.size and every row, slot in slots {
    result[row] == plain_affinity(
      counted.audience(slot),
      market.audience(slot),
      counted.weights.sum(),
      market.weights.sum(),
    )
  }

  of_panel = Share { part: counted.population(), whole: market.population() }
  parallel.map(slots, slot => {
    of_audience = Share {
      part: counted.slots[slot].viewers.people(counted.weights),
      whole: market.slots[slot].viewers.people(market.weights),
    }

    affinity(of_audience, of_panel)
  })
}

// 100 * (a / b) / (c / d), to the nearest whole number, where a half rounds up.
spec fn plain_affinity(a: Int, b: Int, c: Int, d: Int) -> [u8] {
  opaque

  if b <= 0 or c <= 0 { return ['-'] }
  decimal_with_commas((200 * a * d + b * c) / (2 * b * c))
}

type Share { part: Int, whole: Int } where part >= 0 and whole >= 0

// Returns 100 times the first share divided by the second, which is only rounded at the end.
fn affinity(of_audience: Share, of_panel: Share) -> Text {
  claim result == plain_affinity(of_audience.part, of_audience.whole, of_panel.part, of_panel.whole)

  if of_audience.whole == 0 { return "-" }
  divisor = i128(of_audience.whole) * of_panel.part
  index = (i128(of_audience.part) * 100).mul_div(of_panel.whole, divisor, :half_up)
    else panic("a target has someone in it")
  prove divisor >= 1 and of_panel.part > 0
  prove index == (200 * of_audience.part * of_panel.whole + divisor) / (2 * divisor)
  index.text().with_commas()
}

// Lists the accepted moves in order, each with the three parts of the goal after it.
pub fn moves(market: Market, booked: Plan, steps: [Step]) -> Text {
  var rows: List<List<Text>> = [
    ["Move", "Out", "In", "Reach {booked.tally.exposures}+", "Useful exposures", "Cost"],
    move_row(market, Step { move: Move {}, score: booked.score() }),
  ]

  for step in steps { rows.push(move_row(market, step)) }
  columns(rows, name_columns: 3)
}

fn move_row(market: Market, step: Step) -> List<Text> {
  kind = match (step.move.dropped, step.move.added) {
    (none, none) => "start"
    (none, some(_)) => "add"
    (some(_), none) => "drop"
    (some(_), some(_)) => "swap"
  }

  [
    kind,
    slot_name(market, step.move.dropped),
    slot_name(market, step.move.added),
    step.score.reach.with_commas(),
    step.score.useful.with_commas(),
    money(step.score.cost),
  ]
}

fn slot_name(market: Market, slot: Size?) -> Str {
  if slot is some(index) { market.slots[index].name } else { "-" }
}

pub fn largest_overlaps(market: Market, count: Int) -> Text {
  proved require count >= 0

  audiences = market.audiences()
  pairs = top_pairs.largest(market, audiences, count)
  if pairs.is_empty() { return "No two slots have anyone in common.\n" }

  var rows: List<List<Text>> = [["First slot", "Second slot", "Saw both", "Of first", "Of second"]]
  for pair in pairs { rows.push(pair_row(market, audiences, pair)) }
  columns(rows, name_columns: 2)
}

fn pair_row(market: Market, audiences: [Int], pair: Pair) -> List<Text> {
  proved require market.has_audiences(audiences), pair.is_true(market)
  spec both = market.overlap(pair.first, pair.second)
  claim result[0] == market.slots[pair.first].name and result[1] == market.slots[pair.second].name
  claim result[2] == decimal_with_commas(both)
  claim result[3] == plain_percent(both, market.audience(pair.first))
  claim result[4] == plain_percent(both, market.audience(pair.second))

  [
    market.slots[pair.first].name,
    market.slots[pair.second].name,
    pair.people.with_commas(),
    percent(pair.people, audiences[pair.first]),
    percent(pair.people, audiences[pair.second]),
  ]
}

type Label { name: Text, quotes_cells: Bool }

// Passes the whole table to `add` as CSV. One batch is written while the next is worked out.
pub fn write_overlap_table(take market: Market, add: nonblocking fn([u8])) {
  var sheet = csv.Writer.for_people(',', line_ending: :lf)
  sheet.write_cell("slot")
  for slot in market.slots { sheet.write_cell(slot.name) }
  add(sheet.take_text())

  // After a name such as =a, the writer quotes the rest of the row. A trial cell shows if it would.
  labels = market.slots.map(slot => {
    sheet.write_cell(slot.name)
    sheet.write_cell("0")
    line = sheet.take_text()
    (name, trial) = line.cut_last(',')
    Label { name, quotes_cells: trial != "0\n" }
  })

  var overlap = Overlap(market), batches = List.filled(2, List.filled(batch_strips, List<u8>()))
  _ = batches.pipeline(
    overlap.batch_count(),
    (_, edit texts) => {
      for edit text in texts { text.clear() }
      overlap.add_batch(edit texts, (edit text, slot, people) => {
        text.extend(labels[slot].name)
        if labels[slot].quotes_cells {
          for count in people { text.extend(",\"{count}\"") }
        } else {
          add_cells(edit text, people)
        }

        text.push('\n')
      })

      true
    },
    (_, edit texts) => for text in texts { add(text) },
  )
}

// Lines up a table whose first columns are names, and whose others are numbers.
fn columns(rows: [List<Text>], name_columns: Size = 1) -> Text {
  require not rows.is_empty()

  alignments = List.filled_by(rows[0].size, column => if column < name_columns {
    unicode.Align.left
  } else {
    :right
  })

  unicode.format_table(rows, alignments)
}

pub fn money(amount: Money) -> Text { amount.text().with_commas() }

// A share to the nearest tenth of a percent, where a half rounds up.
spec fn plain_percent(part: Int, whole: Int) -> [u8] {
  opaque

  if whole <= 0 { return ['-'] }
  tenths = (2000 * part + whole) / (2 * whole)
  signed_decimal(tenths / 10) + ['.'] + signed_decimal(tenths % 10) + ['%']
}

fn percent(part: Int, whole: Int) -> Text {
  require part >= 0, whole >= 0
  claim result == plain_percent(part, whole)

  if whole == 0 { return "-" }
  tenths = part.mul_div(1000, whole, :half_up) else panic("a part is at most the whole")
  prove tenths == (2000 * part + whole) / (2 * whole)
  "{tenths / 10}.{tenths % 10}%"
}

expect percent(2, 3) == "66.7%" and percent(5, 5) == "100.0%" and percent(0, 0) == "-"
