// Turns results into the text that's printed.
import csv
import io
import unicode
import ./market { Market }
import ./overlap { Overlap }

pub fn largest_overlaps(market: Market, overlap: Overlap, count: Size) -> Text {
  pairs = overlap.largest(count)
  if pairs.is_empty() { return "No two slots have anyone in common.\n" }

  var rows: List<List<Text>> = [["First slot", "Second slot", "Saw both", "Of first", "Of second"]]
  for pair in pairs {
    rows.push([
      market.slots[pair.first].name,
      market.slots[pair.second].name,
      pair.people.with_commas(),
      percent(pair.people, overlap.between(pair.first, pair.first)),
      percent(pair.people, overlap.between(pair.second, pair.second)),
    ])
  }

  columns(rows, name_columns: 2)
}

// Passes the whole table to `add` as CSV, a row at a time.
pub fn write_overlap_table(market: Market, overlap: Overlap, add: fn([u8]) fails io.Error) {
  var sheet = csv.Writer.for_people(',', line_ending: :lf)
  sheet.write_cell("slot")
  for slot in market.slots { sheet.write_cell(slot.name) }
  add(sheet.take_text())

  for row, slot in market.slots {
    sheet.write_cell(slot.name)
    for column in 0..market.slots.size { sheet.write_cell("{overlap.between(row, column)}") }
    add(sheet.take_text())
  }
}

// Lines up a table whose first columns are names, and whose others are numbers.
fn columns(rows: [List<Text>], name_columns: Size = 1) -> Text {
  require not rows.is_empty()

  alignments = List.filled_by(rows[0].size, column => if column < name_columns {
    unicode.Align.left
  } else {
    :right
  })

  unicode.format_table(rows, alignments)
}

fn percent(part: Int, whole: Int) -> Text {
  if whole == 0 { return "-" }
  tenths = part.mul_div(1000, whole, :half_up) else panic("a part is at most the whole")
  "{tenths / 10}.{tenths % 10}%"
}

expect percent(2, 3) == "66.7%" and percent(5, 5) == "100.0%" and percent(0, 0) == "-"
