import ./fixtures { random_market }
import ./model

// Passes every cell through the CSV writer.
fn plain_table(market: Market) -> Text {
  var sheet = csv.Writer.for_people(',', line_ending: :lf)
  sheet.write_cell("slot")
  for slot in market.slots { sheet.write_cell(slot.name) }
  for row, slot in market.slots {
    sheet.end_row()
    sheet.write_cell(slot.name)
    for column in 0..market.slots.size { sheet.write_cell("{model.overlap(market, row, column)}") }
  }

  sheet.take_text()
}

fn expect_plain_table(names: [Text], slot_count: Size) {
  var market = random_market(1, 10, slot_count, :scattered), text = List<u8>()
  for index, name in names.first_items(slot_count) {
    if not name.is_empty() { market.slots[index].name = name }
  }

  write_overlap_table(market, bytes => text.extend(bytes))
  expect text.utf8() == plain_table(market)
}

test "the table is what the CSV writer would write, whatever the names" (names: [Text]) {
  expect_plain_table(names, 6)
}

test "the table is what the CSV writer would write, with formulas for names or several batches" {
  expect_plain_table(["=a", "b,\nc", "-3", "a@b", "q\"", "sep=x", "a,0", "é"], each(0, 8, 270))
}

test "an affinity is rounded once, and a half goes up" {
  fifth = Share { part: 4, whole: 20 }
  expect affinity(Share { part: 1, whole: 8 }, fifth) == "63"
  expect affinity(Share { part: 1 << 57, whole: (1 << 60) + 1 }, fifth) == "62"
  expect affinity(Share { part: 0, whole: 8 }, fifth) == "0"
  expect affinity(Share { part: 0, whole: 0 }, fifth) == "-"
}

test "no number of people is too large for an affinity" {
  most = Int.max_value()
  all = Share { part: most, whole: most }
  expect affinity(all, all) == "100"
  expect affinity(Share { part: 1, whole: 1 }, Share { part: 1, whole: most })
    == "922,337,203,685,477,580,700"
}
