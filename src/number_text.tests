fn expect_plain_text(numbers: [Int]) {
  var text = "name".bytes.list()
  add_cells(edit text, numbers)
  expect text.utf8() == "name" + numbers.map(number => ",{number}").join("")
}

test "numbers of any length are written as usual" (seeds: [u32], odd_one: Int?, place: u8) {
  var numbers = seeds.map(seed => Int(seed) % 10.pow(Int(seed) % 9)).repeat(20)
  if odd_one is some(number) { numbers.insert(Int(place) % (numbers.size + 1), number) }
  expect_plain_text(numbers)
}

test "the numbers next to each power of 10 are written as usual" {
  expect_plain_text(List.filled(130, 10.pow(each(0..=18)) - each(0, 1)))
}

test "every group of four digits is written as usual, in either place" {
  expect_plain_text(List.filled_by(10_000, n => n * 10_000 + 9999 - n))
}
