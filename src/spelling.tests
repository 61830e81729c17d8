// Returns the complaint about the second name, or "" if there's none.
fn complaint(first: Str, second: Str) -> Text {
  var spellings = Spellings { kind: :group, by_key: Map() }
  spellings.add(first) catch _ { panic("the first name is good") }
  spellings.add(second) catch e { return e.message }
  ""
}

// The characters on a row look alike. The first row is Unicode's White_Space.
const families: List<Text> = [
  " \t\n\u{b}\u{c}\r\u{85}\u{a0}\u{1680}\u{2028}\u{2029}\u{202f}\u{205f}\u{3000}"
    + "\u{2000}\u{2001}\u{2002}\u{2003}\u{2004}\u{2005}\u{2006}\u{2007}\u{2008}\u{2009}\u{200a}",
  "'\u{2018}\u{2019}",
  "-\u{2010}\u{2011}\u{2012}\u{2013}\u{2014}\u{2015}\u{2212}",
  "_",
  "`",
  "\u{2016}",
  "\u{201a}",
  "\u{2213}",
]

test "two spaces, apostrophes or dashes clash, and nothing else does with them" {
  (one, other) = (each(0..families.size), each(0..families.size))
  for a in families[one].chars {
    for b in families[other].chars {
      expect (complaint("x{a}y", "x{b}y") != "") == (one == other and a != b)
    }

    expect complaint("xy", "x{a}y") == ""
  }
}

test "only spaces may be repeated without making another name" {
  mark = each("", "\u{200b}")
  for space in families[0].chars { expect complaint("x y", "x {mark}{space}y") != "" }

  expect complaint("x-y", "x--y") == "" and complaint("x'y", "x''y") == ""
  expect complaint("x-y", "x - y") == ""
}

test "the message has the code of each unusual space and invisible mark, in either spelling" {
  expect complaint("a\u{ad} \tb\u{ad}", "A\u{202f}\u{e0041}b").starts_with(
    "group \"A\u{202f}\u{e0041}b\" (with U+202F, U+E0041) differs from "
      + "\"a\u{ad} \tb\u{ad}\" (with U+00AD, U+0009) only"
  )
  expect complaint("a", "In\u{a0}the  target")
    == "group \"In\u{a0}the  target\" (with U+00A0) would look like the total, In the target"
}
