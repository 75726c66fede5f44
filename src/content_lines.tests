test "folds are undone, and blank lines keep their numbers" {
  end = each("\n", "\r\n")
  text = ["", "A:one", "  two", " ", "\tthree", "", "  ", "B:four"].join(end) + each("", end)
  expect unfold(text)
    == [Line { number: 2, text: "A:one twothree" }, Line { number: 8, text: "B:four" }]
}

expect unfold(" A:one") == [Line { number: 1, text: " A:one" }]
expect unfold("") == []

fn content_of(text: Str) -> Content? { Line { number: 1, text }.content() }

test "a line is taken apart, and only its name and keys change case" {
  expect content_of(`rDate;tzid="a;B:c";Value=date;x=:One:two;three`) == Content {
    name: "RDATE",
    parameters: [
      Parameter { key: "TZID", value: "a;B:c" },
      Parameter { key: "VALUE", value: "date" },
      Parameter { key: "X", value: "" },
    ],
    value: "One:two;three",
  }
}

test "a line of another shape isn't" {
  expect content_of(each("A", "A;B:1", "A;B=1", "A;:1", `A;B="1:2`, `A;B="1"2:3`)) is none
}

fn folded(line: Str) -> Text {
  var out = ""
  write(edit out, line)
  out
}

test "a line is folded at 75 bytes, and never inside a character" {
  full = "a".repeat(74)
  expect folded("{full}b") == "{full}b\r\n"
  expect folded("{full}b{full}c") == "{full}b\r\n {full}\r\n c\r\n"
  expect folded("{full}é") == "{full}\r\n é\r\n"
}
