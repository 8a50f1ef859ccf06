fn advice_for(row: [u8]) -> Text {
  _ = parse(row) catch bad { return bad.advice }
  "none needed"
}

test "blank rows and comments are skipped, whatever a comment holds" {
  expect parse(each("", " \t ", "#", "\t# Café title")) is none
  expect parse([u8('#'), 0xff, 0]) is none
}

test "a text keeps all but its extra spaces" {
  expect parse("  title \t No.  #1 ~ a/b ") == :title("No. #1 ~ a/b")
  expect parse("title a{" ".repeat(50)}b") == :title("a b")
}

test "each value may be at either end of its range" {
  title = "x".repeat(each(1, 40))
  expect parse("title {title}") == :title(title)
  expect parse("briefing {"x".repeat(300)}") == :briefing("x".repeat(300))
  expect parse("minutes 1") == :minutes(1) and parse("minutes 20") == :minutes(20)
  expect parse("station Ax at 1 1") == :place(Place { name: "Ax", role: :station })
  expect parse("junction Ax at 1 1") == :place(Place { name: "Ax", role: :junction })
  expect parse("town McMillan at 4 3 uses 1 999")
    == :place(Place { name: "McMillan", role: :town(1, 999), square: Square { column: 3, row: 2 } })
  expect parse("town Ax at 1 1 uses 999 999") == :place(Place { name: "Ax", role: :town(999, 999) })
  expect parse("line ZA resistance 1 limit 999")
    == :line(NamedLine { name: "ZA", resistance: 1, limit: 999, switch: :fixed })
  expect parse("line GO resistance 9 limit 1 open")
    == :line(NamedLine { name: "GO", resistance: 9, limit: 1, switch: :open })
}

test "a number that's out of range, or isn't just digits, is refused with its range" {
  (row, highest) = each(
    ("minutes _", 20),
    ("station Ash at _ 1", 4),
    ("junction Ash at 1 _", 3),
    ("town Ash at 1 1 uses _ 999", 999),
    ("town Ash at 1 1 uses 1 _", 999),
    ("line AB resistance _ limit 1", 9),
    ("line AB resistance 1 limit _", 999),
  )
  for word in "0 {highest + 1} -1 +1 1.0 one 99999999999999999999".words() {
    expect advice_for(row.replace("_", word)).ends_with("a whole number from 1 to {highest}.")
  }
}

test "a text can't be empty, too long or unprintable" {
  expect advice_for(each("title", "title {"x".repeat(41)}")).contains("from 1 to 40 characters")
  expect advice_for(each("briefing ", "briefing {"x".repeat(301)}")).contains("from 1 to 300")
  byte: u8 = each(0, 0x0b, 0x0c, '\r', 0x1b, 0x7f, 0xe9)
  expect advice_for(concat(["title a", [byte], "b"])).starts_with("use only printable ASCII")
}

test "a row that's misworded is told how to be written" {
  (row, advice) = each(
    ("station A at 1 1", "a name must be"),
    ("station Ashbourne at 1 1", "a name must be"),
    ("station ash at 1 1", "a name must be"),
    ("station A1 at 1 1", "a name must be"),
    ("town Ash at 1 1 uses 2 1", "a town must use at least as much"),
    ("line AA resistance 1 limit 1", "name a line"),
    ("line Ab resistance 1 limit 1", "name a line"),
    ("line A resistance 1 limit 1", "name a line"),
    ("line ABC resistance 1 limit 1", "name a line"),
    ("line AB resistance 1 limit 1 fixed", "after the limit"),
    ("line AB resistance 1 limit 1 open # spare", "after the limit"),
    ("line AB limit 1 resistance 1", `write it like "line`),
    ("station Ash at 1 1 uses 1 2", `write it like "station`),
    ("junction Ash 1 1", `write it like "junction`),
    ("town Ash at 1 1", `write it like "town`),
    ("minutes", `write it like "minutes`),
    ("Title Derby", "begin the row with"),
  )
  expect advice_for(row).starts_with(advice)
}
