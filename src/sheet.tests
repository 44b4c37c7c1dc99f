fn rows_of(text: Str) -> List<Row> { read_rows(text, ["name"], ["age"]) }

test "a spreadsheet's export is read, with its mark, capitals, blank rows and blank columns" {
  rows = rows_of("\u{feff} Age ,NAME,\r\n,,\r\n 7 ,\"Lee,\r\n Ann\",\r\n,Bo,\r\n")
  expect rows.map(row => row.line) == [3, 5]
  expect rows[0].text("name") == "Lee, Ann" and rows[0].text("age") == "7"
  expect rows[1].text("age") is none
}

test "a cell can't send codes to the terminal" {
  expect rows_of("name\nA\u{1b}[2J\n")[0].text("name") == "A\u{fffd}[2J"
}

test "the characters on either side of the direction marks aren't dropped" {
  name = "A\u{61b}\u{61d}\u{200c}\u{200d}\u{2010}\u{202f}\u{2065}\u{206a}B"
  expect rows_of("name\n{name}\n")[0].text("name") == name
  expect rows_of("name\nA\u{2029}B\n")[0].text("name") == "A\u{fffd}B"
}

test "columns that are missing, unknown or unnamed are refused" {
  expect rows_of("") fails Mistake { line: 1, message: "there's no column \"name\"" }
  expect rows_of("name,aeg\n") fails Mistake {
    line: 1,
    message: "\"aeg\" isn't one of the columns name, age",
  }

  expect rows_of("name,\nAnn,7\n") fails Mistake {
    line: 2,
    message: "\"7\" is in a column with no heading",
  }

  expect rows_of("name,age\nAnn,7\nBo\n") fails Mistake { line: 3, .. }
}

test "a bad or blank cell is reported with what was expected" {
  rows = rows_of("name,age\nAnn,old\nBo,\n")
  expect rows[0].optional("age", "a number", cell => cell.to_int()) fails Mistake {
    line: 2,
    message: "age must be a number, not \"old\"",
  }

  expect rows[1].required("age", "a number", cell => cell.to_int()) fails Mistake {
    line: 3,
    message: "age is blank, but must be a number",
  }
}
