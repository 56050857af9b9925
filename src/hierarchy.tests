test "hotels are grouped by region and sorted, whatever other columns there are" {
  expect parse("region,rooms,property\r\nsouth,80,rome\r\nnorth,9, oslo \r\nnorth,40,bergen\r\n")
    == [
      Region { name: "north", properties: ["bergen", "oslo"] },
      Region { name: "south", properties: ["rome"] },
    ]
}

test "a hotel can't be listed twice" {
  expect parse("property,region\noslo,north\noslo,south\n") fails Problem {
    message: "line 3: oslo is listed twice",
  }
}

test "a name has to be one folder's" {
  name = each(".", "..", "a/b", "../a", "a\tb", "")
  expect parse("property,region\n{name},north\n") fails Problem { .. }
  expect parse("property,region\noslo,{name}\n") fails Problem { .. }
}

test "a list with no hotels or no regions is refused" {
  expect parse("property,region\n") fails Problem { message: "no hotels are listed" }
  expect parse("property\noslo\n") fails Problem {
    message: "line 1: expected a header with the columns property and region",
  }
}

test "a spreadsheet's byte-order mark and blank rows are ignored" {
  expect parse("\u{feff}property, region\n\noslo,north\n,\n")
    == [Region { name: "north", properties: ["oslo"] }]
}
