test "hotels are grouped by region and sorted, whatever other columns there are" {
  expect parse("region,rooms,property\r\nsouth,80,rome\r\n north ,9, oslo \r\nnorth,40,bergen\r\n")
    == [
      Region { name: "north", properties: ["bergen", "oslo"] },
      Region { name: "south", properties: ["rome"] },
    ]
}

test "a hotel can't be listed twice" {
  expect parse("property,region\noslo,north\noslo,south\n") fails Problem {
    message: "line 3: oslo is listed twice",
  }
}

test "a name has to be one folder's" {
  name = each(".", "..", "a/b", "../a", "a\tb", "")
  expect parse("property,region\n{name},north\n") fails Problem { .. }
  expect parse("property,region\noslo,{name}\n") fails Problem { .. }
}

test "a list with no hotels or no regions is refused" {
  expect parse("property,region\n") fails Problem { message: "no hotels are listed" }
  expect parse("property\noslo\n") fails Problem {
    message: "line 1: expected a header with the columns property and region",
  }
}

test "a spreadsheet's byte-order mark and blank rows are ignored" {
  expect parse("\u{feff}property, region\n\noslo,north\n,\n")
    == [Region { name: "north", properties: ["oslo"] }]
}

test "a line of spaces, or two other columns with one name, are ignored too" {
  text = each("property,region\noslo,north\n  \n", "property,region,note,note\noslo,north,,\n")
  expect parse(text) == [Region { name: "north", properties: ["oslo"] }]
}

type Property = bari | bergen | oslo | rome | tromso
type Area = east | north | south

// The planner's proofs start from a chain in which no hotel is missing or repeated.
test "each hotel ends up once, in its own region" (rows: List<(Property, Area)>) {
  text =
    "property,region\n{rows.map(((property, area)) => "{property.name},{area.name}\n").join("")}"
  if rows.is_empty() or Set.of(rows.map(row => row.0)).size < rows.size {
    expect parse(text) fails Problem { .. }
    return
  }

  expected = Area.all.map(area => Region {
    name: area.name,
    properties: Property.all
      .filter(property => rows.has((property, area)))
      .map(property => "{property.name}"),
  })

  expect parse(text) == expected.filter(region => not region.properties.is_empty())
}
