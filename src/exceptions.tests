import ./models/samples { SampleFile }
import ./planner

fn page_exceptions(files: [List<SampleFile>]) -> List<Text> {
  chain = samples.pages(files)
  by_path(planner.make_plan(chain), chain).get("page.html") else []
}

test "a file that nothing above it has is no exception" {
  expect page_exceptions([[:first, :first], [:second]]).is_empty()
  expect page_exceptions([[:first], [:first], [:first], [:absent, :absent, :absent, :second]])
    == ["regions/r3 hides the copy in chain"]
}

test "an exception names the layer that it departs from" {
  expect page_exceptions([
    [:first],
    [:first, :second],
    [:second, :second, :second, :absent],
    [:first],
    [:first],
  ])
    == [
      "properties/r1h1 replaces the copy in chain",
      "regions/r2 replaces the copy in chain",
      "properties/r2h3 hides the copy in regions/r2",
    ]
}

test "a marked file is always listed" {
  expect page_exceptions([[:marked, :second, :second]]) == ["properties/r0h0 keeps its marked file"]
}
