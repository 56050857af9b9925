import ./layers { Copy }
import ./planner
import ./models/samples { SampleFile }

// The plan has the page in the region's layer, a marker for r0h3 and a copy for r0h4.
fn passes_after(change: fn(edit Plan)) -> Bool {
  chain = samples.pages([[:first, :first, :first, :absent, :marked]])
  var plan = planner.make_plan(chain)
  change(edit plan)
  passes(plan, chain)
}

fn put(edit layer: Layer, path: Str, version: Version, source: Str) {
  layer.items[path] = :file(Copy { version, source, mode: 0o644 })
}

test "an untouched plan passes" {
  expect passes_after(_ => {})
}

test "a lost, changed or added file is caught" {
  expect not passes_after(plan => plan.regions[0].shared.items.clear())
  expect not passes_after(plan => put(edit plan.regions[0].shared, "page.html", 1, "r0h0"))
  expect not passes_after(plan => plan.regions[0].properties[3].items.clear())
  expect not passes_after(plan => put(edit plan.chain, "extra", 0, "r0h0"))
  expect not passes_after(plan => put(edit plan.regions[0].shared, "extra", 0, "r0h0"))
  expect not passes_after(plan => put(edit plan.regions[0].properties[0], "extra", 0, "r0h0"))
}

test "a marked file that left its folder or was shared is caught" {
  expect not passes_after(plan => plan.regions[0].properties[4].items.clear())
  expect not passes_after(plan => put(edit plan.regions[0].shared, "page.html", 0, "r0h4"))
  expect not passes_after(plan => put(edit plan.chain, "page.html", 0, "r0h4"))
}

test "a missing layer is caught" {
  expect not passes_after(plan => plan.regions[0].properties.truncate(4))
  expect not passes_after(plan => plan.regions.clear())
}

test "a file that's added for any one hotel is caught" {
  chain = samples.pages(List.filled(3, List.filled(3, SampleFile.first)))
  var plan = planner.make_plan(chain)
  put(edit plan.regions[each(0..3)].properties[each(0..3)], "extra", 0, "r0h0")
  expect not passes(plan, chain)
}
