import ./samples { SampleHotel }

fn listing(plan: Plan) -> List<Text> {
  var lines = List<Text>()
  plan.each_layer(layer => {
    for path, item in layer.items {
      origin = if item is :file(file) { "from {file.source}" } else { "hidden" }
      lines.push("{layer.folder} {path} {origin}")
    }
  })

  lines
}

test "each entry goes into its own layer" {
  chain = samples.pages([
    [:first, :first, :absent],
    [:first],
    [:first],
    [:absent, :second, :second, :second],
  ])
  expect listing(make_plan(chain)) == [
    "chain page.html from r0h0",
    "properties/r0h2 page.html hidden",
    "regions/r3 page.html from r3h1",
    "properties/r3h0 page.html hidden",
  ]
}

test "a shared copy isn't made from a marked file that has the same bytes" {
  expect listing(make_plan(samples.pages([[:marked, :first, :first]])))
    == ["regions/r0 page.html from r0h1", "properties/r0h0 page.html from r0h0"]
}

// The rest searches for the fewest entries from the spec's words. An entry is "" for nothing.
const choices: List<Text> = ["", "hide", "0", "1"]

fn cheapest(cost_with: fn(Str) -> Int) -> Int {
  choices.map(entry => Int(entry != "") + cost_with(entry)).min() else panic("there are choices")
}

fn fewest_entries(chain: Chain, path: Str) -> Int {
  cheapest(top => chain.regions.sum(region => cheapest(middle => region.hotels.count(hotel => {
    inherited = if middle != "" { middle } else if top != "" { top } else { "hide" }
    file = hotel.files.get(path) else return inherited != "hide"
    file.is_marked or inherited != "{file.version}"
  }))))
}

test "the whole plan has the fewest entries for each path" (hotels: List<List<SampleHotel>>) {
  chain = samples.chain_of(hotels)
  lines = listing(make_plan(chain))
  for path in samples.paths {
    expect lines.count(line => line.contains(path)) == fewest_entries(chain, path)
  }
}
