import ./models/samples { SampleChain, SamplePath }

fn listing(plan: Plan) -> List<Text> {
  var lines = List<Text>()
  plan.each_layer(layer => {
    for path, item in layer.items {
      origin = if item is :file(file) { "from {file.source}" } else { "hidden" }
      lines.push("{layer.folder} {path} {origin}")
    }
  })

  lines
}

test "each entry goes into its own layer" {
  chain = samples.pages([
    [:first, :first, :absent],
    [:first],
    [:first],
    [:absent, :second, :second, :second],
  ])
  expect listing(make_plan(chain)) == [
    "chain page.html from r0h0",
    "properties/r0h2 page.html hidden",
    "regions/r3 page.html from r3h1",
    "properties/r3h0 page.html hidden",
  ]
}

test "a shared copy isn't made from a marked file that has the same bytes" {
  expect listing(make_plan(samples.pages([[:marked, :first, :first]])))
    == ["regions/r0 page.html from r0h1", "properties/r0h0 page.html from r0h0"]
}

test "a hotel that keeps its own copy can't make the chain's private copy public" {
  var chain = samples.pages([[:first], [:first], [:first], [:first, :absent, :absent, :absent]])
  for at in 0..3 { chain.regions[at].hotels[0].files["page.html"].mode = 0o600 }
  plan = make_plan(chain)
  expect listing(plan) == [
    "chain page.html from r0h0",
    "regions/r3 page.html hidden",
    "properties/r3h0 page.html from r3h0",
  ]
  expect plan.chain.items["page.html"] == :file(Copy { version: 0, source: "r0h0", mode: 0o600 })
}

// The rest searches for the fewest entries from the spec's words. An entry is "" for nothing.
const choices: List<Text> = ["", "hide", "0", "1", "2"]

fn cheapest(cost_with: fn(Str) -> Int) -> Int {
  choices.map(entry => Int(entry != "") + cost_with(entry)).min() else panic("there are choices")
}

fn fewest_entries(chain: Chain, path: Str) -> Int {
  cheapest(top => chain.regions.sum(region => cheapest(middle => region.hotels.count(hotel => {
    inherited = if middle != "" { middle } else if top != "" { top } else { "hide" }
    file = hotel.files.get(path) else return inherited != "hide"
    file.is_marked or inherited != "{file.version}"
  }))))
}

fn check_fewest(chain: Chain) {
  lines = listing(make_plan(chain))
  for path in SamplePath.all.map(at => at.path) {
    expect lines.count(line => line.contains(" {path} ")) == fewest_entries(chain, path)
  }
}

test "the whole plan has the fewest entries for each path" (sample: SampleChain, seed: u64) {
  set_time_limit(120s)
  check_fewest(samples.chain_of(sample))
  check_fewest(samples.busy_chain(seed))
}

// Names each copy whose mode isn't the usual one, by its layer and path.
fn odd_copies(plan: Plan) -> List<Text> {
  var found = List<Text>()
  plan.each_layer(layer => {
    for path, item in layer.items {
      if item is :file(file) and file.mode != 0o644 { found.push("{layer.folder} {path}") }
    }
  })

  found.sorted()
}

test "a hotel's permissions only ever reach the copies that it's served" (seed: u64) {
  set_time_limit(120s)
  usual = samples.busy_chain(seed)
  for at, region in usual.regions {
    for position, hotel in region.hotels {
      var chain = copy usual
      for _, edit file in chain.regions[at].hotels[position].files { file.mode = 0o755 }
      plan = make_plan(chain)
      layers = [plan.regions[at].properties[position], plan.regions[at].shared, plan.chain]
      served = hotel.files.map((path, _) => {
        layer = layers.first_where(it => it.items.has(path)) else panic("{path} is lost")
        "{layer.folder} {path}"
      })

      expect odd_copies(plan) == served.sorted()
    }
  }
}

// The claims allow any of the smallest plans, so this is what keeps ties from breaking another way.
test "a rare path is placed just as the votes would place it" (sample: SampleChain, seed: u64) {
  set_time_limit(120s)
  for chain in [samples.chain_of(sample), samples.busy_chain(seed)] {
    var voted = empty_plan(chain)
    for path, holders in holders_by_path(chain) {
      add_common_path(edit voted, chain, path, holders)
    }

    expect make_plan(chain) == voted
  }
}

// Plans 60,000 hotels with one photo each, of which `sharing` in a row have the same name.
fn check_photos(region_size: Size, sharing: Size) {
  hotels = List.filled_by(60_000, at => Hotel {
    name: "h{at}",
    files: Map.of_pairs([("photo-{at / sharing}.jpg", SiteFile { version: 0 })]),
  })

  regions = List.filled_by(hotels.size / region_size, at => Region {
    name: "r{at}",
    hotels: copy hotels[at * region_size..(at + 1) * region_size],
  })

  plan = make_plan(Chain { regions, contents: [] })
  expect plan.chain.items.is_empty()
  expect plan.regions.all(
    layers => layers.shared.items.is_empty() and layers.properties.all(own => own.items.size == 1)
  )
}

test "files that few hotels have are planned in seconds, however the regions are drawn" {
  set_time_limit(120s)
  (region_size, sharing) = each((1, 1), (4, 2), (300, 1), (60_000, 1), (60_000, 3))
  check_photos(region_size, sharing)
}

fn uses_all_levels(plan: Plan, path: Str) -> Bool {
  plan.chain.items.has(path)
    and plan.regions.any(
      region => region.shared.items.has(path) and region.properties.any(own => own.items.has(path))
    )
}

test "busy chains often have a path with an entry at all three levels" {
  plans = List.filled_by(20, seed => make_plan(samples.busy_chain(u64(seed))))
  expect plans.count(plan => SamplePath.all.any(at => uses_all_levels(plan, at.path))) >= 5
}
