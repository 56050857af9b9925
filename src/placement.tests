const a: Holding = :unmarked(0)
const b: Holding = :unmarked(1)

fn region(shared: Entry, properties: [Entry]) -> RegionPlacement {
  RegionPlacement { shared, properties }
}

test "a file that every hotel has goes to the chain" {
  expect place([[a, a], [a]]) == Placement {
    chain: :file(0),
    regions: [region(:nothing, [:nothing, :nothing]), region(:nothing, [:nothing])],
  }
}

test "a hotel or a whole region without the file hides it" {
  expect place([[a, a, :absent], [a], [a], [:absent, :absent]]) == Placement {
    chain: :file(0),
    regions: [
      region(:nothing, [:nothing, :nothing, :marker]),
      region(:nothing, [:nothing]),
      region(:nothing, [:nothing]),
      region(:marker, [:nothing, :nothing]),
    ],
  }
}

test "the chain gets the version of most regions, and not of most hotels" {
  placement = place([[a, a, a, a, a], [b], [b]])
  expect placement.chain == :file(1) and placement.regions[0].shared == :file(0)
}

test "of equally good versions, the chain takes the one that the first region favors" {
  c: Holding = :unmarked(2)
  expect place([[b], [a], [a], [b]]).chain == :file(1)
  expect place([[b, c, c], [a], [a], [b], [b]]).chain == :file(0)
}

test "marked files stay where they are, even if they're all alike" {
  expect place([[:marked(0), :marked(0)], [:marked(0)]]) == Placement {
    chain: :nothing,
    regions: [region(:nothing, [:file(0), :file(0)]), region(:nothing, [:file(0)])],
  }
}

// The rest compares `place` with a search of every arrangement, written from the spec's words.

table Sample | holding: Holding {
  absent     | :absent
  first      | :unmarked(0)
  second     | :unmarked(1)
  third      | :unmarked(2)
  marked     | :marked(0)
}

const all_entries: List<Entry> = [:nothing, :marker, :file(0), :file(1), :file(2)]

fn is_served(holding: Holding, layers: [Entry]) -> Bool {
  top = layers.first_where(entry => entry != :nothing) else :marker
  match holding {
    :absent => top == :marker
    :unmarked(version) => top == :file(version)
    :marked(version) => layers[0] == :file(version)
  }
}

fn used(entry: Entry) -> Int {
  if entry == :nothing { 0 } else { 1 }
}

fn fewest_in_region(hotels: [Holding], chain: Entry) -> Int {
  totals = all_entries.map(
    shared => used(shared) + hotels.sum(holding => {
      options = all_entries.filter(own => is_served(holding, [own, shared, chain]))
      options.map(own => used(own)).min() else panic("a hotel's own entry always serves it")
    })
  )
  totals.min() else panic("there are entries")
}

fn check_against_search(regions: [List<Holding>]) {
  placement = place(regions)
  var total = used(placement.chain)
  for at, hotels in regions {
    RegionPlacement { shared, properties } = placement.regions[at]
    total += used(shared) + properties.sum(own => used(own))
    for hotel, holding in hotels {
      expect is_served(holding, [properties[hotel], shared, placement.chain])
    }
  }

  totals =
    all_entries.map(chain => used(chain) + regions.sum(hotels => fewest_in_region(hotels, chain)))
  expect totals.min() == total
}

test "no arrangement has fewer entries" (samples: List<List<Sample>>) {
  check_against_search(samples.map(hotels => hotels.map(sample => sample.holding)))
}

// Takes a layer's entries for the paths `a` and `a/b`. Copies share one folder and markers another,
// and neither folder can hold both paths.
fn clashes(file: Entry, below: Entry) -> Bool {
  (file is :file(_) and below is :file(_)) or (file is :marker and below is :marker)
}

table Shape    | file: Holding | below: Holding {
  neither      | :absent       | :absent
  plain_file   | :unmarked(0)  | :absent
  other_file   | :unmarked(1)  | :absent
  marked_file  | :marked(0)    | :absent
  folder       | :absent       | :unmarked(0)
  other_folder | :absent       | :unmarked(1)
  marked_below | :absent       | :marked(0)
}

fn check_no_clash(shapes: [List<Shape>]) {
  files = place(shapes.map(hotels => hotels.map(shape => shape.file)))
  below = place(shapes.map(hotels => hotels.map(shape => shape.below)))
  expect not clashes(files.chain, below.chain)
  for at, placed in files.regions {
    expect not clashes(placed.shared, below.regions[at].shared)
    for hotel, own in placed.properties {
      expect not clashes(own, below.regions[at].properties[hotel])
    }
  }
}

test "no layer needs a name as both a file and a folder" (shapes: List<List<Shape>>) {
  check_no_clash(shapes)
}

// Close votes come nearest to a clash, and generated chains seldom have them. So this tries every
// region of four hotels, beside up to three regions with the file and up to three with the folder.
test "no close vote makes a layer need a name as both a file and a folder" {
  others = List.filled(each(0..=3), Shape.plain_file) + List.filled(each(0..=3), Shape.folder)
  var shapes = others.map(shape => List.filled(1, shape))
  kinds = Shape.all.size
  for number in 0..kinds.pow(4) {
    shapes.push(List.filled_by(4, hotel => Shape.all[number / kinds.pow(hotel) % kinds]))
    check_no_clash(shapes)
    shapes.truncate(others.size)
  }
}
