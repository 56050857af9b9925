type Held = nothing | marker | file | both

// oslo is in north. Each layer holds `page` as given, and its copy has the version of its position.
fn tree_with(own: Held, region: Held, chain: Held) -> OldTree {
  var layers = List<OldLayer>(), copies = List<OldCopy>()
  for at, held in [own, region, chain] {
    var layer = OldLayer { folder: "layer{at}" }
    if held is :marker | :both { layer.markers.add("page") }
    if held is :file | :both { layer.copies["page"] = at }
    layers.push(layer)
    copies.push(OldCopy { name: "copy{at}", path: "page", size: 0, file: SiteFile { version: at } })
  }

  OldTree {
    chain: layers[2],
    regions: Map.of_pairs([("north", layers[1])]),
    properties: Map.of_pairs([("oslo", OldProperty { region: "north", layer: layers[0] })]),
    copies,
  }
}

test "the nearest layer with an entry decides, by today's region, and a copy beats a marker" {
  held = [each(Held.all), each(Held.all), each(Held.all)]
  tree = tree_with(held[0], held[1], held[2])
  nearest = held.find_where(entry => entry != :nothing)
  expected = if nearest is some(at) and held[at] != :marker { nearest } else { none }
  expect tree.look_up("oslo", "page") == expected

  regions = tree.sites(hierarchy.parse("property,region\noslo,south\n"))
  expect regions.map(region => copy region.name) == ["south"]
  expect regions[0].hotels[0].files.get("page")?.version == expected
}

fn clash_among(paths: [Text]) -> Clash? { clash_in(Map.of(paths, path => (copy path, Size(0)))) }

test "a file clashes with one at any depth below its name, and with no other" {
  expect clash_among(["a/menu/red/wine", "a/menu"])
    == Clash { file: "a/menu", below: "a/menu/red/wine" }
  expect clash_among(["menu", "menu2/wine", "a/menu/wine", "menu.html"]) is none
}
