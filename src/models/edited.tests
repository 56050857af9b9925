// Draws layered trees that have been edited by hand, and works out what they serve as README.md
// says, with none of the program's code.
import random
import ../chain { Chain, Hotel, Region, SiteFile }
import ./described { Tree }
import ./samples { SamplePath }

pub data EditedTree {
  tree: Tree,
  layers: List<Text>,
  today: Map<Text, Text>,   // each hotel's region
  served: Map<Text, Text>,  // the name of the copy that's served, by HOTEL/PATH
  chain: Chain,             // the sites that are served, with marks, in the new list's regions
}

const hotels: List<Text> = ["a", "a-b", "b", "c", "d", "e", "f", "g"]
const regions: List<Text> = ["east", "north", "north-west", "south"]

fn is_nested(a: Str, b: Str) -> Bool { a.starts_with("{b}/") or b.starts_with("{a}/") }

fn serving(tree: Tree, hotel: Str, region: Str, path: Str) -> Text? {
  layers: List<Text> = ["properties/{hotel}", "regions/{region}", "chain"]
  for layer in layers {
    if tree.has("{layer}/files/{path}") { return "{layer}/files/{path}" }
    if tree.has("{layer}/hidden/{path}") { return none }
  }

  none
}

fn has_clash(tree: Tree, today: Map<Text, Text>) -> Bool {
  today.any((hotel, region) => {
    paths = SamplePath.all.filter(at => serving(tree, hotel, region, at.path) is not none)
    paths.any(a => paths.any(b => is_nested(a.path, b.path)))
  })
}

// Leaves out each edit that a disk can't hold, or that would get the tree refused.
fn draw_tree(edit rng: random.Rng, layers: [Text], today: Map<Text, Text>) -> Tree {
  var tree = Tree()
  for _ in 0..rng.below(40) {
    // The shared layers come first, and are edited most.
    layer = layers[rng.below(1 + rng.below(layers.size))]
    path = SamplePath.all[rng.below(SamplePath.all.size)].path
    name = "{layer}/{if rng.below(4) == 0 { "hidden" } else { "files" }}/{path}"
    if tree.any((other, _) => is_nested(name, other)) { continue }
    tree[name] = samples.texts[rng.below(samples.texts.size)]
    if has_clash(tree, today) { _ = tree.swap_remove(name) }
  }

  tree
}

pub fn draw(seed: u64) -> EditedTree {
  var rng = random.new(seed)
  today = Map.of(hotels, hotel => (copy hotel, copy regions[rng.below(3)]))
  layers = Set.of(["chain"] + today.map((_, region) => "regions/{region}")).keys()
    + hotels.map(hotel => "properties/{hotel}")
  tree = draw_tree(edit rng, layers, today)

  var served = Map<Text, Text>()
  var listed = regions.map(name => Region { name, hotels: [] })
  for hotel, region in today {
    var files = Map<Text, SiteFile>()
    for at in SamplePath.all {
      name = serving(tree, hotel, region, at.path) else continue
      served["{hotel}/{at.path}"] = name
      version = samples.texts.find(tree[name]) else panic("it's one of the texts")
      files[at.path] = SiteFile { version, is_marked: rng.below(10) == 0 }
    }

    stays = regions.find(region) else panic("it's one of the regions")
    to = if rng.below(4) == 0 { rng.below(regions.size) } else { stays }
    listed[to].hotels.push(Hotel { name: hotel, files })
  }

  listed.retain(region => not region.hotels.is_empty())
  EditedTree { tree, layers, today, served, chain: Chain { regions: listed, contents: [] } }
}
