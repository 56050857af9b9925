// Finds the preview's exceptions: the marked files, each item that replaces or hides a copy above
// it, and each shared copy that's less private than a hotel's file.
import ./chain { Chain, Hotel }
import ./layers { Item, Layer, Plan }
import ./privacy { Exposure, SharedCopy }
import ./votes { Version }

// Someone who marks a secret would want to know that its bytes are shared all the same.
fn marked_note(hotel: Hotel, path: Str, shared: Set<Version>) -> Text? {
  file = try hotel.files.get(path)
  if not file.is_marked { return none }
  if shared.has(file.version) {
    "keeps its marked file, but unmarked files with the same bytes are shared"
  } else {
    "keeps its marked file"
  }
}

// Says how an item departs from the layer that it would inherit from, if that has a copy.
fn departure_note(item: Item, path: Str, above: Layer) -> Text? {
  if above.items.get(path) is not some(:file(_)) { return none }
  match item {
    :marker => "hides the copy in {above.folder}"
    :file(_) => "replaces the copy in {above.folder}"
  }
}

fn privacy_note(layer: Layer, path: Str, exposures: Map<SharedCopy, Exposure>) -> Text? {
  exposure = try exposures.get(SharedCopy { folder: layer.folder, path })
  hotels = exposure.count.with_noun("hotel", "hotels")
  "is less private than the file in {hotels} (first: {exposure.first})"
}

fn shared_versions(plan: Plan) -> Set<Version> {
  var versions = Set<Version>()
  plan.each_shared_layer(layer => {
    for _, item in layer.items {
      if item is :file(file) { versions.add(file.version) }
    }
  })

  versions
}

// `lines` has the exceptions so far, by path.
type Finder {
  shared: Set<Version>,
  exposures: Map<SharedCopy, Exposure>,
  lines: Map<Text, List<Text>> = Map(),
}

fn Finder.add(edit self, layer: Layer, path: Str, note: Text?) {
  if note is some(text) { @lines.get_or_insert(path, []).push("{layer.folder} {text}") }
}

// A region's copy may get both lines, and then they come in this order. The chain has nothing
// `above` it.
fn Finder.add_shared_layer(edit self, layer: Layer, above: read Layer?) {
  for path, item in layer.items {
    if above is some(top) { @add(layer, path, departure_note(item, path, top)) }
    @add(layer, path, privacy_note(layer, path, @exposures))
  }
}

// A property's item gets one line at most, and being marked says more than what it replaces.
fn Finder.add_own_layer(edit self, own: Layer, hotel: Hotel, region: Layer, chain: Layer) {
  for path, item in own.items {
    above = if region.items.has(path) { region } else { chain }
    @add(own, path, marked_note(hotel, path, @shared) else departure_note(item, path, above))
  }
}

// Returns each path's lines in the order of their layers, since each layer is visited once, and in
// the order that the preview lists them: the chain, and then each region followed by its
// properties.
pub fn by_path(plan: Plan, chain: Chain) -> Map<Text, List<Text>> {
  var finder = Finder { shared: shared_versions(plan), exposures: privacy.exposures(plan, chain) }
  finder.add_shared_layer(plan.chain, none)
  for at, region in plan.regions {
    finder.add_shared_layer(region.shared, plan.chain)
    for position, own in region.properties {
      finder.add_own_layer(own, chain.regions[at].hotels[position], region.shared, plan.chain)
    }
  }

  take finder.lines
}
