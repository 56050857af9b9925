// Reads the hotels' sites from a layered tree, which may have been edited by hand.
import io
import ./chain { Chain, Content, SiteFile }
import ./hashing
import ./hierarchy
import ./layout { Part }
import ./listing { as_listed }
import ./old_tree { OldCopy, OldLayer, OldProperty, OldTree }
import ./problem { Problem }
import ./rules
import ./votes { Version }
import ./ways { Purpose, Way }

fn refuse_other_hotels(today: Set<Text>, listed: Set<Text>) {
  for (names, others, option) in [(today, listed, "--layered"), (listed, today, "--hotels")] {
    if names.difference(others).keys().min() is some(name) {
      fail Problem { message: "the lists name different hotels: only {option} has {name}" }
    }
  }
}

fn refuse_missing_layers(top: io.Folder, today: [hierarchy.Region]) {
  var folders: List<Text> = [layout.chain]
  for region in today {
    folders.push(layout.region_folder(region.name))
    for name in region.properties { folders.push(layout.property_folder(name)) }
  }

  for folder in folders {
    if not top.exists(folder) {
      fail Problem { message: "{top.name_of(folder)} is missing, but every layer needs a folder" }
    }
  }
}

const misplaced = "is outside the layers' files and hidden folders"
const unlisted = "isn't a layer in the --layered list"

// Anything but the wanted folders would be left out of the new tree, so it's refused, unless its
// name starts with a dot.
fn refuse_others(folder: io.Folder, wanted: Set<Text>, complaint: Str) {
  for entry in folder.list() {
    is_wanted = wanted.has(entry.name)
    if not is_wanted and entry.name.starts_with(".") { continue }
    listing.refuse_special(folder, entry)
    if not is_wanted or entry.stat.kind is not :folder {
      reason = if is_wanted { "isn't a folder" } else { complaint }
      fail Problem { message: "{folder.name_of(entry.name)} {reason}" }
    }
  }
}

const layer_folders: Set<Text> = Set.of(Part.all.map(part => "{part.folder}"))

// The copies that have been found, and the way to the folder that each is in.
type Found { copies: List<OldCopy> = [], ways: List<Way> = [] }

// Opens no file. `way` leads to the folder that the layer is in.
fn Found.list_layer(edit self, top: io.Folder, name: Str, way: Way) -> OldLayer {
  folder = top.subfolder(name)
  refuse_others(folder, layer_folders, misplaced)

  // The copies and the markers are listed together, since a file may be moved between them.
  entries = listing.list(folder, path => path.starts_with("."))
  var layer = OldLayer { folder: name }
  way.each_file(folder, entries, (entry, above) => {
    (part, path) =
      layout.split_location(entry.name) else fail listing.changed(folder.name_of(entry.name))
    match part {
      :copies => {
        layer.copies[path] = @copies.size
        @copies.push(OldCopy {
          name: layout.whole_name(name, part, path),
          path,
          size: entry.stat.size,
        })

        @ways.push(above)
      }
      :markers => layer.markers.add(path)
    }
  })

  layer
}

// Returns the tree with none of its copies read yet, and the way to each one's folder.
fn list_tree(top: io.Folder, today: [hierarchy.Region], purpose: Purpose) -> (OldTree, List<Way>) {
  refuse_missing_layers(top, today)
  refuse_others(top, Set.of(layout.top_folders), misplaced)
  regions_folder = top.subfolder(layout.regions)
  properties_folder = top.subfolder(layout.properties)
  refuse_others(regions_folder, Set.of(today.map(region => copy region.name)), unlisted)
  refuse_others(properties_folder, hierarchy.hotels_in(today), unlisted)

  into_top = ways.into_sites(top, purpose)
  into_regions = into_top.into(regions_folder)
  into_properties = into_top.into(properties_folder)
  var found = Found {}, regions = Map<Text, OldLayer>(), properties = Map<Text, OldProperty>()
  chain = found.list_layer(top, layout.chain, into_top)
  for region in today {
    regions[region.name] = found.list_layer(top, layout.region_folder(region.name), into_regions)
    for name in region.properties {
      layer = found.list_layer(top, layout.property_folder(name), into_properties)
      properties[name] = OldProperty { region: region.name, layer }
    }
  }

  Found { copies, ways } = take found
  (OldTree { chain, regions, properties, copies }, ways)
}

// Reads each copy once, however many hotels are served it. Only these can stand in a build's way.
fn read_served(
  top: io.Folder,
  edit tree: OldTree,
  ways: [Way],
  edit versions: Map<Content, Version>,
) {
  inherited = tree.inherited()
  for hotel in tree.properties.keys() {
    served = tree.served_to(hotel, inherited)
    if old_tree.clash_in(served) is some(clash) {
      fail Problem {
        message: "{hotel} is served both {clash.file} and {clash.below}, so one name is a file and a folder",
      }
    }

    for _, id in served {
      edit stored = tree.copies[id]
      if stored.file is none {
        stored.file = ways[id].read_file(as_listed(() => top.open(stored.name)), edit versions)
      }
    }
  }
}

// The new tree will have just the bytes that are served today. So a copy that nobody is served
// only has to be read, to tell whether it's dropped, if one that's served has its path and size.
fn read_unserved(top: io.Folder, edit tree: OldTree, edit versions: Map<Content, Version>) {
  var served = Set<(Text, Int)>()
  for stored in tree.copies {
    if stored.file is not none { served.add((stored.path, stored.size)) }
  }

  for edit stored in tree.copies {
    if stored.file is not none or not served.has((stored.path, stored.size)) { continue }
    file = as_listed(() => top.open(stored.name)) catch io.Error { reason: :denied, .. } {
      name = top.name_of(stored.name)
      problem.warn("can't read {name}, which nobody is served, so it counts as dropped")
      continue
    }

    // Only its bytes count. It's never copied, so its permissions can't stand in a build's way.
    stored.file = SiteFile { version: hashing.version_of(file, edit versions) }
  }
}

// `today` is the list that the server uses with the tree, and `listed` is the new tree's.
pub fn read(
  top: io.Folder,
  today: [hierarchy.Region],
  listed: [hierarchy.Region],
  purpose: Purpose,
) -> Chain {
  claim if succeeds { result.layered is not none and rules.has_old_sites(result) }

  refuse_other_hotels(hierarchy.hotels_in(today), hierarchy.hotels_in(listed))
  var (tree, ways) = list_tree(top, today, purpose)
  var versions = Map<Content, Version>()
  read_served(top, edit tree, ways, edit versions)
  read_unserved(top, edit tree, edit versions)
  regions = tree.sites(listed)
  Chain { regions, contents: versions.keys(), layered: tree }
}
