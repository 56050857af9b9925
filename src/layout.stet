// Where things go in a layered tree, old or new. rules.stet spells the layers' folders out again,
// so that the claims don't rely on this.

pub const chain = "chain"
pub const regions = "regions"
pub const properties = "properties"

// These are sorted.
pub const top_folders: List<Text> = [chain, properties, regions]

pub fn region_folder(name: Str) -> Text { "{regions}/{name}" }
pub fn property_folder(name: Str) -> Text { "{properties}/{name}" }

// The two folders of a layer. Markers are kept apart from copies, so that no name of a hotel's file
// can be taken for one.
pub table Part | folder: Str {
  copies       | "files"
  markers      | "hidden"
}

// Where a site's path goes inside a layer, such as files/spa.html.
pub fn Part.location(self, path: Str) -> Text { "{@folder}/{path}" }

// Undoes `location`. Returns none for what's in neither folder.
pub fn split_location(location: Str) -> (Part, Str)? {
  (folder, path) = location.cut('/')
  (try Part.all.first_where(part => part.folder == folder), try path)
}

// The whole name in the tree, such as chain/files/spa.html.
pub fn whole_name(layer: Str, part: Part, path: Str) -> Text { "{layer}/{part.folder}/{path}" }
