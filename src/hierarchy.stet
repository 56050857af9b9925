// Reads the list of hotels, which says which region each property is in.
import ./problem { Problem }
import ./sheet

pub data Region { name: Text, properties: List<Text> }

pub fn hotels_in(listed: [Region]) -> Set<Text> {
  Set.of(listed.flat_map(region => copy region.properties))
}

// Properties and regions both become folders of the new tree.
fn is_folder_name(name: Str) -> Bool {
  not (name is "" | "." | "..") and name.chars.all(c => c != '/' and not c.is_unsafe_to_print())
}

// Returns the regions, and the properties in each, sorted by name, so that the order of the rows
// can't change the plan.
pub fn parse(text: Str) -> List<Region> {
  var seen = Set<Text>(), members = Map<Text, List<Text>>()
  sheet.each_row(text, "property", "region", (property_cell, region_cell, line) => {
    property = property_cell.trim()
    region = region_cell.trim()
    for name in [property, region] {
      if not is_folder_name(name) {
        fail problem.on_line(line, "\"{name}\" can't be the name of a folder")
      }
    }

    if seen.has(property) { fail problem.on_line(line, "{property} is listed twice") }

    seen.add(property)
    members.get_or_insert(region, []).push(property)
  })

  if seen.is_empty() { fail Problem { message: "no hotels are listed" } }
  var regions = members.map((name, properties) => Region { name, properties: properties.sorted() })
  regions.sort_by(region => region.name[..])
  regions
}
