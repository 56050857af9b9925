// Places every path of the chain's sites, and gathers the results into layers.
import ./audit
import ./chain { Chain, Hotel, SiteFile }
import ./layers { Copy, Item, Layer, Plan, RegionLayers }
import ./permissions
import ./placement { Entry, Holding, Placement }
import ./rules
import ./votes { Version }

// A hotel that has some path, by its position in the Chain.
data Holder { region: Size, hotel: Size, name: Str, file: SiteFile }

fn Holder.holding(self) -> Holding {
  if @file.is_marked { :marked(@file.version) } else { :unmarked(@file.version) }
}

fn holders_by_path(chain: Chain) -> Map<Text, List<Holder>> {
  var holders = Map<Text, List<Holder>>()
  for region, members in chain.regions {
    for hotel, site in members.hotels {
      for path, file in site.files {
        holders.get_or_insert(path, []).push(Holder { region, hotel, name: site.name, file })
      }
    }
  }

  holders
}

fn empty_plan(chain: Chain) -> Plan {
  regions = chain.regions.map(region => RegionLayers {
    shared: Layer { folder: "regions/{region.name}" },
    properties: region.hotels.map(hotel => Layer { folder: "properties/{hotel.name}" }),
  })

  Plan { chain: Layer { folder: "chain" }, regions }
}

fn place_path(chain: Chain, holders: [Holder]) -> Placement {
  var holdings = chain.regions.map(region => List.filled(region.hotels.size, Holding.absent))
  for holder in holders { holdings[holder.region][holder.hotel] = holder.holding() }
  placement.place(holdings)
}

// A shared copy is never made from a marked file. It combines the permissions of the files it
// stands for, so that one hotel's private copy can't lock the others' servers out.
fn shared_copy(version: Version, below: [Holder]) -> Copy {
  alike = below.filter(holder => holder.holding() == :unmarked(version))
  source = alike.first() else panic("a version is only shared if an unmarked file has it")
  var mode = source.file.mode
  for holder in alike { mode = permissions.combined(mode, holder.file.mode) }
  Copy { version, source: source.name, mode }
}

// `below` are the holders that the layer serves.
fn add_shared(edit layer: Layer, path: Str, entry: Entry, below: [Holder]) {
  match entry {
    :nothing => {}
    :marker => layer.items[path] = :marker
    :file(version) => layer.items[path] = :file(shared_copy(version, below))
  }
}

fn add_own(edit layer: Layer, path: Str, entry: Entry, hotel: Hotel) {
  match entry {
    :nothing => {}
    :marker => layer.items[path] = :marker
    :file(version) =>
      layer.items[path] = :file(Copy { version, source: hotel.name, mode: hotel.files[path].mode })
  }
}

fn add_path(edit plan: Plan, chain: Chain, path: Str, holders: [Holder]) {
  placed = place_path(chain, holders)
  add_shared(edit plan.chain, path, placed.chain, holders)
  for region, entries in placed.regions {
    edit layers = plan.regions[region]
    if entries.shared is not :nothing {
      below = holders.filter(holder => holder.region == region)
      add_shared(edit layers.shared, path, entries.shared, below)
    }

    for hotel, entry in entries.properties {
      add_own(edit layers.properties[hotel], path, entry, chain.regions[region].hotels[hotel])
    }
  }
}

// Each layer's items come out sorted by path.
pub fn make_plan(chain: Chain) -> Plan {
  claim rules.are_kept(result, chain)

  holders = holders_by_path(chain)
  var plan = empty_plan(chain)
  for path in holders.keys().sorted() { add_path(edit plan, chain, path, holders[path]) }
  if not audit.passes(plan, chain) { panic("the plan would change what a hotel serves") }
  plan
}
