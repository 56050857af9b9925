// Places every path of the chain's sites, and gathers the results into layers.
import ./audit
import ./chain { Chain, Hotel, Region, SiteFile }
import ./layers { Copy, Item, Layer, Plan, RegionLayers }
import ./layout
import ./permissions
import ./placement { Entry, Holding, Placement, RegionPlacement }
import ./rules
import ./votes { Version }

part proofs/planner

// A hotel that has some path, by its position in the Chain.
data Holder { region: Size, hotel: Size, name: Str, file: SiteFile }

fn Holder.holding(self) -> Holding {
  if @file.is_marked { :marked(@file.version) } else { :unmarked(@file.version) }
}

fn holders_by_path(chain: Chain) -> Map<Text, List<Holder>> {
  claim every path: Text { are_holders(holders_at(result, path), chain, path) }

  var holders = Map<Text, List<Holder>>()
  for region, members in chain.regions {
    for hotel, site in members.hotels {
      invariant every path: Text {
        are_holders_before(holders_at(holders, path), chain, path, region, hotel)
      }

      add_holders(edit holders, region, hotel, site)
    }
  }

  holders
}

fn add_holders(edit holders: Map<Text, List<Holder>>, region: Size, hotel: Size, site: Hotel) {
  from site

  claim every path: Text {
    holders_at(holders, path)
      == holders_at(old holders, path)
        + if site.files.get(path) is some(file) {
          [Holder { region, hotel, name: site.name, file }]
        } else {
          []
        }
  }

  for path, file in site.files {
    holders.get_or_insert(path, []).push(Holder { region, hotel, name: site.name, file })
  }
}

fn empty_plan(chain: Chain) -> Plan {
  claim rules.has_right_folders(result, chain)
  claim every path: Text { is_blank(result, path) }

  regions = chain.regions.map(region => RegionLayers {
    shared: Layer { folder: layout.region_folder(region.name) },
    properties: region.hotels.map(hotel => Layer { folder: layout.property_folder(hotel.name) }),
  })

  Plan { chain: Layer { folder: layout.chain }, regions }
}

fn holdings_for(chain: Chain, holders: [Holder]) -> List<List<Holding>> {
  claim every path: Text {
    if are_holders(holders, chain, path) { are_holdings(result, chain, path) }
  }

  var holdings = chain.regions.map(region => List.filled(region.hotels.size, Holding.absent))
  for done, holder in holders {
    invariant holdings.size == chain.regions.size
    invariant every at, region in chain.regions { holdings[at].size == region.hotels.size }
    invariant every path: Text {
      if are_holders(holders, chain, path) {
        has_holdings_of(holdings, holders[..done], chain, path)
      }
    }

    holdings[holder.region][holder.hotel] = holder.holding()
  }

  holdings
}

// A shared copy is never made from a marked file. It combines the permissions of the files it
// stands for, so that one hotel's private copy can't lock the others' servers out.
fn shared_copy(version: Version, below: [Holder]) -> Copy {
  proved require can_share(:file(version), below)
  claim result.version == version and is_from_unmarked(result, below)

  alike = below.filter(holder => holder.holding() == :unmarked(version))
  source = alike.first() else panic("a version is only shared if an unmarked file has it")
  var mode = source.file.mode
  for holder in alike { mode = permissions.combined(mode, holder.file.mode) }
  Copy { version, source: source.name, mode }
}

// `below` are the holders that the layer serves.
fn add_shared(edit layer: Layer, path: Str, entry: Entry, below: [Holder]) {
  proved require not layer.items.has(path) and can_share(entry, below)
  claim entry_at(layer, path) == entry
  claim if layer.items.get(path) is some(:file(made)) { is_from_unmarked(made, below) }
  claim changes_only(layer, old layer, path)

  match entry {
    :nothing => {}
    :marker => layer.items[path] = :marker
    :file(version) => layer.items[path] = :file(shared_copy(version, below))
  }
}

fn add_own(edit layer: Layer, path: Str, entry: Entry, hotel: Hotel) {
  proved require not layer.items.has(path) and (entry is not :file(_) or hotel.files.has(path))
  claim entry_at(layer, path) == entry
  claim is_from_hotel(layer, hotel, path)
  claim changes_only(layer, old layer, path)

  match entry {
    :nothing => {}
    :marker => layer.items[path] = :marker
    :file(version) =>
      layer.items[path] = :file(Copy { version, source: hotel.name, mode: hotel.files[path].mode })
  }
}

// `below` are the holders that are in the region.
fn add_region(
  edit layers: RegionLayers,
  path: Str,
  entries: RegionPlacement,
  region: Region,
  below: [Holder],
) {
  proved require is_region_blank(layers, path)
  proved require layers.properties.size == entries.properties.size == region.hotels.size
  proved require can_share(entries.shared, below)
  proved require every at, hotel in region.hotels {
    entries.properties[at] is not :file(_) or hotel.files.has(path)
  }

  claim region_has_entries(layers, path, entries)
  claim region_changes_only(layers, old layers, path)
  claim if layers.shared.items.get(path) is some(:file(made)) { is_from_unmarked(made, below) }
  claim every at, hotel in region.hotels { is_from_hotel(layers.properties[at], hotel, path) }

  add_shared(edit layers.shared, path, entries.shared, below)
  for hotel, entry in entries.properties {
    add_own(edit layers.properties[hotel], path, entry, region.hotels[hotel])
  }
}

fn add_common_path(edit plan: Plan, chain: Chain, path: Str, holders: [Holder]) {
  proved require rules.fits(plan, chain)
    and is_blank(plan, path)
    and are_holders(holders, chain, path)
  claim is_settled(plan, chain, path)
  claim plan_changes_only(plan, old plan, path)

  holdings = holdings_for(chain, holders)
  placed = placement.place(holdings)

  // A region's own entry cuts its hotels off from the chain's.
  served = holders.filter(holder => placed.regions[holder.region].shared is :nothing)
  add_shared(edit plan.chain, path, placed.chain, served)
  spec before = plan
  for region, entries in placed.regions {
    invariant plan.regions.size == before.regions.size
    invariant every at in region..plan.regions.size {
      identical(plan.regions[at], before.regions[at])
    }

    invariant every at in 0..region {
      region_has_entries(plan.regions[at], path, placed.regions[at])
        and region_changes_only(plan.regions[at], before.regions[at], path)
        and rules.region_has_true_sources(plan.regions[at], chain.regions[at], path)
    }

    // Most paths aren't shared in most regions, and then there's no need to search the holders.
    below = if entries.shared is :nothing {
      List<Holder>()
    } else {
      holders.filter(holder => holder.region == region)
    }

    add_region(edit plan.regions[region], path, entries, chain.regions[region], below)
  }

  proof allowed_if_placed(plan, chain, path, holdings, placed)
  proof fewest_if_placed(plan, chain, path, holdings, placed)
}

// Returns whether just one hotel has the path, or no more than half of any region's do. Sharing it
// would then take at least as many markers as it saved copies.
fn is_rare(chain: Chain, holders: [Holder]) -> Bool {
  proved require every holder in holders { holder.region < chain.regions.size }
  claim if result { holders.size == 1 or are_minorities(holders, chain) }

  if holders.size == 1 { return true }
  var counts = Map<Size, Int>()
  for done, holder in holders {
    invariant every region: Size {
      (counts.get(region) else 0) == count_in(holders[..done], region)
    }

    counts.increment(holder.region)
  }

  counts.all((region, count) => count <= chain.regions[region].hotels.size / 2)
}

// Gives each holder its own copy, as `add_common_path` would, but without visiting the other
// hotels. A chain may have as many such paths as it has files.
fn add_rare_path(edit plan: Plan, chain: Chain, path: Str, holders: [Holder]) {
  proved require rules.fits(plan, chain)
    and is_blank(plan, path)
    and are_holders(holders, chain, path)
  claim has_own_copies(plan, holders, chain, path)
  claim plan_changes_only(plan, old plan, path)

  for done, holder in holders {
    invariant has_own_copies(plan, holders[..done], chain, path)

    plan.regions[holder.region].properties[holder.hotel].items[path] =
      :file(Copy { version: holder.file.version, source: holder.name, mode: holder.file.mode })
  }
}

fn add_path(edit plan: Plan, chain: Chain, path: Str, holders: [Holder]) {
  proved require rules.fits(plan, chain)
    and is_blank(plan, path)
    and are_holders(holders, chain, path)
  claim is_settled(plan, chain, path)
  claim plan_changes_only(plan, old plan, path)

  if is_rare(chain, holders) {
    add_rare_path(edit plan, chain, path, holders)
    proof rare_is_settled(plan, chain, path, holders)
  } else {
    add_common_path(edit plan, chain, path, holders)
  }
}

// These claims hold without the audit. By the last one, the audit never refuses the plan.
fn gather(chain: Chain) -> Plan {
  claim never panics
  claim rules.has_right_folders(result, chain)
  claim every path: Text { rules.is_allowed(result, chain, path) }
  claim every path: Text { rules.has_true_sources(result, chain, path) }
  claim every path: Text { rules.has_fewest_entries(result, chain, path) }
  claim if rules.has_distinct_names(chain) { rules.are_kept(result, chain) }

  holders = holders_by_path(chain)
  var plan = empty_plan(chain)
  paths = holders.keys().sorted()
  for at, path in paths {
    invariant rules.has_right_folders(plan, chain)
    invariant every other: Text {
      if paths[..at].has(other) { is_settled(plan, chain, other) } else { is_blank(plan, other) }
    }

    spec before = plan
    add_path(edit plan, chain, path, holders[path])
    prove every other: Text {
      if other != path and is_settled(before, chain, other) { is_settled(plan, chain, other) }
    } by {
      stays_settled(plan, before, chain, path, other)
    }
  }

  prove every path: Text { is_settled(plan, chain, path) } by {
    if not holders.has(path) { blank_is_settled(plan, chain, path) }
  }

  prove every path: Text {
    if rules.has_distinct_names(chain) { rules.keeps_marked_files_home(plan, chain, path) }
  } by {
    marked_files_are_home(plan, chain, path)
  }

  plan
}

// Each layer's items come out sorted by path.
pub fn make_plan(chain: Chain) -> Plan {
  claim rules.are_kept(result, chain)
  claim rules.has_right_folders(result, chain)
  claim every path: Text { rules.has_true_sources(result, chain, path) }
  claim every path: Text { rules.has_fewest_entries(result, chain, path) }

  plan = gather(chain)
  if not audit.passes(plan, chain) { panic("the plan would change what a hotel serves") }
  plan
}
