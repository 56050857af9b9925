// Why the whole plan has what `placement.place` proves of each path.
part of planner

spec fn holders_at(holders: Map<Text, List<Holder>>, path: Str) -> [Holder] {
  if holders.get(path) is some(found) { found } else { [] }
}

spec fn is_holder(holder: Holder, chain: Chain, path: Str) -> Bool {
  chain.regions.get(holder.region) is some(region)
    and region.hotels.get(holder.hotel) is some(hotel)
    and holder.name == hotel.name
    and hotel.files.get(path) == holder.file
}

spec fn lists(holders: [Holder], region: Int, hotel: Int) -> Bool {
  any holder in holders { holder.region == region and holder.hotel == hotel }
}

// The holders are true, and include each hotel with the path that comes before the given one.
spec fn are_holders_before(
  holders: [Holder],
  chain: Chain,
  path: Str,
  region: Int,
  hotel: Int,
) -> Bool {
  (every holder in holders { is_holder(holder, chain, path) })
    and every at, members in chain.regions {
      every position, site in members.hotels {
        if (at < region or (at == region and position < hotel)) and site.files.has(path) {
          lists(holders, at, position)
        }
      }
    }
}

spec fn are_holders(holders: [Holder], chain: Chain, path: Str) -> Bool {
  are_holders_before(holders, chain, path, chain.regions.size, 0)
}

spec fn holding_at(hotel: Hotel, path: Str) -> Holding {
  file = hotel.files.get(path) else return :absent
  if file.is_marked { :marked(file.version) } else { :unmarked(file.version) }
}

spec fn are_holdings(holdings: [List<Holding>], chain: Chain, path: Str) -> Bool {
  holdings.size == chain.regions.size and every at, region in chain.regions {
    holdings[at].size == region.hotels.size and every position, hotel in region.hotels {
      holdings[at][position] == holding_at(hotel, path)
    }
  }
}

spec fn can_share(entry: Entry, holders: [Holder]) -> Bool {
  :file(version) = entry else return true
  any holder in holders { holder.file.version == version and not holder.file.is_marked }
}

spec fn is_from_unmarked(made: Copy, holders: [Holder]) -> Bool {
  any holder in holders {
    holder.name == made.source and holder.file.version == made.version and not holder.file.is_marked
  }
}

spec fn entry_at(layer: Layer, path: Str) -> Entry {
  item = layer.items.get(path) else return :nothing
  if item is :file(file) { :file(file.version) } else { :marker }
}

spec fn changes_only(after: Layer, before: Layer, path: Str) -> Bool {
  after.folder == before.folder and every other: Text {
    other == path or after.items.get(other) == before.items.get(other)
  }
}

spec fn is_region_blank(layers: RegionLayers, path: Str) -> Bool {
  not layers.shared.items.has(path) and every own in layers.properties { not own.items.has(path) }
}

spec fn is_blank(plan: Plan, path: Str) -> Bool {
  not plan.chain.items.has(path) and every layers in plan.regions { is_region_blank(layers, path) }
}

spec fn has_holdings_of(
  holdings: [List<Holding>],
  done: [Holder],
  chain: Chain,
  path: Str,
) -> Bool {
  holdings.size == chain.regions.size and every at, region in chain.regions {
    holdings[at].size == region.hotels.size and every position, hotel in region.hotels {
      holdings[at][position]
        == if lists(done, at, position) { holding_at(hotel, path) } else { :absent }
    }
  }
}

spec fn is_from_hotel(own: Layer, hotel: Hotel, path: Str) -> Bool {
  some(:file(made)) = own.items.get(path) else return true
  made.source == hotel.name and hotel.files.get(path)?.mode == made.mode
}

spec fn region_has_entries(layers: RegionLayers, path: Str, entries: RegionPlacement) -> Bool {
  entry_at(layers.shared, path) == entries.shared
    and layers.properties.size == entries.properties.size
    and every at, own in layers.properties { entry_at(own, path) == entries.properties[at] }
}

spec fn has_entries(plan: Plan, path: Str, placed: Placement) -> Bool {
  entry_at(plan.chain, path) == placed.chain
    and plan.regions.size == placed.regions.size
    and every at, layers in plan.regions { region_has_entries(layers, path, placed.regions[at]) }
}

spec fn region_changes_only(after: RegionLayers, before: RegionLayers, path: Str) -> Bool {
  changes_only(after.shared, before.shared, path)
    and after.properties.size == before.properties.size
    and every at, own in before.properties { changes_only(after.properties[at], own, path) }
}

spec fn plan_changes_only(after: Plan, before: Plan, path: Str) -> Bool {
  changes_only(after.chain, before.chain, path)
    and after.regions.size == before.regions.size
    and every at, layers in before.regions { region_changes_only(after.regions[at], layers, path) }
}

spec fn is_settled(plan: Plan, chain: Chain, path: Str) -> Bool {
  rules.is_allowed(plan, chain, path)
    and rules.has_true_sources(plan, chain, path)
    and rules.has_fewest_entries(plan, chain, path)
}

proof fn allowed_if_placed(
  plan: Plan,
  chain: Chain,
  path: Str,
  holdings: [List<Holding>],
  placed: Placement,
) {
  require are_holdings(holdings, chain, path), has_entries(plan, path, placed)
  claim rules.is_allowed(plan, chain, path) == placed.serves(holdings)
}

spec fn region_placement_at(layers: RegionLayers, path: Str) -> RegionPlacement {
  claim region_has_entries(layers, path, result)

  RegionPlacement {
    shared: entry_at(layers.shared, path),
    properties: layers.properties.map(own => entry_at(own, path)),
  }
}

// Any plan, seen at one path, is a placement.
spec fn placement_at(plan: Plan, path: Str) -> Placement {
  claim has_entries(plan, path, result)

  Placement {
    chain: entry_at(plan.chain, path),
    regions: plan.regions.map(layers => region_placement_at(layers, path)),
  }
}

proof fn count_is_cost(plan: Plan, path: Str, placed: Placement) {
  require has_entries(plan, path, placed)
  claim rules.entry_count(plan, path) == placed.cost()
}

// A plan with fewer entries would give a placement with fewer.
proof fn fewest_if_placed(
  plan: Plan,
  chain: Chain,
  path: Str,
  holdings: [List<Holding>],
  placed: Placement,
) {
  require are_holdings(holdings, chain, path), has_entries(plan, path, placed)
  require every other: Placement {
    if other.serves(holdings) { placed.cost() <= other.cost() }
  }

  claim rules.has_fewest_entries(plan, chain, path)

  count_is_cost(plan, path, placed)
  prove every other: Plan {
    if rules.is_allowed(other, chain, path) { placed.cost() <= rules.entry_count(other, path) }
  } by {
    rival = placement_at(other, path)
    allowed_if_placed(other, chain, path, holdings, rival)

    // The rival costs what the other plan does, and no placement costs less than `placed`.
    count_is_cost(other, path, rival)
  }
}

spec fn count_in(holders: [Holder], region: Int) -> Int {
  holders.count(holder => holder.region == region)
}

spec fn are_minorities(holders: [Holder], chain: Chain) -> Bool {
  every at, region in chain.regions { 2 * count_in(holders, at) <= region.hotels.size }
}

// The path is in no layer but those of the hotels that are `done`, which copy their own files.
spec fn has_own_copies(plan: Plan, done: [Holder], chain: Chain, path: Str) -> Bool {
  rules.fits(plan, chain) and not plan.chain.items.has(path) and every at, region in chain.regions {
    not plan.regions[at].shared.items.has(path) and every position, hotel in region.hotels {
      own = plan.regions[at].properties[position]
      own.items.has(path) == lists(done, at, position)
        and entry_at(own, path) != :marker
        and rules.copies_own_file(own, hotel, path)
    }
  }
}

spec fn count_having(hotels: [Hotel], path: Str) -> Int {
  hotels.count(hotel => hotel.files.has(path))
}

proof fn listed_at_most(holders: [Holder], region: Int, size: Size) {
  claim range_list(0, size).count(at => lists(holders, region, at)) <= count_in(holders, region)

  if holders.last() is some(last) {
    rest = holders[..holders.size - 1]
    listed_at_most(rest, region, size)
    if last.region == region and last.hotel < size {
      count_differs_at(
        range_list(0, size),
        last.hotel,
        at => lists(holders, region, at),
        at => lists(rest, region, at),
      )
    }
  }
}

// Each hotel needs an entry if it would inherit a copy but has no file, or the other way round.
proof fn departures_need(layers: [Layer], hotels: [Hotel], path: Str, inherits_copy: Bool) {
  require layers.size == hotels.size
  require every at, hotel in hotels {
    hotel.files.has(path) == inherits_copy or layers[at].items.has(path)
  }

  claim layers.count(own => own.items.has(path))
    >= if inherits_copy {
      hotels.size - count_having(hotels, path)
    } else {
      count_having(hotels, path)
    }

  if hotels.size > 0 {
    departures_need(layers[..hotels.size - 1], hotels[..hotels.size - 1], path, inherits_copy)
  }
}

// In a region where at most half of the hotels have the path, each of those needs a copy, or else
// each of the others needs a marker.
proof fn minority_needs(other: RegionLayers, top: Layer, region: Region, path: Str) {
  require other.properties.size == region.hotels.size
  require every at, hotel in region.hotels {
    rules.served(other.properties[at], other.shared, top, path) == hotel.files.get(path)?.version
  }

  require 2 * count_having(region.hotels, path) <= region.hotels.size
  claim rules.region_entry_count(other, path) >= count_having(region.hotels, path)

  above = if other.shared.items.has(path) { other.shared } else { top }
  departures_need(other.properties, region.hotels, path, entry_at(above, path) is :file(_))
}

proof fn rare_is_settled(plan: Plan, chain: Chain, path: Str, holders: [Holder]) {
  require are_holders(holders, chain, path), has_own_copies(plan, holders, chain, path)
  require holders.size == 1 or are_minorities(holders, chain)
  claim is_settled(plan, chain, path)

  prove every at, region in chain.regions {
    rules.region_entry_count(plan.regions[at], path) == count_having(region.hotels, path)
  }

  prove every at, region in chain.regions {
    count_having(region.hotels, path) <= count_in(holders, at)
  } by {
    listed_at_most(holders, at, region.hotels.size)
  }

  prove every other: Plan {
    if rules.is_allowed(other, chain, path) {
      rules.entry_count(plan, path) <= rules.entry_count(other, path)
    }
  } by {
    if holders.size == 1 {
      prove rules.entry_count(plan, path) <= 1
      prove rules.entry_count(other, path) >= 1
    } else {
      prove every at, region in chain.regions {
        rules.region_entry_count(other.regions[at], path) >= count_having(region.hotels, path)
      } by {
        minority_needs(other.regions[at], other.chain, region, path)
      }
    }
  }
}

proof fn stays_settled(after: Plan, before: Plan, chain: Chain, changed: Str, path: Str) {
  require plan_changes_only(after, before, changed),
    path != changed,
    is_settled(before, chain, path)
  claim is_settled(after, chain, path)

  placed = placement_at(before, path)
  count_is_cost(before, path, placed)
  count_is_cost(after, path, placed)
}

proof fn blank_is_settled(plan: Plan, chain: Chain, path: Str) {
  require rules.fits(plan, chain), is_blank(plan, path), are_holders([], chain, path)
  claim is_settled(plan, chain, path)
}

proof fn marked_files_are_home(plan: Plan, chain: Chain, path: Str) {
  require is_settled(plan, chain, path), rules.has_distinct_names(chain)
  claim rules.keeps_marked_files_home(plan, chain, path)
}
