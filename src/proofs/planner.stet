// Why the whole plan has what `placement.place` proves of each path.
part of planner

spec fn holders_at(holders: Map<Text, List<Holder>>, path: Str) -> [Holder] {
  if holders.get(path) is some(found) { found } else { [] }
}

spec fn is_holder(holder: Holder, chain: Chain, path: Str) -> Bool {
  chain.regions.get(holder.region) is some(region)
    and region.hotels.get(holder.hotel) is some(hotel)
    and holder.name == hotel.name
    and hotel.files.get(path) == holder.file
}

spec fn lists(holders: [Holder], region: Int, hotel: Int) -> Bool {
  any holder in holders { holder.region == region and holder.hotel == hotel }
}

// The holders are true, and include each hotel with the path that comes before the given one.
spec fn are_holders_before(
  holders: [Holder],
  chain: Chain,
  path: Str,
  region: Int,
  hotel: Int,
) -> Bool {
  (every holder in holders { is_holder(holder, chain, path) })
    and every at, members in chain.regions {
      every position, site in members.hotels {
        if (at < region or (at == region and position < hotel)) and site.files.has(path) {
          lists(holders, at, position)
        }
      }
    }
}

spec fn are_holders(holders: [Holder], chain: Chain, path: Str) -> Bool {
  are_holders_before(holders, chain, path, chain.regions.size, 0)
}

spec fn holding_at(hotel: Hotel, path: Str) -> Holding {
  file = hotel.files.get(path) else return :absent
  if file.is_marked { :marked(file.version) } else { :unmarked(file.version) }
}

spec fn are_holdings(holdings: [List<Holding>], chain: Chain, path: Str) -> Bool {
  holdings.size == chain.regions.size and every at, region in chain.regions {
    holdings[at].size == region.hotels.size and every position, hotel in region.hotels {
      holdings[at][position] == holding_at(hotel, path)
    }
  }
}

spec fn can_share(entry: Entry, holders: [Holder]) -> Bool {
  :file(version) = entry else return true
  any holder in holders { holder.file.version == version and not holder.file.is_marked }
}

spec fn is_from_unmarked(made: Copy, holders: [Holder]) -> Bool {
  any holder in holders {
    holder.name == made.source and holder.file.version == made.version and not holder.file.is_marked
  }
}

spec fn entry_at(layer: Layer, path: Str) -> Entry {
  item = layer.items.get(path) else return :nothing
  if item is :file(file) { :file(file.version) } else { :marker }
}

spec fn changes_only(after: Layer, before: Layer, path: Str) -> Bool {
  after.folder == before.folder and every other: Text {
    other == path or after.items.get(other) == before.items.get(other)
  }
}

spec fn is_region_blank(layers: RegionLayers, path: Str) -> Bool {
  not layers.shared.items.has(path) and every own in layers.properties { not own.items.has(path) }
}

spec fn is_blank(plan: Plan, path: Str) -> Bool {
  not plan.chain.items.has(path) and every layers in plan.regions { is_region_blank(layers, path) }
}

spec fn has_holdings_of(
  holdings: [List<Holding>],
  done: [Holder],
  chain: Chain,
  path: Str,
) -> Bool {
  holdings.size == chain.regions.size and every at, region in chain.regions {
    holdings[at].size == region.hotels.size and every position, hotel in region.hotels {
      holdings[at][position]
        == if lists(done, at, position) { holding_at(hotel, path) } else { :absent }
    }
  }
}

spec fn is_from_hotel(own: Layer, hotel: Hotel, path: Str) -> Bool {
  some(:file(made)) = own.items.get(path) else return true
  made.source == hotel.name and hotel.files.get(path)?.mode == made.mode
}

spec fn region_has_entries(layers: RegionLayers, path: Str, entries: RegionPlacement) -> Bool {
  entry_at(layers.shared, path) == entries.shared
    and layers.properties.size == entries.properties.size
    and every at, own in layers.properties { entry_at(own, path) == entries.properties[at] }
}

spec fn has_entries(plan: Plan, path: Str, placed: Placement) -> Bool {
  entry_at(plan.chain, path) == placed.chain
    and plan.regions.size == placed.regions.size
    and every at, layers in plan.regions { region_has_entries(layers, path, placed.regions[at]) }
}

spec fn region_changes_only(after: RegionLayers, before: RegionLayers, path: Str) -> Bool {
  changes_only(after.shared, before.shared, path)
    and after.properties.size == before.properties.size
    and every at, own in before.properties { changes_only(after.properties[at], own, path) }
}

spec fn plan_changes_only(after: Plan, before: Plan, path: Str) -> Bool {
  changes_only(after.chain, before.chain, path)
    and after.regions.size == before.regions.size
    and every at, layers in before.regions { region_changes_only(after.regions[at], layers, path) }
}

spec fn is_settled(plan: Plan, chain: Chain, path: Str) -> Bool {
  rules.is_allowed(plan, chain, path)
    and rules.has_true_sources(plan, chain, path)
    and rules.has_fewest_entries(plan, chain, path)
}

proof fn allowed_if_placed(
  plan: Plan,
  chain: Chain,
  path: Str,
  holdings: [List<Holding>],
  placed: Placement,
) {
  require are_holdings(holdings, chain, path), has_entries(plan, path, placed)
  claim rules.is_allowed(plan, chain, path) == placed.serves(holdings)
}

spec fn region_placement_at(layers: RegionLayers, path: Str) -> RegionPlacement {
  claim region_has_entries(layers, path, result)

  RegionPlacement {
    shared: entry_at(layers.shared, path),
    properties: layers.properties.map(own => entry_at(own, path)),
  }
}

// Any plan, seen at one path, is a placement.
spec fn placement_at(plan: Plan, path: Str) -> Placement {
  claim has_entries(plan, path, result)

  Placement {
    chain: entry_at(plan.chain, path),
    regions: plan.regions.map(layers => region_placement_at(layers, path)),
  }
}

proof fn count_is_cost(plan: Plan, path: Str, placed: Placement) {
  require has_entries(plan, path, placed)
  claim rules.entry_count(plan, path) == placed.cost()
}

// A plan with fewer entries would give a placement with fewer.
proof fn fewest_if_placed(
  plan: Plan,
  chain: Chain,
  path: Str,
  holdings: [List<Holding>],
  placed: Placement,
) {
  require are_holdings(holdings, chain, path), has_entries(plan, path, placed)
  require every other: Placement {
    if other.serves(holdings) { placed.cost() <= other.cost() }
  }

  claim rules.has_fewest_entries(plan, chain, path)

  count_is_cost(plan, path, placed)
  prove every other: Plan {
    if rules.is_allowed(other, chain, path) { placed.cost() <= rules.entry_count(other, path) }
  } by {
    rival = placement_at(other, path)
    allowed_if_placed(other, chain, path, holdings, rival)

    // The rival costs what the other plan does, and no placement costs less than `placed`.
    count_is_cost(other, path, rival)
  }
}

proof fn stays_settled(after: Plan, before: Plan, chain: Chain, changed: Str, path: Str) {
  require plan_changes_only(after, before, changed),
    path != changed,
    is_settled(before, chain, path)
  claim is_settled(after, chain, path)

  placed = placement_at(before, path)
  count_is_cost(before, path, placed)
  count_is_cost(after, path, placed)
}

proof fn blank_is_settled(plan: Plan, chain: Chain, path: Str) {
  require rules.fits(plan, chain), is_blank(plan, path), are_holders([], chain, path)
  claim is_settled(plan, chain, path)
}

proof fn marked_files_are_home(plan: Plan, chain: Chain, path: Str) {
  require is_settled(plan, chain, path), rules.has_distinct_names(chain)
  claim rules.keeps_marked_files_home(plan, chain, path)
}
