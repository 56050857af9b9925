// Checks a finished plan by looking up every path as each hotel's server would. It shares no logic
// with the planner.
import ./chain { Chain, Hotel }
import ./layers { Layer, Plan }
import ./rules
import ./votes { Version }

// The layers that one hotel's server looks in, in order.
data Stack { own: read Layer, region: read Layer, chain: read Layer }

fn Stack.serve(self, path: Str) -> Version? {
  item = try (@own.items.get(path) else @region.items.get(path) else @chain.items.get(path))
  if item is :file(file) { file.version } else { none }
}

fn is_unchanged(hotel: Hotel, stack: Stack, path: Str) -> Bool {
  stack.serve(path) == hotel.files.get(path)?.version
}

fn serves_same_site(hotel: Hotel, stack: Stack) -> Bool {
  claim result == every path: Text {
    rules.served(stack.own, stack.region, stack.chain, path) == hotel.files.get(path)?.version
  }

  hotel.files.all((path, _) => is_unchanged(hotel, stack, path))
    and stack.own.items.all((path, _) => is_unchanged(hotel, stack, path))
    and stack.region.items.all((path, _) => is_unchanged(hotel, stack, path))
    and stack.chain.items.all((path, _) => is_unchanged(hotel, stack, path))
}

fn is_copied_from(layer: Layer, path: Str, hotel: Hotel) -> Bool {
  layer.items.get(path) is some(:file(file)) and file.source == hotel.name
}

fn keeps_marked_files(hotel: Hotel, stack: Stack) -> Bool {
  claim result == every path: Text {
    if rules.is_marked(hotel, path) {
      rules.source(stack.own, path) == hotel.name
        and rules.source(stack.region, path) != hotel.name
        and rules.source(stack.chain, path) != hotel.name
    }
  }

  hotel.files.all(
    (path, file) => not file.is_marked
      or (is_copied_from(stack.own, path, hotel)
        and not is_copied_from(stack.region, path, hotel)
        and not is_copied_from(stack.chain, path, hotel))
  )
}

// Returns whether every hotel serves what it did before, and keeps its marked files to itself.
pub fn passes(plan: Plan, chain: Chain) -> Bool {
  claim result == rules.are_kept(plan, chain)

  if plan.regions.size != chain.regions.size { return false }
  for at, region in chain.regions {
    layers = plan.regions[at]
    if layers.properties.size != region.hotels.size { return false }
    for position, hotel in region.hotels {
      stack = Stack { own: layers.properties[position], region: layers.shared, chain: plan.chain }
      if not (serves_same_site(hotel, stack) and keeps_marked_files(hotel, stack)) { return false }
    }
  }

  true
}
