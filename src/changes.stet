// Compares the tree that's in use with the one that's planned.
import ./chain { Region }
import ./layers { Plan }
import ./layout
import ./old_tree { OldTree }
import ./votes { Version }

pub data Move { hotel: Text, from: Text, to: Text }

// `regions` are the new list's.
pub fn moves(tree: OldTree, regions: [Region]) -> List<Move> {
  claim every move: Move {
    result.has(move)
      == (move.from != move.to
        and tree.properties.get(move.hotel) is some(property)
        and property.region == move.from
        and any region in regions {
          region.name == move.to and any hotel in region.hotels { hotel.name == move.hotel }
        })
  }

  var found = List<Move>()
  for region in regions {
    for hotel in region.hotels {
      today = tree.properties[hotel.name].region
      if today != region.name {
        found.push(Move { hotel: hotel.name, from: today, to: region.name })
      }
    }
  }

  found
}

// A copy or a marker. An `unread` copy counts as having bytes that no other copy has.
pub type Entry = marker | unread | file(path: Text, Version)

// A whole tree, by names such as chain/files/spa.html.
pub type Entries = Map<Text, Entry>

pub fn old_entries(tree: OldTree) -> Entries {
  var entries = Entries()
  for stored in tree.copies {
    entries[stored.name] = if stored.file is some(file) {
      :file(stored.path, file.version)
    } else {
      :unread
    }
  }

  tree.each_layer(layer => {
    for path in layer.markers {
      entries[layout.whole_name(layer.folder, :markers, path)] = :marker
    }
  })

  entries
}

pub fn new_entries(plan: Plan) -> Entries {
  var entries = Entries()
  plan.each_layer(layer => {
    for path, item in layer.items {
      entries[layout.whole_name(layer.folder, item.part(), path)] = if item is :file(file) {
        :file(path, file.version)
      } else {
        :marker
      }
    }
  })

  entries
}

pub table Kind | sign: Str {
  added        | "+"
  removed      | "-"
  altered      | "~"
}

// `is_dropped` is true for a copy whose old bytes are in no layer of the new tree, at its path.
pub data Change { kind: Kind, is_dropped: Bool = false }

// Returns the change under each name that has one.
pub fn between(before: Entries, after: Entries) -> Map<Text, Change> {
  claim every name: Text { result.has(name) == (before.get(name) != after.get(name)) }
  claim every name, change in result {
    (change.kind is :added) == not before.has(name)
      and (change.kind is :removed) == not after.has(name)
  }

  claim every name, change in result {
    change.is_dropped
      == (before.get(name) is some(entry)
        and entry is not :marker
        and every _, other in after { other != entry })
  }

  kept = Set.of(after.values())
  var changes = Map<Text, Change>()
  for name, entry in before {
    invariant every other: Text {
      changes.has(other)
        == (before.has(other) and not _rest.has(other) and before.get(other) != after.get(other))
    }

    if after.get(name) != entry {
      kind: Kind = if after.has(name) { :altered } else { :removed }
      changes[name] = Change { kind, is_dropped: entry is not :marker and not kept.has(entry) }
    }
  }

  for name, _ in after {
    invariant every other: Text {
      changes.has(other)
        == (before.get(other) != after.get(other) and (before.has(other) or not _rest.has(other)))
    }

    if not before.has(name) { changes[name] = Change { kind: :added } }
  }

  changes
}
