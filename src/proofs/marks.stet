// Why looking up a file's keys, and then trying the wildcards, finds just the marks that name it.
part of marks

// Each of the keys that has a wildcard is in its property's group, and nothing else is.
spec fn is_grouping(groups: Map<Text, List<WildKey>>, keys: Set<Key>) -> Bool {
  (every key in keys {
    wildcards.is_literal(key.path.bytes)
      or (groups.get(key.property) is some(group) and any wild in group { wild.key == key })
  })
    and every property, group in groups {
      every wild in group {
        keys.has(wild.key)
          and wild.key.property == property
          and not wildcards.is_literal(wild.key.path.bytes)
          and wild.pattern.is_read_from(wild.key.path.bytes)
      }
    }
}

spec fn Key.matches(self, owner: Str, path: Str) -> Bool {
  @property == owner
    and not wildcards.is_literal(@path.bytes)
    and wildcards.matches_within(@path.bytes, path.bytes)
}

spec fn Key.names(self, hotel: Str, path: Str) -> Bool {
  (@property == "*" or @property == hotel) and covers(@path, path)
}

// Without wildcards, a key matches nothing that it doesn't spell out.
proof fn named_or_matched(key: Key, hotel: Str, path: Str) {
  claim key.names(hotel, path)
    == (((key.property == "*" or key.property == hotel) and is_within(path, key.path))
      or key.matches(hotel, path)
      or key.matches("*", path))

  if wildcards.is_literal(key.path.bytes) {
    prove every end in 0..=path.size {
      wildcards.matches(key.path.bytes, path.bytes[..end]) == (key.path.bytes == path.bytes[..end])
    } by {
      wildcards.literal_matches_itself(key.path.bytes, path.bytes[..end])
    }
  }
}

// The keys whose wildcards match the path now count as used, and `is_covered` says if there are
// any.
spec fn Index.has_tried(self, before: Index, property: Str, path: Str, is_covered: Bool) -> Bool {
  @marks == before.marks
    and @listed == before.listed
    and is_covered == (any key in @listed { key.matches(property, path) })
    and every key in @listed {
      @used.has(key) == (before.used.has(key) or key.matches(property, path))
    }
}

// The mark has covered a file so far, in either spelling.
spec fn Search.has_used(self, mark: Mark) -> Bool {
  opaque

  mark.is_among(@written.used) or (@composed is some(index) and mark.in_nfc().is_among(index.used))
}
