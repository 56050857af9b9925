// Why looking up a file's path, and then trying the wildcards, finds just the marks that name it.
part of mark_index

// A proof can only use the NFC of a path once it knows that working that out doesn't run out of
// memory.
spec fn has_nfc(path: Str) -> Bool { unicode.nfc(path) returns _ }

spec fn Spelling.is_of(self, path: Str) -> Bool {
  is_one = unicode.nfc(path) == path
  match @form {
    :both => is_one and @path == path
    :stored => not is_one and @path == path
    :nfc => not is_one and @path == unicode.nfc(path)
  }
}

spec fn Key.is_of(self, mark: Mark) -> Bool {
  written: Str = if @form is :nfc { unicode.nfc(mark.path) } else { mark.path }
  @property == mark.property
    and (@form is :both) == (unicode.nfc(mark.path) == mark.path)
    and (@path == written.trim_suffix("/") or @path == written.trim().trim_suffix("/"))
}

spec fn Key.is_for(self, file: Spelling) -> Bool {
  @form == file.form or @form is :both or file.form is :both
}

spec fn Key.covers(self, file: Spelling) -> Bool {
  @is_for(file) and mark_rules.covers(@path, file.path)
}

spec fn Group.has(self, key: Key) -> Bool { @by_path.get(key.path) is some(keys) and keys.has(key) }

// Each key is under its own path, and `wild` has just those that have a wildcard.
spec fn Group.is_in_order(self) -> Bool {
  (every path, keys in @by_path {
    every key in keys {
      key.path == path
        and (wildcards.is_literal(path.bytes) or any wild in @wild { wild.key == key })
    }
  })
    and every wild in @wild {
      @has(wild.key) and wild.pattern.is_read_from(wild.key.path.bytes)
    }
}

// Without wildcards, a path matches nothing that it doesn't spell out.
proof fn literal_covers_what_it_spells(written: Str, path: Str) {
  require wildcards.is_literal(written.bytes)
  claim mark_rules.covers(written, path) == mark_rules.is_within(path, written)

  prove every end in 0..=path.size {
    wildcards.matches(written.bytes, path.bytes[..end]) == (written.bytes == path.bytes[..end])
  } by {
    wildcards.literal_matches_itself(written.bytes, path.bytes[..end])
  }
}

// So a key that covers the file either spells it out, or is among the wildcards.
proof fn spelled_out_or_matched(group: Group, file: Spelling) {
  claim every key: Key {
    if group.has(key) and mark_rules.covers(key.path, file.path) {
      mark_rules.is_within(file.path, key.path) or any wild in group.wild { wild.key == key }
    }
  } by {
    if wildcards.is_literal(key.path.bytes) { literal_covers_what_it_spells(key.path, file.path) }
  }
}

spec fn Key.matches(self, file: Spelling) -> Bool {
  @is_for(file) and wildcards.matches_within(@path.bytes, file.path.bytes)
}

// Just the keys whose wildcards match the file have been added to `used`.
spec fn has_matched(
  keys: [WildKey],
  file: Spelling,
  used: Set<Key>,
  before: Set<Key>,
  is_covered: Bool,
) -> Bool {
  is_covered == (any wild in keys { wild.key.matches(file) }) and every key: Key {
    used.has(key)
      == (before.has(key) or (key.matches(file) and any wild in keys { wild.key == key }))
  }
}

spec fn is_filed(groups: Map<Text, Group>, property: Str, key: Key) -> Bool {
  groups.get(property) is some(group) and group.has(key)
}

// Each of the marks' keys is in its property's group, and nothing else is.
spec fn are_groups_of(groups: Map<Text, Group>, marks: [Mark]) -> Bool {
  (every mark in marks { has_nfc(mark.path) }) and every property: Text {
    every key: Key {
      is_filed(groups, property, key)
        == (key.property == property and any mark in marks { key.is_of(mark) })
    }
  }
}

spec fn Index.finds(self, property: Str, file: Spelling, key: Key) -> Bool {
  is_filed(@groups, property, key) and key.covers(file)
}

// The property's keys that cover the file count as used, and `is_covered` says if there are any.
spec fn Index.has_tried(self, property: Str, file: Spelling, is_covered: Bool) -> Bool {
  is_covered == (any key: Key { @finds(property, file, key) }) and every key: Key {
    if @finds(property, file, key) { @used.has(key) }
  }
}

// Just the property's keys that cover the file have been added to `used`.
spec fn Index.has_just_tried(
  self,
  before: Index,
  property: Str,
  file: Spelling,
  is_covered: Bool,
) -> Bool {
  identical(@marks, before.marks)
    and identical(@groups, before.groups)
    and is_covered == (any key: Key { @finds(property, file, key) })
    and every key: Key {
      @used.has(key) == (before.used.has(key) or @finds(property, file, key))
    }
}

spec fn Index.finds_for(self, hotel: Str, files: [Spelling], key: Key) -> Bool {
  any file in files { @finds(hotel, file, key) or @finds("*", file, key) }
}

// The same for both the hotel's keys and everyone's, and for each of the spellings.
spec fn Index.has_looked_up(
  self,
  before: Index,
  hotel: Str,
  files: [Spelling],
  is_covered: Bool,
) -> Bool {
  identical(@marks, before.marks)
    and identical(@groups, before.groups)
    and is_covered == (any key: Key { @finds_for(hotel, files, key) })
    and every key: Key {
      @used.has(key) == (before.used.has(key) or @finds_for(hotel, files, key))
    }
}

spec fn Key.names(self, hotel: Str, path: Str) -> Bool {
  (@property == "*" or @property == hotel)
    and ((@form is not :nfc and mark_rules.covers(@path, path))
      or (@form is not :stored and mark_rules.covers(@path, unicode.nfc(path))))
}

// A mark names a file exactly when one of its keys does.
proof fn named_by_a_key(mark: Mark, hotel: Str, path: Str) {
  require has_nfc(mark.path), has_nfc(path)
  claim mark.names(hotel, path) == any key: Key { key.is_of(mark) and key.names(hotel, path) }

  nfc = unicode.nfc(mark.path)
  stored_form: Form = if nfc == mark.path { :both } else { :stored }
  nfc_form: Form = if nfc == mark.path { :both } else { :nfc }
  exact = Key { property: mark.property, path: mark.path.trim_suffix("/"), form: stored_form }
  trimmed = Key { ..exact, path: mark.path.trim().trim_suffix("/") }
  exact_nfc = Key { property: mark.property, path: nfc.trim_suffix("/"), form: nfc_form }
  trimmed_nfc = Key { ..exact_nfc, path: nfc.trim().trim_suffix("/") }
  prove mark.names(hotel, path)
    == (exact.names(hotel, path)
      or trimmed.names(hotel, path)
      or exact_nfc.names(hotel, path)
      or trimmed_nfc.names(hotel, path))
}

// Between them, a file's spellings meet just the keys that name it, and so just the marks that do.
proof fn finds_just_the_marks(
  index: Index,
  before: Index,
  hotel: Str,
  path: Str,
  files: [Spelling],
  is_covered: Bool,
) {
  require has_nfc(path)
  require every file: Spelling { files.has(file) == file.is_of(path) }
  require index.has_looked_up(before, hotel, files, is_covered)
  claim is_covered == any mark in index.marks { mark.names(hotel, path) }
  claim every mark in index.marks {
    index.has_used(mark) == (before.has_used(mark) or mark.names(hotel, path))
  }

  nfc = unicode.nfc(path)
  first = Spelling { path, form: if nfc == path { :both } else { :stored } }
  last = Spelling { path: nfc, form: if nfc == path { :both } else { :nfc } }
  prove every file in files { file == first or file == last }
  prove every key: Key {
    index.finds_for(hotel, files, key)
      == (key.names(hotel, path) and any mark in index.marks { key.is_of(mark) })
  }

  prove every mark in index.marks {
    mark.names(hotel, path) == any key: Key { key.is_of(mark) and key.names(hotel, path) }
  } by {
    named_by_a_key(mark, hotel, path)
  }

  prove every mark in index.marks {
    index.has_used(mark) == (before.has_used(mark) or mark.names(hotel, path))
  } by {
    used_by_a_key(index, before, mark, hotel, path)
  }
}

proof fn used_by_a_key(index: Index, before: Index, mark: Mark, hotel: Str, path: Str) {
  require has_nfc(mark.path), has_nfc(path)
  require every key: Key {
    if key.is_of(mark) {
      index.used.has(key) == (before.used.has(key) or key.names(hotel, path))
    }
  }

  claim index.has_used(mark) == (before.has_used(mark) or mark.names(hotel, path))

  named_by_a_key(mark, hotel, path)
  prove index.has_used(mark) == (any key in index.used { key.is_of(mark) }) by {
    unfold index.has_used(mark)
  }
}
