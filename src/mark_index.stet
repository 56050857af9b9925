// Finds quickly whether any mark covers a file, as mark_rules.stet defines that. There may be as
// many marks as files, so a file only looks up its own path and its folders, and then tries the
// wildcards.
import unicode
import ./mark_rules { Mark }
import ./paths
import ./wildcards { Pattern }

part proofs/mark_index

const every_property = "*"

// A row and a file are compared as they're stored, and in NFC. Most paths are the same in both
// forms, and then one comparison does for the two.
type Form = stored | nfc | both

fn Form.meets(self, other: Form) -> Bool { self == other or self is :both or other is :both }

data Spelling { path: Text, form: Form }

fn spellings(path: Str) -> List<Spelling> {
  claim has_nfc(path)
  claim every spelling: Spelling { result.has(spelling) == spelling.is_of(path) }

  nfc = unicode.nfc(path)
  if nfc == path { return [Spelling { path: nfc, form: :both }] }
  [Spelling { path, form: :stored }, Spelling { path: nfc, form: :nfc }]
}

// One way to read a row: in one of its spellings, and trimmed or not.
data Key { property: Text, path: Text, form: Form }

fn Spelling.keys(self, property: Str) -> List<Key> {
  [
    Key { property, path: @path.trim_suffix("/"), form: @form },
    Key { property, path: @path.trim().trim_suffix("/"), form: @form },
  ]
}

fn keys_of(mark: Mark) -> List<Key> {
  claim has_nfc(mark.path)
  claim every key: Key { result.has(key) == key.is_of(mark) }

  spellings(mark.path).flat_map(spelling => spelling.keys(mark.property))
}

data WildKey { key: Key, pattern: Pattern }

// One property's keys. `by_path` has those with wildcards too, since key[1].pem may be the very
// name of a file, which its set doesn't match.
type Group { by_path: Map<Text, List<Key>> = Map(), wild: List<WildKey> = [] }
  claim @is_in_order()

fn Group.add(edit self, key: Key) {
  claim every other: Key { @has(other) == ((old self).has(other) or other == key) }

  edit alike = @by_path.get_or_insert(key.path, [])
  if alike.has(key) { return }
  alike.push(key)
  if wildcards.parse(key.path) is some(pattern) { @wild.push(WildKey { key, pattern }) }
}

fn Group.add_all(edit self, keys: [Key]) {
  claim every other: Key { @has(other) == ((old self).has(other) or keys.has(other)) }

  for key in keys { @add(key) }
}

// Returns the keys that are the file's path, or that of a folder above it.
fn Group.spelling_out(self, file: Spelling) -> List<Key> {
  claim every key: Key {
    result.has(key)
      == (@has(key) and key.is_for(file) and mark_rules.is_within(file.path, key.path))
  }

  var found = List<Key>(), named = paths.folders_above(file.path)
  named.push(file.path)
  for at, path in named {
    invariant every key: Key { found.has(key) == (@has(key) and named[..at].has(key.path)) }

    if @by_path.get(path) is some(keys) { found.extend(keys) }
  }

  found.retain(key => key.form.meets(file.form))
  found
}

// Adds the keys whose wildcards match the file to `used`, and returns whether there are any.
fn try_wildcards(keys: [WildKey], file: Spelling, edit used: Set<Key>) -> Bool {
  proved require every wild in keys { wild.pattern.is_read_from(wild.key.path.bytes) }
  claim has_matched(keys, file, used, old used, result)

  var is_covered = false
  for wild in keys {
    if wild.key.form.meets(file.form) and wild.pattern.covers(file.path) {
      used.add(wild.key)
      is_covered = true
    }
  }

  is_covered
}

// `groups` is keyed by property. `used` has the keys that have covered a file so far, and `tried`
// says whether those for every hotel cover a path.
pub type Index {
  pub readonly marks: [Mark],
  groups: Map<Text, Group>,
  used: Set<Key> = Set(),
  tried: Map<Spelling, Bool> = Map(),
}
  claim are_groups_of(@groups, @marks)
  claim every file, is_covered in @tried { @has_tried("*", file, is_covered) }

pub fn Index.new(marks: [Mark]) -> Index {
  claim result.marks == marks and every mark in marks { not result.has_used(mark) }

  var groups = Map<Text, Group>()
  for at, mark in marks {
    invariant are_groups_of(groups, marks[..at])

    groups.get_or_insert(mark.property, Group {}).add_all(keys_of(mark))
  }

  Index { marks, groups }
}

// Returns whether any of the property's keys covers the file.
fn Index.try_keys(edit self, property: Str, file: Spelling) -> Bool {
  claim @has_just_tried(old self, property, file, result)

  group = @groups.get(property) else return false
  found = group.spelling_out(file)
  @used.extend(found)
  is_matched = try_wildcards(group.wild, file, edit @used)
  proof spelled_out_or_matched(group, file)
  is_matched or not found.is_empty()
}

// Wildcards are slow to try, and most paths are in many sites, so each is only tried once.
fn Index.try_everyones_keys(edit self, file: Spelling) -> Bool {
  claim @has_just_tried(old self, "*", file, result)

  if @tried.get(file) is some(is_covered) { return is_covered }
  is_covered = @try_keys(every_property, file)
  has_wildcards = @groups.get(every_property) is some(group) and not group.wild.is_empty()
  if has_wildcards { @tried[file] = is_covered }
  is_covered
}

// Returns whether any mark covers the file. It never stops early, so that each row which covers the
// file counts as used.
pub fn Index.look_up(edit self, hotel: Str, path: Str) -> Bool {
  claim identical(@marks, old @marks)
  claim result == any mark in @marks { mark.names(hotel, path) }
  claim every mark in @marks {
    @has_used(mark) == ((old self).has_used(mark) or mark.names(hotel, path))
  }

  var is_covered = false
  files = spellings(path)
  for at, file in files {
    invariant @has_looked_up(old self, hotel, files[..at], is_covered)

    if @try_keys(hotel, file) { is_covered = true }
    if @try_everyones_keys(file) { is_covered = true }
  }

  proof finds_just_the_marks(self, old self, hotel, path, files, is_covered)
  is_covered
}

pub spec fn Index.has_used(self, mark: Mark) -> Bool {
  opaque

  any key in @used { key.is_of(mark) }
}

// Returns whether the mark has covered a file so far.
pub fn Index.is_used(self, mark: Mark) -> Bool {
  claim result == @has_used(mark)

  keys_of(mark).any(key => @used.has(key))
}
