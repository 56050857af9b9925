// Works out who can use the files on the simulated disk, as the system would. It follows the
// system's rules, README.md and NOTES.md, and uses none of the program's code.
import file_details
import io
import random

pub const root = 0
pub const www_data = 33
pub const staff = 50

// Who owns a file or a folder, and its mode.
pub data Label { mode: Int, user: Int = root, group: Int = root }

pub fn set_label(path: Path, label: Label) {
  file_details.chown(path, label.user, label.group)
  file_details.chmod(path, label.mode)
}

pub fn label_of(path: Path) -> Label {
  found = file_details.metadata(path, false) else panic("{path} is missing")
  Label { mode: found.mode, user: found.user, group: found.group }
}

pub data Entry { name: Text, path: Path, is_folder: Bool }

// Lists `top` and everything below it, by names that start with top's.
pub fn entries(top: Path) -> List<Entry> {
  below = io.walk(top, _ => true).map(found => Entry {
    name: "{top}/{found.name}",
    path: found.path,
    is_folder: found.stat.kind is :folder,
  })

  [Entry { name: "{top}", path: top, is_folder: true }] + below
}

// Each file's and folder's label, by its name.
pub type Labels = Map<Text, Label>

pub fn labels(top: Path) -> Labels {
  Map.of(entries(top), entry => (entry.name, label_of(entry.path)))
}

pub table Right | bit: Int {
  reading       | 4
  writing       | 2
  running       | 1
}

// Someone who owns nothing.
pub data Person { groups: List<Int> }

pub fn everyone() -> List<Person> {
  List.filled_by(8, set => Person {
    groups: [0, 1, 2].filter(at => (set >> at) & 1 == 1).map(at => [root, www_data, staff][at]),
  })
}

fn Person.has(self, right: Right, label: Label) -> Bool {
  (if @groups.has(label.group) { label.mode >> 3 } else { label.mode }) & right.bit != 0
}

pub fn Person.can(self, right: Right, file: Str, labeled: Labels) -> Bool {
  for at, byte in file.bytes {
    if byte == '/' and not @has(:running, labeled[file[..at]]) { return false }
  }

  @has(right, labeled[file])
}

// Returns the owner or the group that a tree of root's and `group` would lack, as a refusal has it.
fn lacking(label: Label, is_folder: Bool, group: Int) -> Text? {
  right: Right = if is_folder { :running } else { :reading }
  if Person { groups: [] }.has(right, label) { return none }
  if Person { groups: [label.group] }.has(right, label) {
    return if label.group == group { none } else { "group {label.group}" }
  }

  if label.user == root { none } else { "user {label.user}" }
}

// Returns the names that a build with `group` may be refused for, and what each one asks for.
pub fn reasons_to_refuse(group: Int) -> Map<Text, Text> {
  all = entries("sites")
  var reasons = Map<Text, Text>()
  for entry in all {
    wanted = lacking(label_of(entry.path), entry.is_folder, group) else continue
    if all.any(file => not file.is_folder and "{file.name}/".starts_with("{entry.name}/")) {
      reasons[entry.name] = wanted
    }
  }

  reasons
}

fn draw_label(edit rng: random.Rng, is_folder: Bool) -> Label {
  file_modes = [0o644, 0o644, 0o664, 0o666, 0o640, 0o660, 0o600, 0o620, 0o754, 0o710, 0o604, 0o647]
  folder_modes = [
    0o755, 0o755, 0o755, 0o755, 0o775, 0o711, 0o750, 0o710, 0o744, 0o700, 0o705, 0o741,
  ]
  Label {
    mode: if is_folder { folder_modes[rng.below(12)] } else { file_modes[rng.below(12)] },
    user: [root, www_data][rng.below(2)],
    group: [root, www_data, staff][rng.below(3)],
  }
}

// Labels sites/ and all that's in it. At most one label stands in the way of a build with `group`,
// or hardly any chain would be built.
pub fn draw_labels(seed: u64, group: Int) {
  var rng = random.new(seed)
  all = entries("sites")
  odd_one = rng.below(2 * all.size)
  for at, entry in all {
    var label = draw_label(edit rng, entry.is_folder)
    while (lacking(label, entry.is_folder, group) is none) == (at == odd_one) {
      label = draw_label(edit rng, entry.is_folder)
    }

    set_label(entry.path, label)
  }
}
