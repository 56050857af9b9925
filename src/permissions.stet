// Works out the permissions of the new tree's copies, and whether one owner and one group will do.

// The nine permission bits.
pub type Mode = Int where 0 <= it <= 0o777

const root = 0

pub data Owners { user: Int, group: Int }

// Who may use one of the sites' files or folders. If it has an access list, the group's bits of
// `mode` are only the most that the list gives anyone.
pub data Access { mode: Mode, owners: Owners, has_list: Bool = false }

// What the server needs of a file or a folder, and the bits that allow it.
pub table Need | group_bit: Mode | others_bit: Mode {
  reading      | 0o040           | 0o004
  entering     | 0o010           | 0o001
}

pub type Reliance = owner | group | access_list

// Returns what people rely on to meet the need, if a tree with these owners won't have it.
pub fn Access.missing_from(self, new_owners: Owners, need: Need) -> Reliance? {
  // What's open to the others is never refused.
  claim if @mode & need.others_bit != 0 { result is none }

  // What's open to just its group has to be the tree's group's, and have no access list.
  claim if @mode & (need.group_bit | need.others_bit) == need.group_bit {
    (result is none) == (@owners.group == new_owners.group and not @has_list)
  }

  // What's open to neither has to be the tree's owner's.
  claim if @mode & (need.group_bit | need.others_bit) == 0 {
    (result is none) == (@owners.user == new_owners.user)
  }

  if @mode & need.others_bit != 0 { return none }
  if @mode & need.group_bit == 0 {
    return if @owners.user == new_owners.user { none } else { :owner }
  }

  if @has_list { :access_list } else if @owners.group == new_owners.group { none } else { :group }
}

// Returns the mode that stands for this one in a tree with these owners.
pub fn Access.mode_in(self, new_owners: Owners) -> Mode {
  claim result & 0o307 == @mode & 0o307

  // What was another group's gives the tree's group exactly what it gave the others.
  claim (result >> 3) & 0o7
    == (if @owners.group == new_owners.group and not @has_list { @mode >> 3 } else { @mode }) & 0o7

  // Whoever builds may have read it through its group or as one of the others, and now owns it.
  claim result & 0o400
    == if [root, @owners.user].has(new_owners.user) { @mode & 0o400 } else { 0o400 }

  var mode = @mode
  if @owners.group != new_owners.group or @has_list {
    mode = (mode & 0o707) | ((mode & 0o007) << 3)
  }

  if @owners.user != new_owners.user and new_owners.user != root { mode |= 0o400 }
  mode
}

// Returns the part of `mode` that people can use on something in a folder. The new tree doesn't
// have the sites' folders, so a file that one of them kept private has to be private by itself.
pub fn within(mode: Mode, folder: Mode) -> Mode {
  // The owner keeps everything. The group and the others keep all or nothing, as they may enter.
  claim result & 0o700 == mode & 0o700
  claim result & 0o070 == if folder & 0o010 != 0 { mode & 0o070 } else { 0 }
  claim result & 0o007 == if folder & 0o001 != 0 { mode & 0o007 } else { 0 }

  mode & (0o700 | ((folder & 0o011) * 0o7))
}

// The permissions to write, other than the owner's.
const others_write = 0o022

// Returns the mode of one copy that stands for two files.
pub fn combined(a: Mode, b: Mode) -> Mode {
  // Nobody is locked out of reading or running it, and it allows nothing that neither file did.
  claim result & 0o755 == (a | b) & 0o755

  // One hotel's loose permissions can't let people change another hotel's page.
  claim result & 0o022 == a & b & 0o022

  ((a | b) & ~others_write) | (a & b)
}

// Returns whether the group or the others can read with `mode`, and couldn't with `than`.
pub fn is_less_private(mode: Mode, than: Mode) -> Bool {
  // That is, someone other than the owner can now read, whether they're in the group or not.
  claim result == any person in [Person { user: 1, groups: [0] }, Person { user: 1, groups: [] }] {
    person.can_read(mode) and not person.can_read(than)
  }

  mode & ~than & 0o044 != 0
}

// The rest says what those rules mean for people.

pub data Person { user: Int, groups: List<Int> }

// The three bits that the system applies to the person, if there's no access list.
pub spec fn Person.rights(self, mode: Mode, owners: Owners) -> Int {
  if @user == owners.user { return (mode >> 6) & 0o7 }
  if @groups.has(owners.group) { (mode >> 3) & 0o7 } else { mode & 0o7 }
}

// The file is root's, and its group is 0.
pub spec fn Person.can_read(self, mode: Mode) -> Bool {
  @rights(mode, Owners { user: root, group: 0 }) & 0o4 != 0
}

// Unless it's refused, whoever could read a file or enter a folder, other than as its owner, still
// can. An access list may have given anyone the group's bits.
pub proof fn nobody_is_locked_out(person: Person, access: Access, new_owners: Owners, need: Need) {
  require access.missing_from(new_owners, need) is none
  require person.user != access.owners.user

  // Root needs no permission, and the tree's owner can enter all of its folders.
  require person.user != root and (person.user != new_owners.user or need is :reading)

  claim if person.rights(access.mode, access.owners) & need.others_bit != 0
      or (access.has_list and access.mode & (need.group_bit | need.others_bit) != 0) {
    person.rights(access.mode_in(new_owners), new_owners) & need.others_bit != 0
  }
}

// Being in just the tree's group gives no more than it did, or with an access list, no more than
// being in none.
pub proof fn the_group_gains_nothing(person: Person, access: Access, new_owners: Owners) {
  require person.groups == [new_owners.group]
  require person.user != access.owners.user and person.user != new_owners.user

  claim person.rights(access.mode_in(new_owners), new_owners)
    == if access.has_list { access.mode & 0o7 } else { person.rights(access.mode, access.owners) }
}
