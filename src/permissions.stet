// Works out the permissions of the new tree's copies.

// The nine permission bits.
pub type Mode = Int where 0 <= it <= 0o777

// Returns the part of `mode` that people can use on something in a folder. The new tree doesn't
// have the sites' folders, so a file that one of them kept private has to be private by itself.
pub fn within(mode: Mode, folder: Mode) -> Mode {
  // The owner keeps everything. The group and the others keep all or nothing, as they may enter.
  claim result & 0o700 == mode & 0o700
  claim result & 0o070 == if folder & 0o010 != 0 { mode & 0o070 } else { 0 }
  claim result & 0o007 == if folder & 0o001 != 0 { mode & 0o007 } else { 0 }

  mode & (0o700 | ((folder & 0o011) * 0o7))
}

// The permissions to write, other than the owner's.
const others_write = 0o022

// Returns the mode of one copy that stands for two files.
pub fn combined(a: Mode, b: Mode) -> Mode {
  // Nobody is locked out of reading or running it, and it allows nothing that neither file did.
  claim result & 0o755 == (a | b) & 0o755

  // One hotel's loose permissions can't let people change another hotel's page.
  claim result & 0o022 == a & b & 0o022

  ((a | b) & ~others_write) | (a & b)
}
