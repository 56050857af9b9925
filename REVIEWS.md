# Reviews

## 2027-01-07, a second look
**Two bugs found.** One takes an edit during the run, and the other is small.

### Bugs
1. **A folder that's renamed while the sites are read can drop out of the tree, with no warning.**
   - Input: full copies, without `--layered`. The first hotel, h0, has `menu/wine.html`, and 2,000 files
     `a0.jpg` to `a1999.jpg` at the top of its site. Start a build, and at a random moment in its first
     15 ms, rename `h0/menu` to `h0/menus`, once. Repeat, since it depends on timing.
   - Right answer: a tree with the page under one of its two names, or exit 1 with nothing built. The
     hotel had that page at every moment, and rule 1 of NOTES.md says that nothing is lost. README.md
     only assumes that a *layered* tree isn't edited while it's read.
   - What it did: of 200 builds, 164 stopped and 18 had `menus/wine.html`. The other 18 exited with 0,
     gave no warning, and had the page under neither name. The original sites still have it.
2. **The new folders aren't set-group-ID if whoever builds isn't in the tree's group.**
   - Input: any sites, and `--out` in a set-group-ID folder of www-data's, as README.md suggests. The
     builder is an ordinary user who isn't in www-data. It was seen as root without the one privilege
     that matters, using `sites/a/index.html` and the row `a,north`:

         mkdir srv && chgrp www-data srv && chmod 2755 srv
         setpriv --bounding-set=-fsetid tmp/main sites --hotels hotels.csv --out srv/new

   - Right answer: every folder is 2755. NOTES.md says "In a set-group-ID folder, the new ones are
     set-group-ID too". The same builder's `mkdir -p` gives that, and so does a build by full root or by
     a member of the group.
   - What it did: it exited with 0, and `srv/new` was 2755, but every folder below it was 755. The copies
     had the right group. But a 640 page that the builder then added to a layer got the builder's own
     group, so the server couldn't read it, and the next `--layered` build was refused because of it.

### What was tried
All of it was on the built program. No other user was available, so a denied user was root with its
privileges dropped, and other people's rights were worked out from modes and access lists.
- Files and folders that can't be read, listed or entered, at each level of the sites and of a layered
  tree, and above `--out`. Each stopped the run, or was ignored or warned of as README.md says.
- 3,000 random chains with owners, groups, modes, access lists and umasks on a real disk, half of them
  layered and with moves, against a separate model of the refusals and of six people's rights. None of
  the six owned a file or a folder, and none was locked out. Planning again from the 2,600 that were
  built showed `No changes`, and kept each mode.
- Interrupts and hangups at random moments, a pager that waits for two minutes, a full or closed output,
  low limits on open files and file size, and a folder or a link that appears at `--out` during the run.
- Paths of 9,000 bytes, names of 255, hotels with odd names, wildcards on names that aren't UTF-8, and
  lists in UTF-16 or with semicolons.
- 100,000 folders and as many marks in one site, 3,000 regions that each have their own version of 60
  paths, and a region of 6,000 hotels that hides 20,000 paths. Each took 20 seconds at most.

### For the owner to decide
The six gaps in the review below still stand. These come on top of them, and each was seen.
1. **A server that owns a folder is locked out of 644 files too.** With `sites/a` at 750 www-data:root,
   and its files at 644 root:root, root builds 640 root:root copies with no warning. That follows the
   rules for refusing a build. But the server read those files as one of the others, which rule 7
   protects, and README.md's limit only speaks of a file's owner. Should it be refused?
2. **`--layered` needs memory for every file of every hotel, however small the tree is.** A tree of
   12,000 copies and 55 KB, in which 9,000 hotels share 3,000 files, took 5 GB and 20 seconds. With 1,000
   shared files it took 1.7 GB. README.md's figures are for 64 files a hotel. How large do sites get?
3. **A mark misses a name whose accent is stored another way,** as it may be after a copy from a Mac.
   With `*,clé.pem`, one hotel's file is marked. Three others spell it with `e` and a combining accent,
   and theirs goes to the region. The two names look the same in the preview.

## 2027-01-07, after wildcards in marks
**No bug found.**

### What was tried
All of it was on the built program, as root, so nothing was tried as a user who's denied a file.
- 6,000 random chains with odd names and wildcard marks, against a separate model of the refusals, each
  hotel's site, the marked files and the fewest entries. About 3,500 were built, and 3,000 of those
  were then edited by hand, moved and built with `--layered`. Their changes were right, and planning
  again always showed `No changes`.
- Names that aren't UTF-8, a `.git` folder, 1,500 nested folders, a 4.5 GB file, and a built tree inside
  a site. Lists with a byte-order mark, lone CRs or stray quotes, and lists from pipes.
- `--out` through links and `..`, and sites in a folder with the draft's own name.
- A file that's cut short, grown, replaced, or swapped for a link or a pipe between the preview and the
  copying. A killed build, and then three builds at once.
- Lists without wildcards, on 384,000 files: the same preview as before the ticket, in about the same
  time.

### For the owner to decide
README.md or NOTES.md names each of these gaps, so none counts as a bug. Each was seen, and could hurt
someone. The worst are first.
1. **A private file can become public with no warning.** Should these be refused, or be shown in the
   preview?
   - Two hotels have an unmarked `k.pem` at 600, and a third has the same bytes at 644. The chain gets
     one copy at 644, and the preview says `No exceptions`.
   - Sites with 644 files, which only a 700 folder above SITES keeps private, give 644 copies.
   - A 644 file whose access list denies one user gives a plain 644 copy. So does a 604 file that shuts
     out a group other than the tree's.
2. **A wrong region in the `--layered` list loses a hotel's files.** Hotel b inherits `t` from its
   region. With another of the tree's regions for b in both lists, the build succeeds, b has no `t`, and
   the preview never names b.
3. **A server that reads as a file's owner is locked out.** Root builds 640 files of www-data:root into
   640 files of root:root, with no warning.
4. **A wildcard can miss a key.** With `*,*.pem`, both `ROOT.PEM` and `k2.pem ` (with a final space) go
   to the chain, as the ticket's rules say. The row matches other files, so it isn't refused.
5. **Wildcards for `*` are slow where hotels' paths differ.** 6,000 hotels with 64 paths of their own
   each take 5 seconds with no marks, and as long with a row such as `h7,*.pem` for each hotel. Twenty
   rows such as `*,*[a-z]7.pem` make that 6.5 seconds. A row such as `*,*/h7-*.pem` for each hotel makes
   it 79. Does the ticket's "one row for each hotel" include those?
6. **Many small regions are slow.** 9,000 hotels with 60 files each, in 3,000 regions that each have 30
   paths of their own, take 48 seconds. The same sites in 20 regions take 5.
