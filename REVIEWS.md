# Reviews

## 2027-01-07, after wildcards in marks
**No bug found.**

### What was tried
All of it was on the built program, as root, so nothing was tried as a user who's denied a file.
- 6,000 random chains with odd names and wildcard marks, against a separate model of the refusals, each
  hotel's site, the marked files and the fewest entries. About 3,500 were built, and 3,000 of those
  were then edited by hand, moved and built with `--layered`. Their changes were right, and planning
  again always showed `No changes`.
- Names that aren't UTF-8, a `.git` folder, 1,500 nested folders, a 4.5 GB file, and a built tree inside
  a site. Lists with a byte-order mark, lone CRs or stray quotes, and lists from pipes.
- `--out` through links and `..`, and sites in a folder with the draft's own name.
- A file that's cut short, grown, replaced, or swapped for a link or a pipe between the preview and the
  copying. A killed build, and then three builds at once.
- Lists without wildcards, on 384,000 files: the same preview as before the ticket, in about the same
  time.

### For the owner to decide
README.md or NOTES.md names each of these gaps, so none counts as a bug. Each was seen, and could hurt
someone. The worst are first.
1. **A private file can become public with no warning.** Should these be refused, or be shown in the
   preview?
   - Two hotels have an unmarked `k.pem` at 600, and a third has the same bytes at 644. The chain gets
     one copy at 644, and the preview says `No exceptions`.
   - Sites with 644 files, which only a 700 folder above SITES keeps private, give 644 copies.
   - A 644 file whose access list denies one user gives a plain 644 copy. So does a 604 file that shuts
     out a group other than the tree's.
2. **A wrong region in the `--layered` list loses a hotel's files.** Hotel b inherits `t` from its
   region. With another of the tree's regions for b in both lists, the build succeeds, b has no `t`, and
   the preview never names b.
3. **A server that reads as a file's owner is locked out.** Root builds 640 files of www-data:root into
   640 files of root:root, with no warning.
4. **A wildcard can miss a key.** With `*,*.pem`, both `ROOT.PEM` and `k2.pem ` (with a final space) go
   to the chain, as the ticket's rules say. The row matches other files, so it isn't refused.
5. **Wildcards for `*` are slow where hotels' paths differ.** 6,000 hotels with 64 paths of their own
   each take 5 seconds with no marks, and as long with a row such as `h7,*.pem` for each hotel. Twenty
   rows such as `*,*[a-z]7.pem` make that 6.5 seconds. A row such as `*,*/h7-*.pem` for each hotel makes
   it 79. Does the ticket's "one row for each hotel" include those?
6. **Many small regions are slow.** 9,000 hotels with 60 files each, in 3,000 regions that each have 30
   paths of their own, take 48 seconds. The same sites in 20 regions take 5.
