# Notes

## Rules that must always hold
1. Every hotel serves exactly the paths and bytes that it did before: nothing lost, changed or added.
   With `--layered`, that's what the old tree and list served it, even if it moves.
2. For each path, no other arrangement that keeps these rules has fewer copies and markers. That's a
   count, in which each is one, whatever its size.
3. A file that's marked as one property's stays in that property's folder, and is never raised to
   its region or the chain. That includes every file that a row names exactly, spaces, brackets and all,
   or that its wildcards match, however its accents are stored.
4. The original sites are never changed, nor is anything else that was there. A preview writes
   nothing.
5. The new tree appears whole or not at all, and is the one that the preview showed.
6. Whoever could read a file through the tree's group, or as one of the others, can read its copy,
   whatever the umask is. The one exception is someone who got through a private folder only as its
   owner.
7. A build that succeeds gives the tree's group no right to a file that only another group had. The
   preview names every shared copy that lets the group or the others read a file that they couldn't
   before.
8. The changes shown are exactly the difference between the old tree and the new one, unless the run
   warns that it can't read a copy that nobody is served. Planning again from a tree that was just
   built, with its list and marks, shows `No changes`.
9. One rename or move within a site or a layer never silently loses a file. The tree has it under its
   old or its new name, or else the run exits with 1, says what changed, and builds nothing.
10. Many stars in a mark's path don't make a run hang.

## Other rules that a user would notice
- No file name is reserved, not even `files` or `hidden`. A marker hides one path, and not a folder.
- A mark covers a file, and not its bytes. If other hotels' unmarked files have the same bytes, those
  may still be shared, and the marked one stays in its property's folder as well.
- A copy or a marker goes in a shared layer only if that makes the count smaller. So a file that
  just one region has stays in that region, and with one region the chain's layer is empty.
- Of equally good entries, a marker comes before a copy, and then the version of the hotel that's
  first by region and name. For the chain's layer, only hotels with one of their region's commonest
  versions count in that. The order of the rows in the lists doesn't matter.
- Every hotel has a region. A name has to be usable as one folder's name, and case matters.
- An option that's given twice is refused, so all the marks go in one list.
- Every list needs its header. Cells other than paths are trimmed, and blank rows and other columns
  are ignored. A list is refused if two columns have one of the names that it needs, or if a row has
  more or fewer cells than the header.
- A hotel that's listed twice, or has no folder, is refused. So is a folder among the sites that
  isn't listed, unless its name starts with a dot. Loose files there are ignored, but a link counts
  as an unlisted folder, and a hotel's own folder can't be one.
- One final slash is dropped from a mark's path, both as written and trimmed. So `*.pem/` covers a file
  `key.pem` too, and `*` or `*/` covers a whole site. A refusal shows the path trimmed.
- `[]`, `[!a]`, `[a-]` and `[a-c-e]` aren't sets, but a star or a set between such brackets is still a
  wildcard. A range holds all that's between its ends, so `[A-z]` holds `_`.
- Every file in a site counts, dot files too. A link, a pipe or a device in a site is refused.
- An access list is one of Linux's POSIX ones. Among the sites, a folder's default list doesn't count,
  since it doesn't say who may enter. If several things stand in the way of a build, the first that's
  met is named.
- Empty folders, times, and the set-ID and sticky bits aren't carried over. Nor are folders'
  permissions, so the names in a private folder can be listed.
- The group or the others count as having no permissions on a file if they couldn't enter every folder on
  the way to it, from SITES down. So a 644 file in a 700 folder becomes 600.
- Whoever builds can read its copy of another user's file, even if that user couldn't. So 040 becomes
  440, unless root builds.
- A shared copy is made from the first of the files that it's served in place of. It gets each permission
  to read or run that any of them had. The group or the others can write it only if they could write all
  of them. So 600 and 644 give 644, and so do 666 and 644.
- The exceptions are the marked files, each entry that replaces or hides a copy above it, and each
  shared copy that's less private than a file. A marked file's line says so if the same bytes are
  shared from unmarked files. A less private copy's first hotel is by region and then name.
- Under a path, the lines are in the order of their layers. If a region's copy replaces the chain's
  and is also less private than a file, it gets both lines, in that order.
- `--out` can't be inside the sites, and the folder above it has to exist. All of `--out`'s checks come
  before the preview. Every layer gets a folder, even if it's empty.
- A build plans afresh, and prints its own preview. It stops with nothing built if a file that it has to
  copy has changed since it was first read.
- Nothing is built if the preview can't be printed. If only the last line, `Built`, can't be, the
  run warns and still exits with 0.
- If the disk fails just after the tree appears, the run exits with 1 though the whole tree is there,
  since a power cut could still lose it, or its folders may be closed.
- A killed build leaves a `.partial-tree-of-NAME` folder beside `--out`, which the next build removes.
  A site that holds such a folder can be previewed, but not built.

With `--layered`:
- The rules above apply to the sites that the hotels are served. Ties are broken, and a copy's "from"
  hotel is chosen, by the new list.
- A listed region or property isn't ignored for having a dot name. Nothing below an ignored folder is
  looked at.
- An empty folder is out of place wherever a file would be. So is a file named `files` or `hidden`.
- A name is only both a file and a folder if one hotel is served both. So a marker can settle it, and
  an empty folder doesn't count.
- A hotel's file has the permissions of the copy that it's served, and the way to it runs through that
  copy's layer. Those of markers, and of copies that nobody is served, don't matter.
- `Before:` counts every copy and marker of the old tree, even one that has no effect.
