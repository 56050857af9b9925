# hoist

Every hotel in a chain has a full copy of its guest wifi site. `hoist` splits those copies into
chain, region and property layers, with the fewest copies and hiding markers for each path, so that
every hotel still serves exactly the same paths and bytes. It can also plan again from such a tree,
to tidy it or to move hotels.

## Running it
Build it with `stet build`, which writes tmp/main. Then preview the chain in example/:

    tmp/main example/sites --hotels example/hotels.csv --marks example/marks.csv

```text
New tree
  chain/
    files/index.html  (17 bytes, from bergen)
    files/spa.html  (17 bytes, from bergen)
  regions/north/
    files/theme.css  (21 bytes, from bergen)
  properties/tromso/
    hidden/spa.html
    files/theme.css  (22 bytes, from tromso)
  properties/rome/
    files/wifi.txt  (20 bytes, from rome)

Exceptions
  spa.html
    properties/tromso hides the copy in chain
  theme.css
    properties/tromso replaces the copy in regions/north
  wifi.txt
    properties/rome keeps its marked file

Before: 13 files in 5 hotels, 237 bytes
After:  5 copies and 1 hiding marker, 97 bytes
```

To build that tree after the preview, add `--out` and a folder that doesn't exist yet:

    tmp/main example/sites --hotels example/hotels.csv --marks example/marks.csv --out tmp/layers

- The first argument is a folder with a subfolder for each property's site.
- `--hotels` is a CSV file with the columns `property` and `region`.
- `--marks` is optional, and lists the files that belong to one property, in a CSV file with the
  columns `property` and `path`. A path names a file, or a folder for all the files below it, and
  may have wildcards. Quoted or not, it covers both what it names as it's written, spaces and all, and
  what it names once it's trimmed. The property `*` means each hotel that has the path.
- A row also covers what it would if both its path and the file's were in Unicode's composed form, NFC.
  So `clé.pem` covers that name even where it's stored as `e` and a combining accent, as after a copy
  from a Mac. That goes for folders and wildcards too, but not for hotels' names. Paths stay as they're
  stored, so the two spellings are still two paths in the tree.

It exits with 0 on success, 1 if it couldn't do the job, and 2 for a wrong command line. A made-up
chain of 9,000 hotels, with 580,000 files and 1 GB, took about 20 seconds and 120 MB. Very
many small regions are slower: 900 regions with 20 files of their own each add about 6 seconds.

## Private files
Files with the same bytes are shared whatever their permissions, and whoever could read one of them can
read the copy. So if the group or the others can read a shared copy, and couldn't read the file of some
hotel that's served it, the preview has an exception:

```text
Exceptions
  k.pem
    chain is less private than the file in 2 hotels (first: a)
```

The first hotel is by region and then name, and a file in a private folder counts as private. The tree
is still built. To keep such a file private, mark it.

## Wildcards in marks
These marks keep every hotel's keys, oslo's pool photos, and all that's in the folders `staff-1` to
`staff-3`:

```text
property,path
*,*.pem
oslo,photos/pool*.jpg
*,staff-[1-3]/
```

- `*` stands for any run of characters, or none, including slashes and leading dots. So `*.pem` covers
  `key.pem` and `certs/old/.wifi.pem`.
- A set, such as `[abc]`, `[1-3]` or `[0-9a-f]`, stands for one of its characters. It holds ASCII
  letters, digits, and ranges between two of those, in ASCII order. A backward range holds nothing.
- Every other character stands for itself, including `?`, a backslash, and a bracket that isn't part
  of such a set.
- Case matters, and the match is against the whole path from the top of the site, or that of a folder
  above the file. So `*.pem` covers neither `ROOT.PEM` nor `key.pem.txt`.
- A row also covers what it spells out. So `key[1].pem` covers a file with that very name, as well as
  `key1.pem`.
- A row that covers no file is refused. With `--layered`, it has to cover one that a hotel is served.
- The property column has no wildcards, other than a lone `*`.

With 6,000 hotels and 384,000 files, mostly at the same paths, twenty wildcard rows for `*`, or one for
each hotel, added under a tenth of a second. But each wildcard row for `*` is tried on every different
path. Where no two hotels shared a path, twenty such rows added up to 2 seconds, and 6,000 added over a
minute. So if a row is about one hotel, name that hotel.

## Tidying a tree, and moving hotels
With `--layered FILE`, the first argument is a layered tree, and FILE is the list of hotels that the
server uses with it today. `--hotels` is the list for the new tree. It has to name the same hotels,
and to just tidy the tree, it can be the same file. Each hotel's site is what it's served today.

A tree doesn't remember its marks, so `--marks` is required, though a list with only its header will
do. A marked file that a hotel inherits gets a copy in the hotel's own layer.

**A wrong region in FILE may go unnoticed.** A tree doesn't record which region a hotel is in. If FILE
puts one in another of the tree's regions, the new tree gives it that region's files for good, and
nothing warns. So pass the very list that the server uses, and make your changes in a copy.

To move oslo to the south, in the tree that was built above:

1. Write the new list, and leave today's as it is.

       sed 's/oslo,north/oslo,south/' example/hotels.csv > tmp/moved.csv

2. Preview the move.

       tmp/main tmp/layers --layered example/hotels.csv --hotels tmp/moved.csv --marks example/marks.csv

   After the new tree and the exceptions, it prints:

   ```text
   Changes
     oslo moves from north to south
     - chain/files/spa.html
     + properties/bergen/files/spa.html
     + properties/bergen/files/theme.css
     + properties/oslo/files/theme.css
     - properties/tromso/hidden/spa.html
     - regions/north/files/theme.css
     + regions/south/files/spa.html

   Before: 5 copies and 1 hiding marker, 97 bytes
   After:  7 copies and 0 hiding markers, 135 bytes
   ```

   `+` is new, `-` is gone, and `~` is a copy whose bytes change. `(dropped)` follows a copy whose old
   bytes are in no layer of the new tree at that path, since nobody was served them. Permissions, and
   what a marker holds, aren't compared.
3. Build it, by adding `--out tmp/moved` to that command. The old tree isn't changed.
4. Switch the server to tmp/moved and tmp/moved.csv **together**. Either one, with the old version of
   the other, may serve the wrong files. Edits that are made to the old tree after step 3 aren't in the
   new one.
5. From then on, tmp/moved.csv is today's list. This shows `No changes`:

       tmp/main tmp/moved --layered tmp/moved.csv --hotels tmp/moved.csv --marks example/marks.csv

The tree may have been edited by hand. A layer's `files` or `hidden` may be missing, and any file in
`hidden` is a marker. The run is refused, with no preview and nothing written, if:
- the lists name different hotels;
- the chain, or a region or property in FILE, has no folder;
- anything else is outside the layers' `files` and `hidden` folders, unless its name starts with a
  dot. That's ignored, so a `.git` folder isn't carried over;
- there's a link or a special file, other than an ignored one;
- a hotel is served one name as both a file and a folder, such as `menu` and `menu/wine.html`.

These limits remain:
- If a copy that nobody is served can't be read, and some hotel is served one of the same size at that
  path, the run warns and goes on. It shows the copy as dropped, which it may not be.
- A folder that can't be listed stops the run, since what's in it may be served.
- Memory grows with the files that each hotel is served, however small the tree is. 9,000 hotels that
  share 1,000 files took 1.5 GB.

Each copy is read at most once. So 9,000 hotels with 576,000 files, most of them shared, were planned
in 1 second from their tree, and in 6 from full copies. A tree that shares nothing at all has as much
to read and is compared too, which took a fifth longer than full copies, and three times the memory.

## Building as the server's group
Whatever the umask is, every folder is 755, every marker is 644, and copies keep their permission
bits. But the whole tree has one owner, who is whoever builds it, and one group. That's the group of
the folder above `--out` if it's set-group-ID, and otherwise the one that you run with. So if the
sites are root:www-data, with 750 folders and 640 files, run this as root:

    sg www-data -c 'tmp/main sites --hotels hotels.csv --out layers'

Or put `--out` in a set-group-ID folder of www-data's. Then every folder of the tree is 2755, even if you
aren't in that group, so what you add later gets the group too.

A build is refused, with no preview and nothing written, if the sites rely on another owner or group.
It looks at each file that the others can't read, and at each folder on the way to a file, from SITES
down, that they can't enter:
- If its group can read or enter it, that has to be the tree's group, and it can't have an access list.
- If its group can't either, its owner has to be the tree's owner.

With `--layered`, it looks at just the copies that some hotel is served, and the way to each runs
from SITES down through its layer.

A build is refused in the same way if the folder above `--out` has a default access list, which the tree
would inherit. Build elsewhere then. A run without `--out` makes none of these checks.

Where a build goes ahead, a file or folder that's another group's, or has an access list, counts as
giving the tree's group exactly what it gave the others. So a 664 file of staff's becomes 644.

These limits remain:
- Without `--out` there's no tree yet, so each file's and folder's own group counts as the tree's. That
  preview can only differ from a build's where a mode shuts another group out but lets the others in, such
  as 604 or 705, or where an access list makes it look so. The build's own preview is the one to trust.
- Owners and access lists aren't copied.
- A server that reads a 640 file as its owner isn't noticed, and may be locked out.
- Nor is a server that gets through a private folder only as its owner. It may be locked out of the
  files in that folder, even those that are 644.
- Sites that rely on several groups or owners can't be built.
- Folders above SITES aren't looked at, so sites that only such a folder kept private become public.
- If you can write the folder above `--out` but not read it, the build is refused, since there's no
  telling whether it has a default access list. That check is also why package.stet lets the program
  read anything, since a limit can't name that folder.
- If a default access list is added to that folder during the run, and closes the tree's folders, they're
  opened up just after the tree appears. A builder outside the group then loses their set-group-ID bits.
- The tree's owner and group are worked out by Linux's usual rule, so they may be misjudged on a disk
  that assigns its own, such as one that's mounted with `grpid`.

## Edits during a run
If a file or a folder is renamed or moved within one site, or within one layer, the new tree has it under
its old or its new name. Or else the run exits with 1, builds nothing, and names what changed:

    hoist: sites/oslo/menus changed during the run

Then just run it again. Adding or removing a file may stop a run in the same way. To notice all that, each
site or layer is listed twice, which makes a run about a tenth slower.

But a run takes no snapshot, so these edits can still be missed, with no warning:
- A move from one site or layer to another, or into one from anywhere else. The new tree may then have
  the file in both places, or in neither.
- A move to a dot name that `--layered` ignores, which counts as removing the file.
- Several renames or moves in one site or layer, such as a move there and back, or two names that are
  swapped, even in one step.
- A file that's added after its site or layer was listed. The new tree doesn't have it.
- A file that's edited, replaced, moved or removed after it was read, unless a copy has yet to be made
  from it. The new tree has it as it was. One that's being written is taken as far as it has got.
- A change of permissions or owners, after they were looked at.

So if you can, don't edit the sites during a run.

## Serving the new tree
For a request for PATH, the server tries the layers `properties/PROPERTY`, `regions/REGION` and
`chain`, in that order. If the layer has a file at `files/PATH`, it serves that. If it has a file at
`hidden/PATH`, the answer is "not found". Otherwise it goes on to the next layer. Only files count:
a folder at either name means nothing.

## How sure it is
The proofs start from what was read, and end at the plan. So it's only tested that the lists and the
files are read rightly, that every hotel, its region and every mark reach the planner, and that the
preview and the built tree match the plan. Below, a file's "version" means its bytes.

**Proved of the whole plan,** for any hierarchy and every path (src/rules.stet has the exact words):
- Every hotel gets the version that it had, or nothing if it had none.
- A marked file has a copy in its own property's layer, and no shared copy is made from it.
- Each copy is made from a hotel below its layer that has that version, and for a shared copy that
  hotel's file isn't marked. So bytes that only marked files have at a path are never shared there.
- No other plan that serves the same, and keeps marked files in their own layers, has fewer copies
  and markers for any path.
- Each layer has the folder name that the server looks for, and a property's own copy has the
  permissions that were worked out for its file.
- Working out the plan doesn't crash, unless memory runs out.
- The audit that every run makes (see below) accepts exactly the plans that meet the first two points
  of this list. It accepts this plan, as long as no two hotels have the same name.

**Proved with `--layered`,** once the tree has been listed and its copies read:
- The plan that's built serves every hotel the version that the old tree serves it, or nothing if that
  serves none, even if the hotel moves. That the old tree goes by the `--layered` list, and the plan by
  the `--hotels` list, is only tested.
- The search for a name that's both a file and a folder finds one exactly when a site has one.
- The moves are exactly the hotels whose region differs.
- Comparing the two trees finds exactly the copies and markers that differ, and rightly calls each new,
  gone or changed, and dropped or not. A copy that can't be read counts as dropped. Listing each tree's
  copies and markers for that comparison is only tested.

**Proved of the marks,** once their list has been read:
- A row marks each file that its path spells out or its wildcards match, as written or once trimmed,
  and every file below such a folder. It does so in its own hotel, or with the property `*`, in all of
  them. `matches` in src/wildcards.stet says what stars and sets match.
- It also marks each file that it would if both paths were in NFC, as Stet's `unicode.nfc` gives it.
- No other file gets marked, and nothing else changes.
- The marks are refused exactly when one of them covers no file.
- Matching a path always ends. That it's quick is only tested.

**Proved of permissions,** for one file or folder at a time:
- It stands in the way of a build exactly when the two rules in "Building as the server's group" say so.
- If it doesn't, whoever could read or enter it still can under the tree's owner and group. This says
  nothing of its old owner, of root, or for a folder, of whoever builds.
- Being in just the tree's group gives what it did before, or where there's an access list, what the
  others had.
- If the group or the others can't enter a folder, they get no permissions on what's in it, and nobody
  else loses any.
- Two files' permissions combine for a shared copy as NOTES.md says.

Applying those steps to the right folders and files is only tested, and so are each shared copy's
result, finding access lists, and working out the tree's owner and group.

These don't say that a private file stays private. A shared copy is public if any of the files that it
replaces was. Given the permissions that were worked out, it's proved that the search for less private
copies finds exactly those that let the group or the others read a hotel's file that they couldn't.
Counting the hotels, picking the first and printing the line are only tested. Someone whom an access list
or another group's permissions shut out of a public file can read its copy, and the preview may not say
so.

**Proved of a run:**
- No file is written without `--out`.
- Only the plan for the sites that were read is ever built, and only after its preview has been printed.
- Once the build has succeeded, the run exits with 0. That a run which fails exits with 1 is only tested.

**Checked on every run:**
- Before the preview, an audit looks up every hotel's paths in the whole plan and compares them with
  its site, and no marked file may have left its layer or be the source of a shared copy.
- Each file that's copied has to hold the bytes that it had when it was compared.
- The runtime lets it write nowhere but the `--out` folder, and its draft beside it.

**Only tested:**
- Reading the command line, the sites and the lists, including that no hotel is left out or
  listed twice, and that no mark is dropped before planning.
- The preview and writing the tree. Drawn chains are built on a simulated disk, and then each hotel's
  site, the whole preview and each copy's permissions are compared with the files that were written.
  Scripts also check sites and permissions on a real disk.
- Reading a layered tree, and refusing a wrong one. Drawn trees with hand edits, moves and marks are
  built on a simulated disk. Each hotel's site, the whole preview and people's rights are compared with
  the two trees' files. The new tree has to be the one that full copies give, and planning again from
  it has to show `No changes`. A script moves 2,000 hotels on a real disk.
- Who can use the built tree. Chains with drawn owners, groups, modes and umasks are built as root on
  a simulated disk, and people's rights to each copy are compared with their rights before, and
  with the preview. Scripts try set-group-ID folders, builders outside the group, access lists and
  default lists on a real disk, if they're run as root.
- That one rename or move loses nothing. In a small site and a small layer, each file and folder is moved
  to new names in every folder, before each of a preview's file operations in turn. A few moves are tried
  on builds in the same way, and a script times some into runs on a real disk.
- That no layer needs one name as both a file and a folder. If one did, the build would be refused.
- That the tree appears whole or not at all after a kill, a power cut or a disk failure.
- The other rules in NOTES.md, such as how ties are broken.

**Assumed:** files with the same size and SHA-256 have the same bytes, and none of the edits that can be
missed is made during a run.
