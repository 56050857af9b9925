# hoist

Every hotel in a chain has a full copy of its guest wifi site, though most of the files are alike.
`hoist` splits those copies into chain, region and property layers, so that a shared file is kept once.
Every hotel still serves exactly the same paths and bytes, and each path takes the fewest copies and
hiding markers that it can. Files that you mark as one property's are never raised to a shared layer.

For a request for PATH, the server tries the layers `properties/PROPERTY`, `regions/REGION` and `chain`,
in that order. If a layer has a copy at `files/PATH`, the server sends it. If it has a hiding marker,
which is an empty file at `hidden/PATH`, the answer is "not found". Otherwise the server goes on to the
next layer. Only files count, so a folder at either name means nothing.

## Running it
Build it with `stet build`, which writes tmp/main. Then preview the chain in example/:

    tmp/main example/sites --hotels example/hotels.csv --marks example/marks.csv

```text
New tree
  chain/
    files/index.html  (17 bytes, from bergen)
    files/spa.html  (17 bytes, from bergen)
  regions/north/
    files/theme.css  (21 bytes, from bergen)
  properties/tromso/
    hidden/spa.html
    files/theme.css  (22 bytes, from tromso)
  properties/rome/
    files/wifi.txt  (20 bytes, from rome)

Exceptions
  spa.html
    properties/tromso hides the copy in chain
  theme.css
    properties/tromso replaces the copy in regions/north
  wifi.txt
    properties/rome keeps its marked file

Before: 13 files in 5 hotels, 237 bytes
After:  5 copies and 1 hiding marker, 97 bytes
```

The first argument, SITES, has a folder for each property. `--hotels` is a CSV file with the columns
`property` and `region`. `--marks` is optional, and has the columns `property` and `path`.

To build that tree after the preview, add `--out` and a folder that doesn't exist yet:

    tmp/main example/sites --hotels example/hotels.csv --marks example/marks.csv --out tmp/layers

It exits with 0 on success, 1 if it couldn't do the job, and 2 for a wrong command line.

## What's proved, and what's only tested
The proofs start from what was read, and end at the plan. They assume that files with the same size and
SHA-256 have the same bytes, and that none of the edits that can be missed (see "Limits") is made during
a run. These things are **proved**:
- Every hotel gets the bytes that it had at each path, or nothing if it had none. With `--layered`,
  that's what the old tree serves it, even if it moves. Each layer has the name that the server looks
  for.
- A marked file has a copy in its own property's layer. Every copy is made from a hotel below its layer
  that has those bytes, and a shared one is never made from a marked file.
- No other plan that keeps those rules has fewer copies and markers for any path. Planning doesn't
  crash, unless memory runs out. src/rules.stet has the exact words.
- The rows mark just the files that "Marks" says, and are refused exactly when one covers no file.
  Matching a path always ends. src/mark_rules.stet has the exact words, and trusts Stet's `unicode.nfc`.
- With `--layered`, a name that's both a file and a folder is found exactly when a site has one. The
  moves are exactly the hotels whose region differs. Once the two trees' copies and markers are listed,
  comparing them finds exactly those that differ, and rightly calls each new, gone or changed, and
  dropped or not.
- Taken by itself, a file or a folder stops a build exactly when "Permissions" says so. If it doesn't,
  whoever could read or enter it still can, leaving aside root, its old owner and, for a folder, the
  builder. Being in just the tree's group gives what it did, or what the others had if there's an access
  list.
- A closed folder takes permissions from just those whom it shuts out, and two files' permissions
  combine as NOTES.md says. Given the permissions that were worked out, a property's own copy keeps its
  file's, and the search for less private copies finds exactly those that let the group or the others
  read a hotel's file that they couldn't. That doesn't say that a private file stays private.
- Nothing is written without `--out`. Only the plan for the sites that were read is built, and only
  after its preview has been printed. Once the build has succeeded, the run exits with 0.

Three things are **checked on every run**. An audit looks up every hotel's paths and marked files in the
plan, and is proved to accept exactly the plans that serve the same and keep marked files in their own
layers. That includes the planner's, if no two hotels have one name. Each file that's copied has to hold
the bytes that were compared. And the runtime allows no writing outside `--out` and its draft beside it.

Everything else is **only tested**. Written cases and drawn chains and trees run on a simulated disk,
and the scripts in test/, some of which need root, run on a real one. They check these things:
- The command line, the lists and the files are read rightly, and a run that fails exits with 1. Every
  hotel, region and mark reaches the planner, and each list is used for the right tree.
- The preview and the built tree match the plan, and the tree appears whole or not at all after a kill,
  a power cut or a disk failure. No layer needs one name as both a file and a folder, which would stop
  the build.
- A wrong layered tree is refused, and a right one gives the same new tree as full copies would.
- The rules for permissions are applied to the right files and folders, with the right owners and access
  lists, so that people's rights to each copy are as described.
- One rename during a run loses nothing, matching is quick, and the other rules in NOTES.md hold.

## Marks
A row names a file, or a folder for all the files below it. The property `*` means each hotel that has
the path, and that column has no other wildcards. These rows keep every hotel's keys, oslo's pool
photos, and all that's in the folders `staff-1` to `staff-3`:

```text
property,path
*,*.pem
oslo,photos/pool*.jpg
*,staff-[1-3]/
```

- A star stands for any run of characters, or none, including slashes and leading dots.
- A set, such as `[abc]` or `[0-9a-f]`, stands for one of its characters. It holds ASCII letters,
  digits, and ranges between two of those, in ASCII order. A backward range holds nothing.
- Every other character stands for itself, including `?`, a backslash, and a bracket outside such a set.
- Case matters, and a row has to match the whole path of the file, or of a folder above it, from the top
  of the site. So `*.pem` covers `certs/.wifi.pem`, but neither `ROOT.PEM` nor `key.pem.txt`.
- A row also covers what it spells out, so `key[1].pem` covers that very name as well as `key1.pem`.
- Quoted or not, a path counts both as it's written, spaces and all, and once it's trimmed.
- A row also covers what it would if its path and the file's were both in Unicode's composed form, NFC.
  So `clé.pem` covers that name however its accent is stored. That doesn't go for hotels' names, and the
  two spellings are still two paths in the tree.
- A row that covers no file is refused. With `--layered`, it has to cover one that a hotel is served.

## Tidying a tree, and moving hotels
With `--layered FILE`, SITES is a layered tree, and FILE is the list that the server uses with it today.
Each hotel's site is what it's served. `--hotels` is the list for the new tree, and can be the same
file. A tree doesn't remember its marks, so `--marks` is required, though a header alone will do. A
marked file that a hotel inherits gets a copy in its own layer. This moves oslo south, in the tree that
was built above:

    sed 's/oslo,north/oslo,south/' example/hotels.csv > tmp/moved.csv
    tmp/main tmp/layers --layered example/hotels.csv --hotels tmp/moved.csv --marks example/marks.csv --out tmp/moved

The preview then has one more section:

```text
Changes
  oslo moves from north to south
  - chain/files/spa.html
  + properties/bergen/files/spa.html
  + properties/bergen/files/theme.css
  + properties/oslo/files/theme.css
  - properties/tromso/hidden/spa.html
  - regions/north/files/theme.css
  + regions/south/files/spa.html
```

`+` is new, `-` is gone, and `~` is a copy whose bytes change. `(dropped)` follows a copy whose old
bytes are in no layer of the new tree at that path, since nobody was served them. Permissions, and what
a marker holds, aren't compared.

The old tree isn't changed, and later edits to it aren't in the new one. Switch the server to tmp/moved
and tmp/moved.csv **together**, or it may serve the wrong files. From then on, that's today's list.

The tree may have been edited by hand. A layer's `files` or `hidden` may be missing, any file in
`hidden` is a marker, and dot names outside those two, such as `.git`, are left behind. The run is
refused, with no preview and nothing written, if:
- the lists name different hotels, or the chain or a region or property in FILE has no folder;
- anything but those dot names is outside the layers' `files` and `hidden`, or is a link or a special
  file;
- a hotel is served one name as both a file and a folder, such as `menu` and `menu/wine.html`.

## Permissions
Whatever the umask is, every folder is 755, every marker is 644, and copies keep their permission bits.
Files with the same bytes are shared whatever their permissions, and whoever could read one of them can
read the copy. If that lets the group or the others read a hotel's file that they couldn't, even because
of its folder, the preview has an exception such as
`chain is less private than the file in 2 hotels (first: a)`. The tree is still built, so mark the file
to keep it private.

The whole tree belongs to whoever builds it, and has one group. That's the group of the folder above
`--out` if it's set-group-ID, and then every folder is 2755, whoever builds. Otherwise it's the group
that you run with, so if the sites are root:www-data, with 750 folders and 640 files, run this as root:

    sg www-data -c 'tmp/main sites --hotels hotels.csv --out layers'

A build looks at each file that a hotel is served and the others can't read, and at each folder on the
way to a served file, from SITES down, that they can't enter. It's refused, with no preview and nothing
written, unless each of those meets these rules:
- If the group can read or enter it, that's the tree's group, and it has no access list.
- If the group can't either, its owner is the tree's owner.

It's refused in the same way if the folder above `--out` has a default access list, which the tree would
inherit. A run without `--out` makes none of these checks. Where a build goes ahead, what's another
group's, or has an access list, gives the tree's group just what it gave the others. So a 664 file of
staff's becomes 644.

## Limits
**A wrong region in the `--layered` list may go unnoticed.** If it puts a hotel in another of the tree's
regions, the new tree gives it that region's files for good. So pass the very list that the server uses,
and make your changes in a copy. A folder of the tree that can't be listed stops the run. If a copy that
nobody is served can't be read, and one of its size is served at that path, the run warns and shows it
as dropped, which it may not be.

**Owners and access lists aren't copied,** so sites that rely on several groups or owners can't be
built.
- Without `--out`, each file's and folder's own group counts as the tree's. That only matters where a
  mode shuts another group out but lets the others in, such as 604 or 705, or where an access list makes
  it look so. The build's own preview is the one to trust.
- A server that reads a 640 file as its owner may be locked out unnoticed. So may one that gets through
  a private folder only as its owner, even if the files in it are 644.
- Someone whom an access list or another group's permissions shut out of a public file can read its
  copy, and the preview may not say so. Sites that only a folder above SITES kept private become public.
- A build is refused if you can't read the folder above `--out`, since it may have a default access
  list. That check is why package.stet lets the program read anything.
- If such a list is added during the run and closes the tree's folders, they're opened up just after the
  tree appears. A builder outside the group then loses their set-group-ID bits.
- The tree's owner and group are worked out by Linux's usual rule, so they may be misjudged on a disk
  that assigns its own, such as one that's mounted with `grpid`.

**A run takes no snapshot,** so don't edit the sites meanwhile if you can help it. After one rename or
move within a site or a layer, the new tree has the file or folder under its old or its new name. Or
else the run builds nothing, and exits with 1 and a line such as
`sites/oslo/menus changed during the run`, as it may if a file is added or removed. Then just run it
again. But these edits can be missed, with no warning:
- A file that moves into a site or a layer from anywhere else may end up in both places, or in neither.
  A move to a dot name that `--layered` ignores counts as removing it.
- Several moves in one site or layer may be missed, such as there and back, or a swap of two names, even
  in one step.
- A file that's added after its site or layer was listed is left out.
- A file that's edited, replaced, moved or removed after it was read is kept as it was, unless a copy
  has yet to be made from it. One that's being written is taken as far as it has got.
- A change of permissions or owners is missed if they've already been looked at.

**Time and memory** were measured on made-up chains.
- 9,000 hotels with 580,000 files and 1 GB took about 20 seconds and 120 MB. Each site or layer is
  listed twice to notice edits, which costs about a tenth. 900 small regions with 20 files of their own
  each added about 6 seconds.
- With `--layered`, each copy is read at most once, so 9,000 hotels that share most of 576,000 files
  took 1 second, against 6 from full copies. A tree that shares nothing took a fifth longer than full
  copies, and three times the memory. Memory grows with the files that each hotel is served, however
  small the tree is, and 9,000 hotels that share 1,000 files took 1.5 GB.
- With 6,000 hotels and 384,000 files, mostly at the same paths, twenty wildcard rows for `*`, or one
  for each hotel, added under a tenth of a second. Where no two hotels shared a path, twenty rows for
  `*` added up to 2 seconds, and 6,000 over a minute. So if a row is about one hotel, name that hotel.
