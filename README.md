# hoist

Every hotel in a chain has a full copy of its guest wifi site. `hoist` splits those copies into
chain, region and property layers, with the fewest copies and hiding markers for each path, so that
every hotel still serves exactly the same paths and bytes.

## Running it
Build it with `stet build`, which writes tmp/main. Then preview the chain in example/:

    tmp/main example/sites --hotels example/hotels.csv --marks example/marks.csv

```text
New tree
  chain/
    files/index.html  (17 bytes, from bergen)
    files/spa.html  (17 bytes, from bergen)
  regions/north/
    files/theme.css  (21 bytes, from bergen)
  properties/tromso/
    hidden/spa.html
    files/theme.css  (22 bytes, from tromso)
  properties/rome/
    files/wifi.txt  (20 bytes, from rome)

Exceptions
  spa.html
    properties/tromso hides the copy in chain
  theme.css
    properties/tromso replaces the copy in regions/north
  wifi.txt
    properties/rome keeps its marked file

Before: 13 files in 5 hotels, 237 bytes
After:  5 copies and 1 hiding marker, 97 bytes
```

To build that tree after the preview, add `--out` and a folder that doesn't exist yet:

    tmp/main example/sites --hotels example/hotels.csv --marks example/marks.csv --out tmp/layers

- The first argument is a folder with a subfolder for each property's site.
- `--hotels` is a CSV file with the columns `property` and `region`.
- `--marks` is optional, and lists the files that belong to one property, in a CSV file with the
  columns `property` and `path`. A path names a file, or a folder for all the files below it, and
  has no wildcards. The property `*` means each hotel that has the path.

It exits with 0 on success, 1 if it couldn't do the job, and 2 for a wrong command line. A made-up
chain of 9,000 hotels, with 580,000 files and 1 GB, took about 20 seconds and 120 MB.

## Serving the new tree
For a request for PATH, the server tries the layers `properties/PROPERTY`, `regions/REGION` and
`chain`, in that order. If the layer has a file at `files/PATH`, it serves that. If it has a file at
`hidden/PATH`, the answer is "not found". Otherwise it goes on to the next layer. Only files count:
a folder at either name means nothing.

## How sure it is
**Proved,** for any hierarchy. These are about placing one path, given which hotel has which version
of it and which of those files are marked:
- Every hotel gets the version that it had, or nothing if it had none.
- A marked file has a copy in its own property's layer, and a shared layer never gets a version
  that, among its hotels, only marked files have.
- No other arrangement that serves the same, and keeps marked files in their own layers, has fewer
  copies and markers.

It's also proved that no file is written without `--out`, and that a plan is only built after its
preview was made and something was printed. What's printed is only tested.

**Checked on every run:**
- Before the preview, every hotel's paths are looked up in the whole plan and compared with its
  site, and no marked file may have left its layer or be the source of a shared copy.
- Each file that's copied has to hold the bytes that it had when it was compared.
- The runtime lets it write nowhere but the `--out` folder, and its draft beside it.

**Only tested:** reading the sites and the two lists, finding the files that a mark covers, that the
whole plan keeps each path's fewest entries, the preview, and writing the tree. That includes
permissions, names that are a file in one hotel and a folder in another, and that the tree appears
whole or not at all after a kill, a power cut or a disk failure.

**Assumed:** files with the same size and SHA-256 have the same bytes.
