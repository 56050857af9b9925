import random
import ./problem { Problem }
import ./models/samples { Change, SampleChain, SamplePath, SampleRegion }

fn marked_files(chain: Chain) -> List<Text> {
  chain.regions.flat_map(
    region => region.hotels.flat_map(
      hotel => hotel.files.filter_map((path, file) => if file.is_marked {
        "{hotel.name} {path}"
      } else {
        none
      })
    )
  )
}

// Returns the files that the rows mark, in a chain of two hotels that have the same four files.
fn marked_by(rows: Str) -> List<Text> {
  var chain = samples.chain_of(SampleChain {
    changes: [SamplePath.page, :logo, :icon, :img2].map(at => Change { at, to: :first }),
    regions: List.filled(2, SampleRegion { hotels: [[]] }),
  })

  apply(parse("property,path\n{rows}"), edit chain)
  marked_files(chain)
}

test "a mark covers one hotel's file, or every hotel's" {
  expect marked_by("").is_empty()
  expect marked_by("r1h0,page.html") == ["r1h0 page.html"]
  expect marked_by("*,page.html\nr1h0,page.html") == ["r0h0 page.html", "r1h0 page.html"]
}

test "a mark on a folder covers the files at every depth below it" {
  slash = each("", "/")
  expect marked_by("r0h0,img{slash}") == ["r0h0 img/logo.svg", "r0h0 img/icons/wifi.svg"]
  expect marked_by("r0h0,img/icons{slash}") == ["r0h0 img/icons/wifi.svg"]
}

test "a mark on img and one on img2 have nothing in common" {
  expect not marked_by("*,img").any(file => file.ends_with("img2"))
  expect marked_by("*,img2") == ["r0h0 img2", "r1h0 img2"]
}

test "a mark that covers nothing is refused" {
  expect marked_by("*,img\nr0h0,page") fails Problem {
    message: "line 3: \"page\" matches no file of \"r0h0\"",
  }

  row = each(
    "r9h9,page.html",
    "*,im",
    "*,img/ico",
    "*,icons",
    "*,IMG",
    "r0h,img",
    "*,logo.svg",
    "*,/page.html",
    "*,*.htm",
    "*,page.htm?",
    "*,icon*",
    "*,img[3-1]",
    "r0*,*.html",
    "r[0-1]h0,page.html",
    "*,/",
    "*,",
    ",img",
  )
  expect marked_by(row) fails Problem { .. }
}

test "each row with a wildcard has to cover a file, even one that another row covers" {
  expect marked_by("r0h0,page.html\nr0h0,*.html\nr0h0,p*\n*,*l\n*,pa*")
    == ["r0h0 page.html", "r1h0 page.html"]
  expect marked_by("*,*.svg\nr0h0, *.pem/ ") fails Problem {
    message: "line 3: \"*.pem\" matches no file of \"r0h0\"",
  }
}

// Returns the files that the rows mark, in a chain whose one hotel is oslo.
fn marked_among(paths: [Text], rows: Str) -> List<Text> {
  hotels = [Hotel { name: "oslo", files: Map.of(paths, path => (path, SiteFile { version: 0 })) }]
  var chain = Chain { regions: [Region { name: "north", hotels }], contents: [] }
  apply(parse("property,path\n{rows}"), edit chain)
  marked_files(chain).map(file => "{file.trim_prefix("oslo ")}")
}

test "a row with a set still covers the file or folder that it spells out" {
  owner = each("oslo", "*")
  expect marked_among(["key[1].pem", "key2.pem"], "{owner},key[1].pem") == ["key[1].pem"]
  expect marked_among(["key[1].pem", "key1.pem"], "{owner},key[1].pem")
    == ["key[1].pem", "key1.pem"]
  expect marked_among(["[old]/key", "old/key"], "{owner}, [old]/ ") == ["[old]/key"]
  expect marked_among(["[old]/key"], "{owner},[old]/*") fails Problem { .. }
}

test "a wildcard is matched as written and trimmed, without a final slash" {
  expect marked_among(["a.pem", "b.pem ", "c.pem  "], "*,*.pem ") == ["a.pem", "b.pem "]
  expect marked_among(["a.pem", "b.pem "], "*,*.pem/") == ["a.pem"]
  expect marked_among(["a", "b/c"], "*,{each("*", "*/")}") == ["a", "b/c"]
}

test "a row in NFC is only compared with a path in NFC" {
  // In NFC, the dot below joins the e, and the acute accent is left over.
  stored = "\u{e9}\u{323}"
  expect marked_among([stored], "*,\u{e9}*") == [stored]
  expect marked_among([stored], "*,\u{1eb9}*") == [stored]
  expect marked_among([stored], "*,e\u{301}*") fails Problem { .. }

  // In NFC, the Kelvin sign is a K, which makes this a set.
  expect marked_among(["K", "\u{212a}", "k"], "*,[\u{212a}]") == ["K", "\u{212a}"]
}

test "a list without its header is refused, and not taken for an empty one" {
  expect parse(each("oslo,wifi.txt\n", "")) fails Problem {
    message: "line 1: expected a header with the columns property and path",
  }
}

test "a list with two path columns is refused, and not read in part" {
  expect parse("property,path, path\noslo,wifi.txt,key.pem\n") fails Problem {
    message: "line 1: two columns are named path",
  }
}

test "a long list of marks takes seconds, whether they're for one hotel each or for all" {
  set_time_limit(60s)
  hotels = List.filled_by(100_000, at => Hotel {
    name: "h{at}",
    files: Map.of_pairs([("photos/{at}.jpg", SiteFile { version: 0 })]),
  })

  is_for_all = each(false, true)
  marks = List.filled_by(hotels.size, at => Mark {
    property: if is_for_all { "*" } else { "h{at}" },
    path: "photos/{at}.jpg",
    line: at + 2,
  })

  var chain = Chain { regions: [Region { name: "north", hotels }], contents: [] }
  apply(marks, edit chain)
  expect marked_files(chain).size == marks.size
}

test "thousands of wildcards take seconds, whether they're for one hotel each or for all" {
  set_time_limit(60s)
  is_for_all = each(false, true)
  hotels = List.filled_by(60_000, at => Hotel {
    name: "h{at}",
    files: Map.of(
      ["index.html", "keys/{if is_for_all { at % 100 } else { at }}.pem"],
      path => ("{path}", SiteFile { version: 0 }),
    ),
  })

  marks = List.filled_by(hotels.size, at => Mark {
    property: if is_for_all { "*" } else { "h{at}" },
    path: "*[s{at}]/*.pem",
    line: at + 2,
  })

  var chain = Chain { regions: [Region { name: "north", hotels }], contents: [] }
  apply(marks, edit chain)
  marked = marked_files(chain)
  expect marked.size == marks.size and marked.all(file => file.ends_with(".pem"))
}

// The rest compares a list of marks, from its text on, with the files that each row should cover.

table Target | written: Str         | covered: List<SamplePath> {
  page       | "page.html"          | [:page]
  img        | "img"                | [:img, :logo, :icon]
  img_folder | " img/ "             | [:img, :logo, :icon]
  logo       | "img/logo.svg"       | [:logo]
  icons      | "img/icons"          | [:icon]
  icon       | "img/icons/wifi.svg" | [:icon]
  img2       | "img2"               | [:img2]
  pictures   | "*.svg"              | [:logo, :icon]
  in_img     | "img/*"              | [:logo, :icon]
  any_icons  | " */icons/ "         | [:icon]
  numbered   | "img[0-9]"           | [:img2]
  everything | "*"                  | [:page, :img, :logo, :icon, :img2]
}

table Owner | written: Str {
  everyone  | "*"
  first     | "r0h0"
  second    | "r1h0"
}

data Row { owner: Owner, target: Target }
type Rows = List<Row> where it.size <= 3

test "the rows mark just the files that they name" (rows: Rows, seed: u64) {
  var chain = samples.busy_chain(seed)
  var expected = copy chain, used = Set<Size>()
  for edit region in expected.regions {
    for edit hotel in region.hotels {
      for path, edit file in hotel.files {
        for at, row in rows {
          is_owner = row.owner is :everyone or row.owner.written == hotel.name
          if is_owner and row.target.covered.any(sample => sample.path == path) {
            file.is_marked = true
            used.add(at)
          }
        }
      }
    }
  }

  lines = rows.map(row => "{row.owner.written},{row.target.written}\n")
  marks = parse("property,path\n{lines.join("")}")
  if used.size < rows.size {
    expect apply(marks, edit chain) fails Problem { .. }
  } else {
    apply(marks, edit chain)
    expect chain == expected
  }
}

// Returns a file's or a folder's name, which often starts or ends with white space, or is just
// that.
fn draw_name(edit rng: random.Rng) -> Text {
  pads: List<Text> = ["", "", "", "", " ", " ", "  ", "\t", "\r\n"]
  name = "{pads[rng.below(pads.size)]}a{pads[rng.below(pads.size)]}"
  if rng.below(8) == 0 { " " } else { name }
}

fn draw_path(edit rng: random.Rng) -> Text {
  List.filled_by(1 + rng.below(2), _ => draw_name(edit rng)).join("/")
}

fn is_named(file: Str, written: Str) -> Bool {
  names = written.trim_suffix("/").split('/').list()
  file.split('/').list().first_items(names.size) == names
}

test "a row marks what it names as written or trimmed, whatever its white space" (seed: u64) {
  var rng = random.new(seed)
  paths = List.filled_by(8, _ => draw_path(edit rng))
  files = Map.of(paths, path => (path, SiteFile { version: 0 }))
  hotels = [Hotel { name: "oslo", files }]
  var chain = Chain { regions: [Region { name: "north", hotels }], contents: [] }

  written = each(paths[0], draw_path(edit rng)) + each("", "/", "/ ")
  cell = if written.has('\n') or each(false, true) { "\"{written}\"" } else { written }
  marks = parse("property,path\n oslo ,{cell}{each("", "\n", "\r\n")}")
  named = files.keys().filter(path => is_named(path, written) or is_named(path, written.trim()))
  if named.is_empty() {
    expect apply(marks, edit chain) fails Problem { .. }
  } else {
    apply(marks, edit chain)
    expect marked_files(chain) == named.map(path => "oslo {path}")
  }
}

// Each row has the ways to store one letter.
const letters: List<List<Text>> = [
  ["x"],
  ["\u{e9}", "e\u{301}"],
  ["\u{c5}", "A\u{30a}", "\u{212b}"],
  ["\u{1ed9}", "o\u{323}\u{302}", "o\u{302}\u{323}", "\u{f4}\u{323}"],
  ["\u{d55c}", "\u{1112}\u{1161}\u{11ab}"],
]

// A word is a list of positions in `letters`.
fn draw_word(edit rng: random.Rng) -> List<Int> {
  List.filled_by(1 + rng.below(2), _ => rng.below(letters.size))
}

fn spell(edit rng: random.Rng, word: [Int]) -> Text {
  word.map(at => copy letters[at][rng.below(letters[at].size)]).join("")
}

test "a row marks just the names that it reads as, however each is stored" (seed: u64) {
  var rng = random.new(seed)
  wanted = draw_word(edit rng)
  (before, after) = each(("", ""), (" ", "/ "), ("*", ""), ("", "*"))
  var is_named = Map<Text, Bool>()
  for at in 0..12 {
    word = if at % 3 == 0 { copy wanted } else { draw_word(edit rng) }
    is_named[spell(edit rng, word) + ["", "/key"][rng.below(2)]] = word == wanted
      or (before == "*" and word.last_items(wanted.size) == wanted)
      or (after == "*" and word.first_items(wanted.size) == wanted)
  }

  rows = List.filled_by(
    each(1, 2),
    _ => "{each("oslo", "*")},{before}{spell(edit rng, wanted)}{after}\n",
  )
  expect marked_among(is_named.keys(), rows.join(""))
    == is_named.keys().filter(path => is_named[path])
}
