// Runs with marks: on files and folders, with spaces, wildcards and accents, and in a tree.
import server/scenarios { CommandResult, run_command }
import ./example { with_example }
import ./machine {
  Files, expect_refusal, files_in, in_each, marks_command, refusal, replan_command, sections_of,
  tree_command, with_sites, with_tree, write_marks,
}

test "a marked folder stays in each hotel, and a file with a longer name is shared" with scenarios {
  hotels = "oslo,north bergen,north"
  with_sites(hotels, in_each(hotels, [("img/staff/ann.jpg", "Ann"), ("img2", "Pool")]), () => {
    write_marks(["*,img"])
    expect run_command("{marks_command} --out new").exit_code == 0
    expect files_in("new") == [
      ("properties/bergen/files/img/staff/ann.jpg", "Ann"),
      ("properties/oslo/files/img/staff/ann.jpg", "Ann"),
      ("regions/north/files/img2", "Pool"),
    ]
  })
}

test "a mistaken mark names its file and line" with scenarios {
  with_example(() => {
    write_marks(["oslo,wifi.txt", "tromso,spa.html"])
    expect run_command(marks_command)
      == refusal(`marks.csv: line 3: "spa.html" matches no file of "tromso"`)
  })
}

// Spaces

const one_region = "a,north b,north"
const plain: (Text, Text) = ("wifi.txt", "w\n")
const spaced: (Text, Text) = ("wifi.txt ", "key\n")

test "a path with a space marks that file, and the one without it" with scenarios {
  stdout = """
    New tree
      properties/a/
        files/wifi.txt  (2 bytes, from a)
        files/wifi.txt   (4 bytes, from a)
      properties/b/
        files/wifi.txt  (2 bytes, from b)
        files/wifi.txt   (4 bytes, from b)

    Exceptions
      wifi.txt
        properties/a keeps its marked file
        properties/b keeps its marked file
      {spaced.0}
        properties/a keeps its marked file
        properties/b keeps its marked file

    Before: 4 files in 2 hotels, 12 bytes
    After:  4 copies and 0 hiding markers, 12 bytes

    """
  with_sites(one_region, in_each(one_region, [plain, spaced]), () => {
    write_marks([`*,"wifi.txt "`])
    expect run_command(marks_command) == CommandResult { stdout }
  })
}

test "a path without a space doesn't mark the file with one" with scenarios {
  stdout = """
    New tree
      regions/north/
        files/wifi.txt   (4 bytes, from a)
      properties/a/
        files/wifi.txt  (2 bytes, from a)
      properties/b/
        files/wifi.txt  (2 bytes, from b)

    Exceptions
      wifi.txt
        properties/a keeps its marked file
        properties/b keeps its marked file

    Before: 4 files in 2 hotels, 12 bytes
    After:  3 copies and 0 hiding markers, 8 bytes

    """
  with_sites(one_region, in_each(one_region, [plain, spaced]), () => {
    write_marks(["*,wifi.txt"])
    expect run_command(marks_command) == CommandResult { stdout }
  })
}

test "a path's space counts without quotes too" with scenarios {
  stdout = """
    New tree
      regions/north/
        files/wifi.txt   (4 bytes, from b)
      properties/a/
        files/wifi.txt   (4 bytes, from a)

    Exceptions
      {spaced.0}
        properties/a keeps its marked file, but unmarked files with the same bytes are shared

    Before: 3 files in 3 hotels, 12 bytes
    After:  2 copies and 0 hiding markers, 8 bytes
    Built layers

    """
  hotels = "a,north b,north c,north"
  with_sites(hotels, in_each(hotels, [spaced]), () => {
    write_marks(["a,wifi.txt "])
    expect run_command("{marks_command} --out layers") == CommandResult { stdout }
  })
}

test "a folder whose name starts with a space can be marked" with scenarios {
  stdout = """
    New tree
      properties/a/
        files/ staff/rota  (7 bytes, from a)
      properties/b/
        files/ staff/rota  (7 bytes, from b)

    Exceptions
       staff/rota
        properties/b keeps its marked file

    Before: 2 files in 2 hotels, 14 bytes
    After:  2 copies and 0 hiding markers, 14 bytes

    """
  with_sites(one_region, in_each(one_region, [(" staff/rota", "Monday\n")]), () => {
    write_marks([`b," staff/"`])
    expect run_command(marks_command) == CommandResult { stdout }
  })
}

test "a padded row marks what it names once trimmed" with scenarios {
  stdout = """
    New tree
      properties/a/
        files/wifi.txt  (2 bytes, from a)
      properties/b/
        files/wifi.txt  (2 bytes, from b)

    Exceptions
      wifi.txt
        properties/a keeps its marked file

    Before: 2 files in 2 hotels, 4 bytes
    After:  2 copies and 0 hiding markers, 4 bytes

    """
  with_sites(one_region, in_each(one_region, [plain]), () => {
    write_marks([" a , wifi.txt "])
    expect run_command(marks_command) == CommandResult { stdout }
  })
}

test "a path isn't trimmed partway" with scenarios {
  refused = refusal(`marks.csv: line 2: "wifi.txt" matches no file of "a"`)
  with_sites(one_region, in_each(one_region, [spaced]), () => {
    write_marks([`a,"wifi.txt  "`])
    expect run_command(marks_command) == refused
  })
}

// Wildcards

const two_regions = "oslo,north rome,south"

test "*.pem keeps such files at any depth in their own hotels" with scenarios {
  site: Files = [
    ("key.pem", "key\n"),
    ("certs/old/.wifi.pem", "cert\n"),
    ("key.pem.txt", "help\n"),
    ("ROOT.PEM", "root\n"),
  ]
  stdout = """
    New tree
      chain/
        files/ROOT.PEM  (5 bytes, from oslo)
        files/key.pem.txt  (5 bytes, from oslo)
      properties/oslo/
        files/certs/old/.wifi.pem  (5 bytes, from oslo)
        files/key.pem  (4 bytes, from oslo)
      properties/rome/
        files/certs/old/.wifi.pem  (5 bytes, from rome)
        files/key.pem  (4 bytes, from rome)

    Exceptions
      certs/old/.wifi.pem
        properties/oslo keeps its marked file
        properties/rome keeps its marked file
      key.pem
        properties/oslo keeps its marked file
        properties/rome keeps its marked file

    Before: 8 files in 2 hotels, 38 bytes
    After:  6 copies and 0 hiding markers, 28 bytes
    Built layers

    """
  with_sites(two_regions, in_each(two_regions, site), () => {
    write_marks(["*,*.pem"])
    expect run_command("{marks_command} --out layers") == CommandResult { stdout }
    expect files_in("layers") == [
      ("chain/files/ROOT.PEM", "root\n"),
      ("chain/files/key.pem.txt", "help\n"),
      ("properties/oslo/files/certs/old/.wifi.pem", "cert\n"),
      ("properties/oslo/files/key.pem", "key\n"),
      ("properties/rome/files/certs/old/.wifi.pem", "cert\n"),
      ("properties/rome/files/key.pem", "key\n"),
    ]
  })
}

test "one hotel's wildcard marks only its files, from the top of its site" with scenarios {
  site: Files = [
    ("photos/pool.jpg", "pool\n"),
    ("photos/pool-2.jpg", "pool 2\n"),
    ("photos/spa.jpg", "spa\n"),
    ("old/photos/pool.jpg", "old\n"),
  ]
  stdout = """
    New tree
      regions/north/
        files/old/photos/pool.jpg  (4 bytes, from bergen)
        files/photos/pool-2.jpg  (7 bytes, from bergen)
        files/photos/pool.jpg  (5 bytes, from bergen)
        files/photos/spa.jpg  (4 bytes, from bergen)
      properties/oslo/
        files/photos/pool-2.jpg  (7 bytes, from oslo)
        files/photos/pool.jpg  (5 bytes, from oslo)

    Exceptions
      photos/pool-2.jpg
        properties/oslo keeps its marked file, but unmarked files with the same bytes are shared
      photos/pool.jpg
        properties/oslo keeps its marked file, but unmarked files with the same bytes are shared

    Before: 12 files in 3 hotels, 60 bytes
    After:  6 copies and 0 hiding markers, 32 bytes

    """
  hotels = "bergen,north oslo,north tromso,north"
  with_sites(hotels, in_each(hotels, site), () => {
    write_marks(["oslo,photos/pool*.jpg"])
    expect run_command(marks_command) == CommandResult { stdout }
  })
}

test "a set marks the files with one of its characters" with scenarios {
  site: Files = [
    ("floor1.txt", "1\n"),
    ("floor3.txt", "3\n"),
    ("floor4.txt", "4\n"),
    ("floor12.txt", "12\n"),
    ("floorg.txt", "g\n"),
    ("floorG.txt", "G\n"),
  ]
  stdout = """
    New tree
      chain/
        files/floor12.txt  (3 bytes, from oslo)
        files/floor4.txt  (2 bytes, from oslo)
        files/floorG.txt  (2 bytes, from oslo)
      properties/oslo/
        files/floor1.txt  (2 bytes, from oslo)
        files/floor3.txt  (2 bytes, from oslo)
        files/floorg.txt  (2 bytes, from oslo)
      properties/rome/
        files/floor1.txt  (2 bytes, from rome)
        files/floor3.txt  (2 bytes, from rome)
        files/floorg.txt  (2 bytes, from rome)

    Exceptions
      floor1.txt
        properties/oslo keeps its marked file
        properties/rome keeps its marked file
      floor3.txt
        properties/oslo keeps its marked file
        properties/rome keeps its marked file
      floorg.txt
        properties/oslo keeps its marked file
        properties/rome keeps its marked file

    Before: 12 files in 2 hotels, 26 bytes
    After:  9 copies and 0 hiding markers, 19 bytes

    """
  with_sites(two_regions, in_each(two_regions, site), () => {
    write_marks(["*,floor[1-3g].txt"])
    expect run_command(marks_command) == CommandResult { stdout }
  })
}

test "a row with a set marks what it spells out, as well as what it matches" with scenarios {
  site: Files = [("key[1].pem", "copy\n"), ("key1.pem", "one\n"), ("key2.pem", "second\n")]
  stdout = """
    New tree
      chain/
        files/key2.pem  (7 bytes, from oslo)
      properties/oslo/
        files/key1.pem  (4 bytes, from oslo)
        files/key[1].pem  (5 bytes, from oslo)
      properties/rome/
        files/key1.pem  (4 bytes, from rome)
        files/key[1].pem  (5 bytes, from rome)

    Exceptions
      key1.pem
        properties/oslo keeps its marked file
        properties/rome keeps its marked file
      key[1].pem
        properties/oslo keeps its marked file
        properties/rome keeps its marked file

    Before: 6 files in 2 hotels, 32 bytes
    After:  5 copies and 0 hiding markers, 25 bytes

    """
  with_sites(two_regions, in_each(two_regions, site), () => {
    write_marks(["*,key[1].pem"])
    expect run_command(marks_command) == CommandResult { stdout }
  })
}

test "a padded wildcard marks the folders that it matches" with scenarios {
  site: Files = [
    ("staff-a/rota", "Monday\n"),
    ("staff-b/keys/door", "1234\n"),
    ("staff-c/rota", "Friday\n"),
    ("staff-ab/rota", "Sunday\n"),
  ]
  stdout = """
    New tree
      chain/
        files/staff-ab/rota  (7 bytes, from oslo)
        files/staff-c/rota  (7 bytes, from oslo)
      properties/oslo/
        files/staff-a/rota  (7 bytes, from oslo)
        files/staff-b/keys/door  (5 bytes, from oslo)
      properties/rome/
        files/staff-a/rota  (7 bytes, from rome)
        files/staff-b/keys/door  (5 bytes, from rome)

    Exceptions
      staff-a/rota
        properties/oslo keeps its marked file
        properties/rome keeps its marked file
      staff-b/keys/door
        properties/oslo keeps its marked file
        properties/rome keeps its marked file

    Before: 8 files in 2 hotels, 52 bytes
    After:  6 copies and 0 hiding markers, 38 bytes

    """
  with_sites(two_regions, in_each(two_regions, site), () => {
    write_marks(["*, staff-[ab]/ "])
    expect run_command(marks_command) == CommandResult { stdout }
  })
}

test "a path with many stars is matched" with scenarios {
  long = "a".repeat(60)
  site: Files = [(long, "1\n"), ("aaaaaaaaaaaaaaaaaaaab", "2\n")]
  stdout = """
    New tree
      chain/
        files/{long}  (2 bytes, from oslo)
      properties/oslo/
        files/aaaaaaaaaaaaaaaaaaaab  (2 bytes, from oslo)
      properties/rome/
        files/aaaaaaaaaaaaaaaaaaaab  (2 bytes, from rome)

    Exceptions
      aaaaaaaaaaaaaaaaaaaab
        properties/oslo keeps its marked file
        properties/rome keeps its marked file

    Before: 4 files in 2 hotels, 8 bytes
    After:  3 copies and 0 hiding markers, 6 bytes

    """
  with_sites(two_regions, in_each(two_regions, site), () => {
    write_marks(["*,*a*a*a*a*a*a*a*a*a*a*a*a*a*a*a*b"])
    expect run_command(marks_command) == CommandResult { stdout }
  })
}

test "a question mark is no wildcard, and nor is a star in a property's name" with scenarios {
  (rows, message) = each(
    ("*,*.pem\n*,floor?.txt", `line 3: "floor?.txt" matches no file of "*"`),
    ("os*,*.pem", `line 2: "*.pem" matches no file of "os*"`),
  )
  site: Files = [("key.pem", "key\n"), ("floor1.txt", "1\n")]
  with_sites(two_regions, in_each(two_regions, site), () => {
    write_marks([rows])
    expect_refusal(marks_command, "marks.csv: {message}")
  })
}

// Accents

// An é as one character, and as an e with a combining accent.
const one = "\u{e9}"
const two = "e\u{301}"

test "a row marks a name whose accent is stored another way, and the copy keeps that name"
    with scenarios {
  files: Files = [
    ("a/cl{one}.pem", "key\n"),
    ("b/cl{two}.pem", "key\n"),
    ("c/cl{two}.pem", "key\n"),
    ("d/cl{two}.pem", "key\n"),
  ]
  stdout = """
    New tree
      properties/a/
        files/cl{one}.pem  (4 bytes, from a)
      properties/b/
        files/cl{two}.pem  (4 bytes, from b)
      properties/c/
        files/cl{two}.pem  (4 bytes, from c)
      properties/d/
        files/cl{two}.pem  (4 bytes, from d)

    Exceptions
      cl{two}.pem
        properties/b keeps its marked file
        properties/c keeps its marked file
        properties/d keeps its marked file
      cl{one}.pem
        properties/a keeps its marked file

    Before: 4 files in 4 hotels, 16 bytes
    After:  4 copies and 0 hiding markers, 16 bytes
    Built layers

    """
  with_sites("a,north b,north c,north d,north", files, () => {
    write_marks(["*,cl{one}.pem"])
    expect run_command("{marks_command} --out layers") == CommandResult { stdout }
    expect files_in("layers")
      == files.map(((name, text)) => ("properties/{name.replace("/", "/files/")}", copy text))
  })
}

test "a row with a combining accent marks a name without one" with scenarios {
  files: Files = [
    ("lyon/cl{one}.pem", "key\n"),
    ("nice/cl{one}.pem", "key\n"),
    ("paris/cl{one}.pem", "key\n"),
  ]
  stdout = """
    New tree
      regions/north/
        files/cl{one}.pem  (4 bytes, from nice)
      properties/lyon/
        files/cl{one}.pem  (4 bytes, from lyon)

    Exceptions
      cl{one}.pem
        properties/lyon keeps its marked file, but unmarked files with the same bytes are shared

    Before: 3 files in 3 hotels, 12 bytes
    After:  2 copies and 0 hiding markers, 8 bytes

    """
  with_sites("lyon,north nice,north paris,north", files, () => {
    write_marks(["lyon,cl{two}.pem"])
    expect run_command(marks_command) == CommandResult { stdout }
  })
}

test "folders and wildcards match either way too" with scenarios {
  files: Files = [
    ("lyon/priv{one}/wifi.txt", "wifi\n"),
    ("lyon/photos/{one}t{one}-2.jpg", "two\n"),
    ("lyon/prive/help.txt", "help\n"),
    ("nice/priv{two}/wifi.txt", "wifi\n"),
    ("nice/photos/{two}t{two}-2.jpg", "two\n"),
    ("nice/prive/help.txt", "help\n"),
    ("paris/priv{two}/wifi.txt", "wifi\n"),
    ("paris/photos/{two}t{two}-2.jpg", "two\n"),
    ("paris/prive/help.txt", "help\n"),
  ]
  stdout = """
    New tree
      regions/north/
        files/prive/help.txt  (5 bytes, from lyon)
      properties/lyon/
        files/photos/{one}t{one}-2.jpg  (4 bytes, from lyon)
        files/priv{one}/wifi.txt  (5 bytes, from lyon)
      properties/nice/
        files/photos/{two}t{two}-2.jpg  (4 bytes, from nice)
        files/priv{two}/wifi.txt  (5 bytes, from nice)
      properties/paris/
        files/photos/{two}t{two}-2.jpg  (4 bytes, from paris)
        files/priv{two}/wifi.txt  (5 bytes, from paris)

    Exceptions
      photos/{two}t{two}-2.jpg
        properties/nice keeps its marked file
        properties/paris keeps its marked file
      photos/{one}t{one}-2.jpg
        properties/lyon keeps its marked file
      priv{two}/wifi.txt
        properties/nice keeps its marked file
        properties/paris keeps its marked file
      priv{one}/wifi.txt
        properties/lyon keeps its marked file

    Before: 9 files in 3 hotels, 42 bytes
    After:  7 copies and 0 hiding markers, 32 bytes

    """
  with_sites("lyon,north nice,north paris,north", files, () => {
    write_marks(["*,priv{one}/", "*,*{one}t{one}-[1-3].jpg"])
    expect run_command(marks_command) == CommandResult { stdout }
  })
}

test "a wildcard still covers the letter before a combining accent" with scenarios {
  files: Files = [
    ("lyon/caf{two}.html", "menu\n"),
    ("lyon/caf{one}.pdf", "card\n"),
    ("nice/caf{two}.html", "menu\n"),
    ("nice/caf{one}.pdf", "card\n"),
  ]
  stdout = """
    New tree
      regions/north/
        files/caf{one}.pdf  (5 bytes, from lyon)
      properties/lyon/
        files/caf{two}.html  (5 bytes, from lyon)
      properties/nice/
        files/caf{two}.html  (5 bytes, from nice)

    Exceptions
      caf{two}.html
        properties/lyon keeps its marked file
        properties/nice keeps its marked file

    Before: 4 files in 2 hotels, 20 bytes
    After:  3 copies and 0 hiding markers, 15 bytes

    """
  with_sites("lyon,north nice,north", files, () => {
    write_marks(["*,cafe*"])
    expect run_command(marks_command) == CommandResult { stdout }
  })
}

test "the two spellings are still two paths" with scenarios {
  files: Files = [
    ("lyon/caf{one}.html", "menu\n"),
    ("nice/caf{one}.html", "menu\n"),
    ("brest/caf{two}.html", "menu\n"),
    ("nantes/caf{two}.html", "menu\n"),
  ]
  stdout = """
    New tree
      regions/east/
        files/caf{one}.html  (5 bytes, from lyon)
      regions/west/
        files/caf{two}.html  (5 bytes, from brest)

    No exceptions

    Before: 4 files in 4 hotels, 20 bytes
    After:  2 copies and 0 hiding markers, 10 bytes

    """
  with_sites("lyon,east nice,east brest,west nantes,west", files, () => {
    expect run_command(marks_command) == CommandResult { stdout }
  })
}

test "a row without the accent covers neither spelling" with scenarios {
  files: Files = [("lyon/cl{one}.pem", "key\n"), ("nice/cl{two}.pem", "key\n")]
  refused = refusal(`marks.csv: line 2: "cle.pem" matches no file of "*"`)
  with_sites("lyon,north nice,north", files, () => {
    write_marks(["*,cle.pem"])
    expect run_command(marks_command) == refused
  })
}

// In a layered tree

test "a marked file that's inherited gets a copy in its own layer" with scenarios {
  files: Files = [
    ("chain/files/wifi.txt", "key\n"),
    ("chain/files/old.html", "Gone\n"),
    ("regions/north/hidden/old.html", ""),
  ]
  stdout = """
    New tree
      regions/north/
        files/wifi.txt  (4 bytes, from oslo)
      properties/bergen/
        files/wifi.txt  (4 bytes, from bergen)

    Exceptions
      wifi.txt
        properties/bergen keeps its marked file, but unmarked files with the same bytes are shared

    Changes
      - chain/files/old.html  (dropped)
      - chain/files/wifi.txt
      + properties/bergen/files/wifi.txt
      + regions/north/files/wifi.txt
      - regions/north/hidden/old.html

    Before: 2 copies and 1 hiding marker, 9 bytes
    After:  2 copies and 0 hiding markers, 8 bytes

    """
  with_tree("bergen,north oslo,north tromso,north", files, () => {
    write_marks(["bergen,wifi.txt"])
    expect run_command(tree_command) == CommandResult { stdout }
  })
}

test "a wildcard covers what a hotel is served, and not what's hidden from it" with scenarios {
  files: Files = [
    ("chain/files/index.html", "welcome\n"),
    ("chain/files/certs/key.pem", "key\n"),
    ("properties/rome/hidden/certs/key.pem", ""),
  ]
  stdout = """
    New tree
      chain/
        files/index.html  (8 bytes, from oslo)
      properties/oslo/
        files/certs/key.pem  (4 bytes, from oslo)

    Exceptions
      certs/key.pem
        properties/oslo keeps its marked file

    Changes
      - chain/files/certs/key.pem
      + properties/oslo/files/certs/key.pem
      - properties/rome/hidden/certs/key.pem

    Before: 2 copies and 1 hiding marker, 12 bytes
    After:  2 copies and 0 hiding markers, 12 bytes

    """
  with_tree("oslo,north rome,south", files, () => {
    write_marks(["*,*.pem"])
    expect run_command(tree_command) == CommandResult { stdout }
    expect run_command("{tree_command} --out new").exit_code == 0
    expect sections_of(run_command(replan_command)).changes == ["No changes"]

    write_marks(["rome,*.pem"])
    expect run_command(tree_command)
      == refusal("marks.csv: line 2: \"*.pem\" matches no file of \"rome\"")
  })
}

test "a mark covers an inherited file either way" with scenarios {
  files: Files = [("regions/north/files/cl{two}.pem", "key\n")]
  stdout = """
    New tree
      regions/north/
        files/cl{two}.pem  (4 bytes, from lyon)
      properties/nice/
        files/cl{two}.pem  (4 bytes, from nice)

    Exceptions
      cl{two}.pem
        properties/nice keeps its marked file, but unmarked files with the same bytes are shared

    Changes
      + properties/nice/files/cl{two}.pem

    Before: 1 copy and 0 hiding markers, 4 bytes
    After:  2 copies and 0 hiding markers, 8 bytes

    """
  with_tree("lyon,north nice,north paris,north", files, () => {
    write_marks(["nice,cl{one}.pem"])
    expect run_command(tree_command) == CommandResult { stdout }
  })
}
