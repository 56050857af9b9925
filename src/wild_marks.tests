// These tests run the real main with wildcards in the marks, on a simulated machine.
import io
import server/scenarios { CommandResult, run_command, write_file }
import ./main

const command = "sites --hotels hotels.csv --marks marks.csv"
const two_regions = "oslo,north\nrome,south\n"

// The lists are given as their rows, and every hotel has the same files.
fn with_sites(hotels: Str, marks: Str, files: [(Str, Str)], scene: fn()) {
  scenarios.run(main.main, autostart: false, () => {
    write_file("hotels.csv", "property,region\n{hotels}")
    write_file("marks.csv", "property,path\n{marks}\n")
    for row in hotels.lines() {
      for (path, text) in files { write_file("sites/{row.cut(',').0}/{path}", text) }
    }

    scene()
  })
}

test "*.pem keeps such files at any depth in their own hotels" with scenarios {
  files = [
    ("key.pem", "key\n"),
    ("certs/old/.wifi.pem", "cert\n"),
    ("key.pem.txt", "help\n"),
    ("ROOT.PEM", "root\n"),
  ]
  stdout = """
    New tree
      chain/
        files/ROOT.PEM  (5 bytes, from oslo)
        files/key.pem.txt  (5 bytes, from oslo)
      properties/oslo/
        files/certs/old/.wifi.pem  (5 bytes, from oslo)
        files/key.pem  (4 bytes, from oslo)
      properties/rome/
        files/certs/old/.wifi.pem  (5 bytes, from rome)
        files/key.pem  (4 bytes, from rome)

    Exceptions
      certs/old/.wifi.pem
        properties/oslo keeps its marked file
        properties/rome keeps its marked file
      key.pem
        properties/oslo keeps its marked file
        properties/rome keeps its marked file

    Before: 8 files in 2 hotels, 38 bytes
    After:  6 copies and 0 hiding markers, 28 bytes
    Built layers

    """
  with_sites(two_regions, "*,*.pem", files, () => {
    expect run_command("{command} --out layers") == CommandResult { stdout }
    built = io.walk("layers", _ => true).filter(entry => entry.stat.kind is :file)
    expect built.map(entry => "{entry.name}={io.read_text(entry.path)}").sorted() == [
      "chain/files/ROOT.PEM=root\n",
      "chain/files/key.pem.txt=help\n",
      "properties/oslo/files/certs/old/.wifi.pem=cert\n",
      "properties/oslo/files/key.pem=key\n",
      "properties/rome/files/certs/old/.wifi.pem=cert\n",
      "properties/rome/files/key.pem=key\n",
    ]
  })
}

test "one hotel's wildcard marks only its files, from the top of its site" with scenarios {
  files = [
    ("photos/pool.jpg", "pool\n"),
    ("photos/pool-2.jpg", "pool 2\n"),
    ("photos/spa.jpg", "spa\n"),
    ("old/photos/pool.jpg", "old\n"),
  ]
  stdout = """
    New tree
      regions/north/
        files/old/photos/pool.jpg  (4 bytes, from bergen)
        files/photos/pool-2.jpg  (7 bytes, from bergen)
        files/photos/pool.jpg  (5 bytes, from bergen)
        files/photos/spa.jpg  (4 bytes, from bergen)
      properties/oslo/
        files/photos/pool-2.jpg  (7 bytes, from oslo)
        files/photos/pool.jpg  (5 bytes, from oslo)

    Exceptions
      photos/pool-2.jpg
        properties/oslo keeps its marked file, but unmarked files with the same bytes are shared
      photos/pool.jpg
        properties/oslo keeps its marked file, but unmarked files with the same bytes are shared

    Before: 12 files in 3 hotels, 60 bytes
    After:  6 copies and 0 hiding markers, 32 bytes

    """
  with_sites("bergen,north\noslo,north\ntromso,north\n", "oslo,photos/pool*.jpg", files, () => {
    expect run_command(command) == CommandResult { stdout }
  })
}

test "a set marks the files with one of its characters" with scenarios {
  files = [
    ("floor1.txt", "1\n"),
    ("floor3.txt", "3\n"),
    ("floor4.txt", "4\n"),
    ("floor12.txt", "12\n"),
    ("floorg.txt", "g\n"),
    ("floorG.txt", "G\n"),
  ]
  stdout = """
    New tree
      chain/
        files/floor12.txt  (3 bytes, from oslo)
        files/floor4.txt  (2 bytes, from oslo)
        files/floorG.txt  (2 bytes, from oslo)
      properties/oslo/
        files/floor1.txt  (2 bytes, from oslo)
        files/floor3.txt  (2 bytes, from oslo)
        files/floorg.txt  (2 bytes, from oslo)
      properties/rome/
        files/floor1.txt  (2 bytes, from rome)
        files/floor3.txt  (2 bytes, from rome)
        files/floorg.txt  (2 bytes, from rome)

    Exceptions
      floor1.txt
        properties/oslo keeps its marked file
        properties/rome keeps its marked file
      floor3.txt
        properties/oslo keeps its marked file
        properties/rome keeps its marked file
      floorg.txt
        properties/oslo keeps its marked file
        properties/rome keeps its marked file

    Before: 12 files in 2 hotels, 26 bytes
    After:  9 copies and 0 hiding markers, 19 bytes

    """
  with_sites(two_regions, "*,floor[1-3g].txt", files, () => {
    expect run_command(command) == CommandResult { stdout }
  })
}

test "a padded wildcard marks the folders that it matches" with scenarios {
  files = [
    ("staff-a/rota", "Monday\n"),
    ("staff-b/keys/door", "1234\n"),
    ("staff-c/rota", "Friday\n"),
    ("staff-ab/rota", "Sunday\n"),
  ]
  stdout = """
    New tree
      chain/
        files/staff-ab/rota  (7 bytes, from oslo)
        files/staff-c/rota  (7 bytes, from oslo)
      properties/oslo/
        files/staff-a/rota  (7 bytes, from oslo)
        files/staff-b/keys/door  (5 bytes, from oslo)
      properties/rome/
        files/staff-a/rota  (7 bytes, from rome)
        files/staff-b/keys/door  (5 bytes, from rome)

    Exceptions
      staff-a/rota
        properties/oslo keeps its marked file
        properties/rome keeps its marked file
      staff-b/keys/door
        properties/oslo keeps its marked file
        properties/rome keeps its marked file

    Before: 8 files in 2 hotels, 52 bytes
    After:  6 copies and 0 hiding markers, 38 bytes

    """
  with_sites(two_regions, "*, staff-[ab]/ ", files, () => {
    expect run_command(command) == CommandResult { stdout }
  })
}

test "a path with many stars is matched" with scenarios {
  long = "a".repeat(60)
  files = [(long[..], "1\n"), ("aaaaaaaaaaaaaaaaaaaab", "2\n")]
  stdout = """
    New tree
      chain/
        files/{long}  (2 bytes, from oslo)
      properties/oslo/
        files/aaaaaaaaaaaaaaaaaaaab  (2 bytes, from oslo)
      properties/rome/
        files/aaaaaaaaaaaaaaaaaaaab  (2 bytes, from rome)

    Exceptions
      aaaaaaaaaaaaaaaaaaaab
        properties/oslo keeps its marked file
        properties/rome keeps its marked file

    Before: 4 files in 2 hotels, 8 bytes
    After:  3 copies and 0 hiding markers, 6 bytes

    """
  with_sites(two_regions, "*,*a*a*a*a*a*a*a*a*a*a*a*a*a*a*a*b", files, () => {
    expect run_command(command) == CommandResult { stdout }
  })
}

test "a question mark is no wildcard, and nor is a star in a property's name" with scenarios {
  (marks, message) = each(
    ("*,*.pem\n*,floor?.txt", `line 3: "floor?.txt" matches no file of "*"`),
    ("os*,*.pem", `line 2: "*.pem" matches no file of "os*"`),
  )
  with_sites(two_regions, marks, [("key.pem", "key\n"), ("floor1.txt", "1\n")], () => {
    names = io.list_names(".")
    expect run_command("{command}{each("", " --out layers")}")
      == CommandResult { exit_code: 1, stderr: "hoist: marks.csv: {message}\n" }
    expect io.list_names(".") == names
  })
}
