// These tests run the real main on names whose accents are stored in two ways, on a simulated
// machine.
import io
import server/scenarios { CommandResult, run_command, write_file }
import ./main

const command = "sites --hotels hotels.csv --marks marks.csv"

// An é as one character, and as an e with a combining accent.
const one = "\u{e9}"
const two = "e\u{301}"

// The lists are given as their rows, and each file by its name within sites/.
fn with_files(hotels: Str, marks: Str, files: [(Text, Str)], scene: fn()) {
  scenarios.run(main.main, autostart: false, () => {
    write_file("hotels.csv", "property,region\n{hotels}")
    write_file("marks.csv", "property,path\n{marks}")
    for (name, text) in files { write_file("sites/{name}", text) }
    scene()
  })
}

test "a row marks a name whose accent is stored another way, and the copy keeps that name"
    with scenarios {
  files: List<(Text, Str)> = [
    ("a/cl{one}.pem", "key\n"),
    ("b/cl{two}.pem", "key\n"),
    ("c/cl{two}.pem", "key\n"),
    ("d/cl{two}.pem", "key\n"),
  ]
  stdout = """
    New tree
      properties/a/
        files/cl{one}.pem  (4 bytes, from a)
      properties/b/
        files/cl{two}.pem  (4 bytes, from b)
      properties/c/
        files/cl{two}.pem  (4 bytes, from c)
      properties/d/
        files/cl{two}.pem  (4 bytes, from d)

    Exceptions
      cl{two}.pem
        properties/b keeps its marked file
        properties/c keeps its marked file
        properties/d keeps its marked file
      cl{one}.pem
        properties/a keeps its marked file

    Before: 4 files in 4 hotels, 16 bytes
    After:  4 copies and 0 hiding markers, 16 bytes
    Built layers

    """
  with_files("a,north\nb,north\nc,north\nd,north\n", "*,cl{one}.pem\n", files, () => {
    expect run_command("{command} --out layers") == CommandResult { stdout }
    built = io.walk("layers", _ => true).filter(entry => entry.stat.kind is :file)
    expect built.map(entry => copy entry.name)
      == files.map(((name, _)) => "properties/{name.replace("/", "/files/")}")
  })
}

test "a row with a combining accent marks a name without one" with scenarios {
  files: List<(Text, Str)> = [
    ("lyon/cl{one}.pem", "key\n"),
    ("nice/cl{one}.pem", "key\n"),
    ("paris/cl{one}.pem", "key\n"),
  ]
  stdout = """
    New tree
      regions/north/
        files/cl{one}.pem  (4 bytes, from nice)
      properties/lyon/
        files/cl{one}.pem  (4 bytes, from lyon)

    Exceptions
      cl{one}.pem
        properties/lyon keeps its marked file, but unmarked files with the same bytes are shared

    Before: 3 files in 3 hotels, 12 bytes
    After:  2 copies and 0 hiding markers, 8 bytes

    """
  with_files("lyon,north\nnice,north\nparis,north\n", "lyon,cl{two}.pem\n", files, () => {
    expect run_command(command) == CommandResult { stdout }
  })
}

test "folders and wildcards match either way too" with scenarios {
  files: List<(Text, Str)> = [
    ("lyon/priv{one}/wifi.txt", "wifi\n"),
    ("lyon/photos/{one}t{one}-2.jpg", "two\n"),
    ("lyon/prive/help.txt", "help\n"),
    ("nice/priv{two}/wifi.txt", "wifi\n"),
    ("nice/photos/{two}t{two}-2.jpg", "two\n"),
    ("nice/prive/help.txt", "help\n"),
    ("paris/priv{two}/wifi.txt", "wifi\n"),
    ("paris/photos/{two}t{two}-2.jpg", "two\n"),
    ("paris/prive/help.txt", "help\n"),
  ]
  stdout = """
    New tree
      regions/north/
        files/prive/help.txt  (5 bytes, from lyon)
      properties/lyon/
        files/photos/{one}t{one}-2.jpg  (4 bytes, from lyon)
        files/priv{one}/wifi.txt  (5 bytes, from lyon)
      properties/nice/
        files/photos/{two}t{two}-2.jpg  (4 bytes, from nice)
        files/priv{two}/wifi.txt  (5 bytes, from nice)
      properties/paris/
        files/photos/{two}t{two}-2.jpg  (4 bytes, from paris)
        files/priv{two}/wifi.txt  (5 bytes, from paris)

    Exceptions
      photos/{two}t{two}-2.jpg
        properties/nice keeps its marked file
        properties/paris keeps its marked file
      photos/{one}t{one}-2.jpg
        properties/lyon keeps its marked file
      priv{two}/wifi.txt
        properties/nice keeps its marked file
        properties/paris keeps its marked file
      priv{one}/wifi.txt
        properties/lyon keeps its marked file

    Before: 9 files in 3 hotels, 42 bytes
    After:  7 copies and 0 hiding markers, 32 bytes

    """
  with_files(
    "lyon,north\nnice,north\nparis,north\n",
    "*,priv{one}/\n*,*{one}t{one}-[1-3].jpg\n",
    files,
    () => { expect run_command(command) == CommandResult { stdout } },
  )
}

test "a wildcard still covers the letter before a combining accent" with scenarios {
  files: List<(Text, Str)> = [
    ("lyon/caf{two}.html", "menu\n"),
    ("lyon/caf{one}.pdf", "card\n"),
    ("nice/caf{two}.html", "menu\n"),
    ("nice/caf{one}.pdf", "card\n"),
  ]
  stdout = """
    New tree
      regions/north/
        files/caf{one}.pdf  (5 bytes, from lyon)
      properties/lyon/
        files/caf{two}.html  (5 bytes, from lyon)
      properties/nice/
        files/caf{two}.html  (5 bytes, from nice)

    Exceptions
      caf{two}.html
        properties/lyon keeps its marked file
        properties/nice keeps its marked file

    Before: 4 files in 2 hotels, 20 bytes
    After:  3 copies and 0 hiding markers, 15 bytes

    """
  with_files("lyon,north\nnice,north\n", "*,cafe*\n", files, () => {
    expect run_command(command) == CommandResult { stdout }
  })
}

test "the two spellings are still two paths" with scenarios {
  files: List<(Text, Str)> = [
    ("lyon/caf{one}.html", "menu\n"),
    ("nice/caf{one}.html", "menu\n"),
    ("brest/caf{two}.html", "menu\n"),
    ("nantes/caf{two}.html", "menu\n"),
  ]
  stdout = """
    New tree
      regions/east/
        files/caf{one}.html  (5 bytes, from lyon)
      regions/west/
        files/caf{two}.html  (5 bytes, from brest)

    No exceptions

    Before: 4 files in 4 hotels, 20 bytes
    After:  2 copies and 0 hiding markers, 10 bytes

    """
  with_files("lyon,east\nnice,east\nbrest,west\nnantes,west\n", "", files, () => {
    expect run_command(command) == CommandResult { stdout }
  })
}

test "a row without the accent covers neither spelling" with scenarios {
  files: List<(Text, Str)> = [("lyon/cl{one}.pem", "key\n"), ("nice/cl{two}.pem", "key\n")]
  stderr = "hoist: marks.csv: line 2: \"cle.pem\" matches no file of \"*\"\n"
  with_files("lyon,north\nnice,north\n", "*,cle.pem\n", files, () => {
    expect run_command(command) == CommandResult { exit_code: 1, stderr }
  })
}

test "a mark covers an inherited file either way" with scenarios {
  files: List<(Text, Str)> = [
    ("chain/.keep", ""),
    ("regions/north/files/cl{two}.pem", "key\n"),
    ("properties/lyon/.keep", ""),
    ("properties/nice/.keep", ""),
    ("properties/paris/.keep", ""),
  ]
  stdout = """
    New tree
      regions/north/
        files/cl{two}.pem  (4 bytes, from lyon)
      properties/nice/
        files/cl{two}.pem  (4 bytes, from nice)

    Exceptions
      cl{two}.pem
        properties/nice keeps its marked file, but unmarked files with the same bytes are shared

    Changes
      + properties/nice/files/cl{two}.pem

    Before: 1 copy and 0 hiding markers, 4 bytes
    After:  2 copies and 0 hiding markers, 8 bytes

    """
  with_files("lyon,north\nnice,north\nparis,north\n", "nice,cl{one}.pem\n", files, () => {
    expect run_command("{command} --layered hotels.csv") == CommandResult { stdout }
  })
}
