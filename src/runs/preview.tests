// Runs that are about what the preview of full copies says.
import server/scenarios { CommandResult, run_command, write_file }
import ./example { example_preview, with_example }
import ./machine { Files, command, in_each, marks_command, with_sites }

test "the preview shows the tree, the exceptions and the saving" with scenarios {
  with_example(() => {
    expect run_command(marks_command) == CommandResult { stdout: example_preview }
  })
}

test "a region can hide the chain's copy or replace it, as a property can" with scenarios {
  north = "bergen,north bodo,north oslo,north"
  others = "rome,south cork,west riga,east"
  files = in_each("{north} {others}", [("index.html", "Welcome\n")])
    + in_each("{north} tromso,north", [("theme.css", "fjord blue\n")])
    + in_each(others, [("theme.css", "plain\n"), ("spa.html", "Spa\n")])
  stdout = """
    New tree
      chain/
        files/index.html  (8 bytes, from riga)
        files/spa.html  (4 bytes, from riga)
        files/theme.css  (6 bytes, from riga)
      regions/north/
        hidden/spa.html
        files/theme.css  (11 bytes, from bergen)
      properties/tromso/
        hidden/index.html

    Exceptions
      index.html
        properties/tromso hides the copy in chain
      spa.html
        regions/north hides the copy in chain
      theme.css
        regions/north replaces the copy in chain

    Before: 16 files in 7 hotels, 122 bytes
    After:  4 copies and 2 hiding markers, 29 bytes

    """
  with_sites("{north} tromso,north {others}", files, () => {
    expect run_command(command) == CommandResult { stdout }
  })
}

test "a tie goes to the first hotel by name, however a spreadsheet saved the list" with scenarios {
  files: Files = [
    ("README", "Ask the web team\n"),
    (".git/HEAD", "main\n"),
    ("bergen/terms.html", "2026 terms\n"),
    ("tromso/terms.html", "2026 terms\n"),
    ("bodo/terms.html", "2025\n"),
    ("oslo/terms.html", "2025\n"),
  ]
  stdout = """
    New tree
      regions/north/
        files/terms.html  (11 bytes, from bergen)
      properties/bodo/
        files/terms.html  (5 bytes, from bodo)
      properties/oslo/
        files/terms.html  (5 bytes, from oslo)

    Exceptions
      terms.html
        properties/bodo replaces the copy in regions/north
        properties/oslo replaces the copy in regions/north

    Before: 4 files in 4 hotels, 32 bytes
    After:  3 copies and 0 hiding markers, 21 bytes

    """
  rows = "north,90,tromso\r\n north ,40, oslo \r\n,,\r\n\r\nnorth,25,bodo\r\nnorth,60,bergen\r\n"
  with_sites("", files, () => {
    write_file("hotels.csv", "\u{feff}region,rooms,property\r\n{rows}")
    expect run_command(command) == CommandResult { stdout }
  })
}
