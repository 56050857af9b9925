// These tests run the real main on a simulated machine.
import server/scenarios { CommandResult, main_host, run_command, write_file }

const command = "sites --hotels hotels.csv"

// A chain of five hotels, with a little of everything.
fn with_example(scene: fn()) {
  scenarios.run(main, autostart: false, () => {
    write_file(
      "hotels.csv",
      "property,region\noslo,north\nbergen,north\ntromso,north\nrome,south\nbari,south\n",
    )
    for hotel in ["oslo", "bergen", "tromso", "rome", "bari"] {
      write_file("sites/{hotel}/index.html", "Welcome")
      write_file("sites/{hotel}/wifi.txt", "guest")
    }

    for hotel in ["oslo", "bergen", "rome", "bari"] { write_file("sites/{hotel}/spa.html", "Spa") }
    for hotel in ["oslo", "bergen"] { write_file("sites/{hotel}/img/logo.svg", "fjord") }
    write_file("sites/tromso/img/logo.svg", "aurora")
    write_file("marks.csv", "property,path\nrome,wifi.txt\n")
    scene()
  })
}

const example_preview = """
  New tree
    chain/
      files/index.html  (7 bytes, from bergen)
      files/spa.html  (3 bytes, from bergen)
      files/wifi.txt  (5 bytes, from bergen)
    regions/north/
      files/img/logo.svg  (5 bytes, from bergen)
    properties/tromso/
      files/img/logo.svg  (6 bytes, from tromso)
      hidden/spa.html
    properties/rome/
      files/wifi.txt  (5 bytes, from rome)

  Exceptions
    img/logo.svg
      properties/tromso replaces the copy in regions/north
    spa.html
      properties/tromso hides the copy in chain
    wifi.txt
      properties/rome keeps its marked file, but unmarked files with the same bytes are shared

  Before: 17 files in 5 hotels, 88 bytes
  After:  6 copies and 1 hiding marker, 31 bytes

  """

fn refusal(message: Str) -> CommandResult {
  CommandResult { exit_code: 1, stderr: "hoist: {message}\n" }
}

test "the preview shows the tree, the exceptions and the saving" with scenarios {
  with_example(() => {
    expect run_command("{command} --marks marks.csv") == CommandResult { stdout: example_preview }
  })
}

test "the list of hotels has to match the folders" with scenarios {
  with_example(() => {
    write_file("sites/.git/HEAD", "")
    write_file("sites/README", "")
    expect run_command(command).exit_code == 0

    write_file("sites/pisa/index.html", "Welcome")
    expect run_command(command) == refusal("sites/pisa isn't in the list of hotels")

    write_file("other/pisa/index.html", "Welcome")
    write_file("other.csv", "property,region\npisa,south\nsiena,south\n")
    expect run_command("other --hotels other.csv") == refusal("other/siena: no such file or folder")
  })
}

test "a mistake in the list names its file and line" with scenarios {
  with_example(() => {
    write_file("hotels.csv", "property,region\noslo,north\noslo,south\n")
    expect run_command(command) == refusal("hotels.csv: line 3: oslo is listed twice")
    write_file("hotels.csv", "property,region\noslo\n")
    expect run_command(command)
      == refusal("hotels.csv: a row has a different number of cells than the header, on line 2")
  })
}

test "a mistaken mark names its file and line" with scenarios {
  with_example(() => {
    write_file("marks.csv", "property,path\noslo,wifi.txt\ntromso,spa.html\n")
    expect run_command("{command} --marks marks.csv")
      == refusal(`marks.csv: line 3: "spa.html" matches no file of "tromso"`)
  })
}

test "a file that can't be read stops the run" with scenarios {
  with_example(() => {
    main_host().edit_disk(disk => { disk.denied = ["sites/rome/spa.html"] })
    expect run_command(command) == refusal("sites/rome: access is denied")
  })
}

test "a wrong command line exits with 2" with scenarios {
  with_example(() => { expect run_command("sites").exit_code == 2 })
}
