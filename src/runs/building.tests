// Runs with --out: where the tree may go, and that it appears whole or not at all.
import file_details
import io
import server/scenarios {
  CommandResult, becomes_true, check_all_or_nothing, check_concurrent, read_file, run_command,
  set_disk_fault, start_command, write_file,
}
import ./example { example_preview, with_example }
import ./machine {
  Files, command, files_in, in_each, marks_command, refusal, with_sites, write_hotels,
}

test "a preview writes nothing, and a build adds just the tree that it showed" with scenarios {
  with_example(() => {
    before = files_in("")
    expect run_command(marks_command).exit_code == 0
    expect files_in("") == before

    expect run_command("{marks_command} --out new")
      == CommandResult { stdout: "{example_preview}Built new\n" }
    tree: Files = [
      ("new/chain/files/index.html", "Welcome"),
      ("new/chain/files/spa.html", "Spa"),
      ("new/chain/files/wifi.txt", "guest"),
      ("new/regions/north/files/img/logo.svg", "fjord"),
      ("new/properties/tromso/files/img/logo.svg", "aurora"),
      ("new/properties/tromso/hidden/spa.html", ""),
      ("new/properties/rome/files/wifi.txt", "guest"),
    ]
    expect files_in("") == (before + tree).sorted()
  })
}

test "no name is reserved, one hotel's file can be the others' folder, and a tree is built once"
    with scenarios {
  three = "bergen,north bodo,north oslo,north"
  files = in_each(three, [("menu/wine.html", "Red\n"), ("hidden/empty", "")])
    + in_each("tromso,north", [("menu", "Soup\n"), ("hidden/empty", "")])
  stdout = """
    New tree
      regions/north/
        files/hidden/empty  (0 bytes, from bergen)
        files/menu/wine.html  (4 bytes, from bergen)
      properties/tromso/
        files/menu  (5 bytes, from tromso)
        hidden/menu/wine.html

    Exceptions
      menu/wine.html
        properties/tromso hides the copy in regions/north

    Before: 8 files in 4 hotels, 17 bytes
    After:  3 copies and 1 hiding marker, 9 bytes
    Built layers

    """
  tree: Files = [
    ("properties/tromso/files/menu", "Soup\n"),
    ("properties/tromso/hidden/menu/wine.html", ""),
    ("regions/north/files/hidden/empty", ""),
    ("regions/north/files/menu/wine.html", "Red\n"),
  ]
  with_sites("{three} tromso,north", files, () => {
    expect run_command("{command} --out layers") == CommandResult { stdout }
    expect files_in("layers") == tree
    expect run_command("{command} --out layers") == refusal("layers already exists")
    expect files_in("layers") == tree
  })
}

test "--out's name is checked before the list of hotels, and the folder above it before the sites"
    with scenarios {
  with_example(() => {
    write_hotels("hotels.csv", "oslo,north oslo,south")
    expect run_command("{command} --out marks.csv") == refusal("marks.csv already exists")
    expect run_command("{command} --out missing/new")
      == refusal("hotels.csv: line 3: oslo is listed twice")

    write_hotels("hotels.csv", "oslo,north")
    expect run_command("{command} --out missing/new")
      == refusal("missing/new: no such file or folder")
  })
}

test "the tree can't replace anything, or go among the sites" with scenarios {
  with_example(() => {
    write_file("old/keep.txt", "mine")
    before = files_in("")
    expect run_command("{command} --out old") == refusal("old already exists")
    expect run_command("{command} --out hotels.csv") == refusal("hotels.csv already exists")
    expect run_command("{command} --out sites/oslo/new")
      == refusal("sites/oslo/new is inside sites, which is never changed")
    expect files_in("") == before
  })
}

test "every layer gets a folder, even if it's empty" with scenarios {
  with_example(() => {
    expect run_command("{command} --out new").exit_code == 0
    expect io.list_names("new") == ["chain", "properties", "regions"]
    expect io.list_names("new/regions") == ["north", "south"]
    expect io.list_names("new/properties") == ["bari", "bergen", "oslo", "rome", "tromso"]
    expect io.list_names("new/properties/bari").is_empty()
  })
}

test "a build that can't be done changes nothing" with scenarios {
  with_example(() => {
    file_details.make_symlink("elsewhere", "dangling")
    before = files_in("")
    names = io.list_names(".")
    expect run_command("{command} --out {each("missing/new", "dangling")}").exit_code == 1
    expect files_in("") == before
    expect io.list_names(".") == names
  })
}

test "a site that holds a killed build's draft can't be built" with scenarios {
  with_example(() => {
    write_file("sites/oslo/.partial-tree-of-old/page.html", "Draft")
    names = io.list_names(".")
    expect run_command("{command} --out new").exit_code == 1
    expect io.list_names(".") == names
  })
}

test "a build has succeeded even if nobody reads its last line, as after `| head`" with scenarios {
  with_example(() => {
    set_disk_fault(:slow(1s))
    build = start_command("{marks_command} --out new")
    expect becomes_true(1s, () => build.stdout() == example_preview)
    build.close_output()
    expect build.wait_for_exit(10m) == 0
    expect build.stderr()
      == "hoist: built new, but couldn't print that: standard output: it's closed\n"
    expect read_file("new/chain/files/index.html") == "Welcome"
  })
}

test "a preview that can't be printed isn't built" with scenarios {
  with_example(() => {
    build = start_command("{command} --out new")
    build.close_output()
    expect build.wait_for_exit(10m) == 1
    expect files_in("new").is_empty()
  })
}

test "whatever fails, the tree appears whole or not at all" with scenarios {
  set_time_limit(300s)
  with_example(() => check_all_or_nothing("{command} --out new"))
}

test "two builds of one folder at once leave one whole tree" with scenarios {
  with_example(() => check_concurrent("{command} --out new", "{marks_command} --out new"))
}
