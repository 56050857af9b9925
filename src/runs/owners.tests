// Runs on sites that have other owners and groups.
import io
import server/scenarios { CommandResult, run_command }
import ../models/people { Label, label_of, root, set_label, staff, www_data }
import ./example { example_preview, with_example }
import ./machine { build_with_group, marks_command, refusal }

// Labels everything below sites/.
fn label_sites(folders: Label, files: Label) {
  for entry in io.walk("sites", _ => true) {
    set_label(entry.path, if entry.stat.kind is :folder { folders } else { files })
  }
}

test "sites that only the server's group can read are only built with that group" with scenarios {
  with_example(() => {
    files = each(Label { mode: 0o640, group: www_data }, Label { mode: 0o644 })
    label_sites(Label { mode: 0o750, group: www_data }, files)
    names = io.list_names(".")
    expect build_with_group(root) == refusal(
      "sites/bergen relies on its group, 33, and the tree's would be 0, so build as group 33"
    )
    expect io.list_names(".") == names

    expect build_with_group(www_data) == CommandResult { stdout: "{example_preview}Built new\n" }
    expect label_of("new/chain/files/index.html") == Label { mode: 0o640, group: www_data }
  })
}

test "another user's private file can be previewed, but not built" with scenarios {
  with_example(() => {
    set_label("sites/rome/wifi.txt", Label { mode: 0o600, user: www_data, group: www_data })
    expect build_with_group(root) == refusal(
      "sites/rome/wifi.txt relies on its owner, 33, and the tree's would be 0, so build as user 33"
    )
    expect run_command(marks_command) == CommandResult { stdout: example_preview }
  })
}

test "another group's right to write doesn't pass to the tree's group" with scenarios {
  with_example(() => {
    theirs = Label { mode: 0o664, user: www_data, group: staff }
    label_sites(Label { ..theirs, mode: 0o775 }, theirs)
    expect build_with_group(root).exit_code == 0
    expect label_of("new/chain/files/index.html") == Label { mode: 0o644 }
    expect label_of("new/properties/rome/files/wifi.txt") == Label { mode: 0o644 }
  })
}

test "what's closed to just another group isn't closed to the tree's" with scenarios {
  with_example(() => {
    label_sites(Label { mode: 0o705, group: staff }, Label { mode: 0o604, group: staff })
    expect build_with_group(www_data).exit_code == 0
    expect label_of("new/chain/files/index.html") == Label { mode: 0o644, group: www_data }
  })
}
