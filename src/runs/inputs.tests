// Runs that are about the command line, the list of hotels and the folder of sites.
import server/scenarios { CommandResult, main_host, run_command, write_file }
import ./example { with_example }
import ./machine { command, marks_command, refusal, write_hotels }

test "the list of hotels has to match the folders" with scenarios {
  with_example(() => {
    write_file("sites/.git/HEAD", "")
    write_file("sites/README", "")
    expect run_command(command).exit_code == 0

    write_file("sites/pisa/index.html", "Welcome")
    expect run_command(command) == refusal("sites/pisa isn't in the list of hotels")

    write_file("other/pisa/index.html", "Welcome")
    write_hotels("other.csv", "pisa,south siena,south")
    expect run_command("other --hotels other.csv") == refusal("other/siena: no such file or folder")
  })
}

test "a mistake in the list names its file and line" with scenarios {
  with_example(() => {
    write_hotels("hotels.csv", "oslo,north oslo,south")
    expect run_command(command) == refusal("hotels.csv: line 3: oslo is listed twice")
    write_hotels("hotels.csv", "oslo")
    expect run_command(command)
      == refusal("hotels.csv: a row has a different number of cells than the header, on line 2")
  })
}

test "a file that can't be read stops the run" with scenarios {
  with_example(() => {
    main_host().edit_disk(disk => { disk.denied = ["sites/rome/spa.html"] })
    expect run_command(command) == refusal("sites/rome: access is denied")
  })
}

test "a wrong command line exits with 2" with scenarios {
  with_example(() => { expect run_command("sites").exit_code == 2 })
}

test "an option that's given twice is refused, so that no list is dropped" with scenarios {
  with_example(() => {
    write_file("more.csv", "property,path\noslo,index.html\n")
    (option, value) = each(("--marks", "more.csv"), ("--hotels", "hotels.csv"), ("--out", "other"))
    expect run_command("{marks_command} --out new {option} {value}")
      == CommandResult { exit_code: 2, stderr: "hoist: {option} was given twice (see --help)\n" }
  })
}
