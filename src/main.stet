// hoist SITES --hotels FILE
//
// Exits with 1 if it couldn't do the job, and with 2 for a wrong command line.
import cli
import io
import system
import ./hierarchy
import ./problem { Problem }
import ./sites

// Splits hotels' copied sites into chain, region and property layers. SITES has a folder for each
// property.
data Options {
  sites: cli.File,
  hotels: cli.File,  // a CSV file with the columns property and region
}

Options is cli.Cli { sites as "SITES", hotels as "--hotels FILE" }

fn read_hierarchy(file: cli.File) -> List<hierarchy.Region> {
  text = io.read_text(file.path())
  hierarchy.parse(text) catch e { fail Problem { message: "{file.path()}: {e}" } }
}

fn run(options: Options) {
  listed = read_hierarchy(options.hotels)
  chain = sites.read(io.Folder.open_to_read(options.sites.path()), listed)
  io.write_stdout("{chain.file_count()} files, {chain.byte_count()} bytes\n")
}

fn main() -> u8 {
  options = cli.read<Options>("hoist") catch e { return cli.report(e) }
  run(options) catch e {
    message = match e {
      Problem(problem) => problem.message
      io.Error(error) => error.unquoted()
    }

    return io.report(1, "hoist: {system.unquoted_line(message)}")
  }

  0
}
