// hoist SITES --hotels FILE [--marks FILE]
//
// Exits with 1 if it couldn't do the job, and with 2 for a wrong command line.
import cli
import io
import system
import ./chain { Chain }
import ./hierarchy
import ./marks
import ./planner
import ./preview
import ./problem { Problem }
import ./sites

// Splits hotels' copied sites into chain, region and property layers. SITES has a folder for each
// property.
data Options {
  sites: cli.File,
  hotels: cli.File,  // a CSV file with the columns property and region
  // a CSV file with the columns property and path, of files that are never shared
  marks: cli.File?,
}

Options is cli.Cli {
  sites as "SITES", hotels as "--hotels FILE", marks as "--marks FILE"
}

// Passes the file's text to `use_text`, and adds the file's name to any mistake that's found in it.
fn with_text_of<T: Owned, E: Shown>(file: cli.File, use_text: fn(Str) -> T fails E) -> T {
  text = io.read_text(file.path())
  use_text(text) catch e { fail Problem { message: "{file.path()}: {e}" } }
}

fn read_chain(options: Options) -> Chain {
  listed = with_text_of(options.hotels, text => hierarchy.parse(text))
  var chain = sites.read(io.Folder.open_to_read(options.sites.path()), listed)
  if options.marks is some(file) {
    with_text_of(file, text => marks.apply(marks.parse(text), edit chain))
  }

  chain
}

fn run(options: Options) {
  chain = read_chain(options)
  plan = planner.make_plan(chain)
  io.write_stdout(preview.render(plan, chain))
}

fn main() -> u8 {
  options = cli.read<Options>("hoist") catch e { return cli.report(e) }
  run(options) catch e {
    message = match e {
      Problem(problem) => problem.message
      io.Error(error) => error.unquoted()
    }

    return io.report(1, "hoist: {system.unquoted_line(message)}")
  }

  0
}
