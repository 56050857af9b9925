// hoist SITES --hotels FILE [--marks FILE] [--layered FILE] [--out FOLDER]
//
// Exits with 1 if it couldn't do the job, and with 2 for a wrong command line.
import cli
import error
import io
import ./builder
import ./chain { Chain }
import ./destination
import ./hierarchy
import ./layered
import ./marks
import ./planner
import ./preview
import ./problem { Problem }
import ./rules
import ./sites
import ./ways { Purpose }

// Splits hotels' copied sites into chain, region and property layers. SITES has a folder for each
// property, or with --layered, is a layered tree.
data Options {
  sites: cli.File,
  hotels: cli.File,  // a CSV file with the columns property and region
  marks: cli.File?,  // a CSV file with the columns property and path, of files not to share
  // plan again from a layered tree, which the server uses with this list of hotels
  layered: cli.File?,
  out: cli.File?,  // after the preview, build the tree in this new folder
}
  where layered is none or marks is not none,
    "--layered needs --marks, since a tree doesn't remember its marks"

Options is cli.Cli {
  sites as "SITES",
  hotels as "--hotels FILE",
  marks as "--marks FILE",
  layered as "--layered FILE",
  out as "--out FOLDER"
}

// Passes the file's text to `use_text`, and adds the file's name to any mistake that's found in it.
fn with_text_of<T: Owned, E: Shown>(file: cli.File, use_text: fn(Str) -> T fails E) -> T {
  text = io.read_text(file.path())
  use_text(text) catch e { fail Problem { message: "{file.path()}: {e}" } }
}

fn read_hotels(file: cli.File) -> List<hierarchy.Region> {
  with_text_of(file, text => hierarchy.parse(text))
}

// Reads the listed hotels' sites, and marks their files.
fn read_chain(
  options: Options,
  sites_folder: io.Folder,
  listed: [hierarchy.Region],
  purpose: Purpose,
) -> Chain {
  claim if succeeds {
    (result.layered is none) == (options.layered is none) and rules.has_old_sites(result)
  }

  var chain = if options.layered is some(file) {
    layered.read(sites_folder, read_hotels(file), listed, purpose)
  } else {
    sites.read(sites_folder, listed, purpose)
  }

  if options.marks is some(file) {
    with_text_of(file, text => marks.apply(marks.parse(text), edit chain))
  }

  chain
}

fn run(options: Options) {
  // A preview builds nothing.
  claim if options.out is none { builder.build never called }

  // The plan that's built is the planner's, for the chain that was read, and its preview has been
  // printed.
  claim before builder.build(built, used, _, _) {
    (any read_chain(_, _, _, _) returned found { identical(found, used) })
      and (any planner.make_plan(planned) returned made {
        identical(planned, used) and identical(made, built)
      })
      and any preview.render(shown, described) returned text {
        identical(shown, built)
          and identical(described, used)
          and any io.write_stdout(printed) returned _ { printed == text.bytes }
      }
  }

  // With --layered, that plan serves every hotel what the old tree does, even if it moves.
  claim before builder.build(built, used, _, _) { rules.serves_as_old_tree(built, used) }

  // A run that succeeds with --out has built the tree.
  claim if succeeds and options.out is not none { builder.build returned _ }
  claim never uses files except [files.read, builder.build]

  // Of several mistakes, the first that's met here is the one that's named.
  sites_folder = io.Folder.open_to_read(options.sites.path())
  if options.out is some(out) { destination.check_name(out.path(), options.sites.path()) }
  listed = read_hotels(options.hotels)
  purpose: Purpose = if options.out is some(out) {
    :build(destination.check_folder_above(out.path(), "{out.setting().parent_folder()}"))
  } else {
    :preview
  }

  chain = read_chain(options, sites_folder, listed, purpose)
  plan = planner.make_plan(chain)
  io.write_stdout(preview.render(plan, chain))
  if options.out is some(out) {
    builder.build(plan, chain, sites_folder, out.path())
    io.write_stdout("Built {out.path()}\n") catch e {
      problem.warn("built {out.path()}, but couldn't print that: {e.unquoted()}")
    }
  }
}

fn main() -> u8 {
  // Once the tree is built, nothing makes the run look like a failure.
  claim if builder.build returned _ { result == 0 }

  options = cli.read<Options>("hoist", reject_repeats: true) catch e { return cli.report(e) }
  run(options) catch e {
    message = match e {
      Problem(failure) => failure.message
      io.Error(failure) => failure.unquoted()
      error.Error(failure) => failure.operator_message()
    }

    return io.report(1, problem.line_for(message))
  }

  0
}
