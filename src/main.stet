// watch-budget FOLDER
//
// Surveys a tree, and prints which branches to watch and how often to rescan the rest.
import cli
import io
import ./report { report }
import ./survey { survey }

// Plans which branches of a tree to watch, and how often to rescan the rest.
data Options { root: cli.File }

Options is cli.Cli { root as "FOLDER" }

// Returns whether the survey was complete.
fn run(options: Options) -> Bool {
  found = survey(options.root.path())
  io.with_stdout(print => print(report(options.root.text(), found)))
  found.is_complete()
}

fn main() -> u8 {
  options = cli.read<Options>("watch-budget") catch e { return cli.report(e) }
  is_complete = run(options) catch e { return io.report(2, "watch-budget: {e}") }
  if is_complete {
    0
  } else {
    io.report(1, "watch-budget: errors left the survey incomplete")
  }
}
