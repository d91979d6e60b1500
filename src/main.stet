// unpick: breaks the hard links that cross from one show's folder to another's.
import cli
import io
import ./options { Options }
import ./plan { Plan }
import ./report
import ./space
import ./survey

const could_not_start: u8 = 2

fn print_plan(options: Options, path: Path) -> u8 {
  claim never uses files except [files.read]

  root = io.Folder.open_to_read(path)
  plan = Plan.of(survey.linked_files(root, options.boundaries(path)))
  needs = space.needs(path, plan.splits)
  io.write_stdout(report.of_plan(plan, options.verbose) + report.of_space(needs))
  0
}

fn run(options: Options) -> u8 {
  match options.command {
    :plan(root) => print_plan(options, root.path())
  }
}

fn main() -> u8 {
  options = cli.read<Options>("unpick") catch e { return cli.report(e) }
  run(options) catch e { io.report(could_not_start, "unpick: {e}") }
}
