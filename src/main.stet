// The command line. Exits with 0 if every copy is in step, with 1 if something needs the writer's
// attention, and with 2 if the command couldn't be carried out.
import cli
import io
import ./passage { Passage }
import ./report
import ./survey { Survey }

// Keeps marked passages identical across files, wherever they're edited.
data Options {
  folder: cli.File?,  // the top of the documents, if it isn't the current folder
  command: Command,
}

Options is cli.Cli { folder as "-C --folder FOLDER", command as "COMMAND" }

type Command =
  | status  // list the passages and what needs attention, and change nothing

fn status(folder: io.Folder) -> u8 {
  survey = Survey.of(folder, [""])
  var is_all_well = survey.problems.is_empty()
  for label, copies in survey.passages() {
    var passage = Passage()
    passage.reconcile(copies)
    Console.print(report.passage_status(label, passage, copies))
    if not report.is_in_step(passage, copies) { is_all_well = false }
  }

  for problem in survey.problems { Console.print(report.problem(problem)) }
  if is_all_well { 0 } else { 1 }
}

fn run(top: Path, command: Command) -> u8 {
  folder = io.Folder.open_to_edit(top)
  match command {
    :status => status(folder)
  }
}

fn main() -> u8 {
  options = cli.read<Options>("passages") catch e { return cli.report(e) }
  top: Path = options.folder?.path() else "."
  run(top, options.command) catch e { io.report(2, "passages: {e}") }
}
