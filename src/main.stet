// The command line. Exits with 0 if every copy is in step, with 1 if something needs the writer's
// attention, and with 2 if the command couldn't be carried out.
import cli
import io
import sockets
import tasks
import ./decision { Decision, Mistake }
import ./drafts
import ./memory { Memory }
import ./passage { Passage }
import ./report
import ./round { Round }
import ./watcher

// A document is written over only after the history has been saved, in the same round.
claim before drafts.replace_file(_, _, _, _) inside Round.finish {
  Memory.save returned _ and memory.make_durable returned _
}

// Only a memory that has had its forgotten lines masked is ever saved.
claim before Memory.save(saved, _, _) {
  last Memory.concealed returned concealed and identical(saved, concealed)
}

// There's no other way to change a file.
claim never uses files except [
  files.read,
  io.Folder.open_to_edit,
  io.Folder.lock,
  Memory.save,
  memory.make_durable,
  drafts.replace_file,
  drafts.clear_away,
]

// So what those two claim of a document holds for every one that's written.
claim never uses drafts.replace_file except [round.replace_document]
claim never uses round.replace_document except [Round.finish]

// Keeps marked passages identical across files, wherever they're edited.
data Options {
  folder: cli.File?,  // the top of the documents, if it isn't the current folder
  command: Command,
}

Options is cli.Cli { folder as "-C --folder FOLDER", command as "COMMAND" }

type Command =
  | watch  // spread each edit as it's saved, until stopped
  | sync  // spread the edits that have been made, once
  | status  // list the passages and what needs attention, and change nothing
  | show(label: Text)  // compare a passage's copies with its agreed wording
  | history(label: Text)  // print every wording that a passage has had
  | clashes(label: Text)  // list the lines and places where a passage's edits conflict
  | resolve(label: Text, answers: List<Text>)  // settle each clash with agreed, FILE or FILE,FILE
  | choose(label: Text, file: Text)  // give every copy the wording in FILE, or in FILE:LINE
  | keep(label: Text)  // give every copy the agreed wording
  | confirm(label: Text)  // let a return to an earlier wording spread
  | forget(label: Text, numbers: List<Int>)  // remove the wordings with those numbers in history

// How long an update that's under way has to finish, after a signal.
const grace = 10s

fn exit_code(concerns: [Text]) -> u8 {
  if concerns.is_empty() { 0 } else { 1 }
}

fn sync(folder: io.Folder, decision: Decision?) -> u8 {
  round = Round.run(folder, [""], decision)
  concerns = round.concerns()
  for text in round.events + concerns { Console.print(text) }
  exit_code(concerns)
}

fn status(round: Round) -> u8 {
  passages = round.survey.passages()
  if passages.is_empty() { Console.print("No marked passages were found.") }
  for label, copies in passages {
    Console.print(report.passage_status(label, round.memory.passages[label], copies))
  }

  for problem in round.survey.problems { Console.print(report.problem(problem)) }
  exit_code(round.concerns())
}

fn show(round: Round, label: Str) -> u8 {
  copies = round.copies_of(label)
  Console.print(report.comparison(round.memory.passages[label], copies))
  0
}

fn list_clashes(round: Round, label: Str) -> u8 {
  copies = round.copies_of(label)
  found = round.memory.passages[label].clashes(copies)
  Console.print(report.clash_list(found))
  if found.is_empty() { 0 } else { 1 }
}

// This needs no copy, so that a passage can be recovered after the last one is deleted.
fn history(memory: Memory, label: Str) -> u8 {
  passage = memory.passages.get(label)
    else fail Mistake { message: "no passage has had that label" }
  Console.print(report.history(passage))
  0
}

fn forget(folder: io.Folder, label: Str, numbers: [Int]) -> u8 {
  Round.forget(folder, label, numbers)
  for number in Set.of(numbers).keys().sorted() {
    Console.print("{label}: forgot wording {number}")
  }

  0
}

fn run(top: Path, command: Command) -> u8 {
  // The commands that only look change nothing.
  claim if command is :status | :show(_) | :history(_) | :clashes(_) {
    Memory.save never called and drafts.replace_file never called and drafts.clear_away never called
  }

  // Forgetting changes nothing but the memory.
  claim if command is :forget(_, _) {
    drafts.replace_file never called and drafts.clear_away never called
  }

  // Nothing is chosen, confirmed, resolved or forgotten for the writer.
  claim if command is not :choose(_, _) | :keep(_) { Passage.choose never called }
  claim if command is not :confirm(_) { Passage.confirm never called }
  claim if command is not :resolve(_, _) { Passage.resolve never called }
  claim if command is not :forget(_, _) { Passage.forget never called }

  folder = io.Folder.open_to_edit(top)
  match command {
    :watch => {
      watcher.run(top, folder)
      0
    }
    :sync => sync(folder, none)
    :status => status(Round.preview(folder))
    :show(label) => show(Round.preview(folder), label)
    :history(label) => history(Memory.load(folder), label)
    :clashes(label) => list_clashes(Round.preview(folder), label)
    :resolve(label, answers) => sync(folder, Decision { label, answer: :resolve(answers) })
    :choose(label, file) => sync(folder, Decision { label, answer: :choose(file) })
    :keep(label) => sync(folder, Decision { label, answer: :keep })
    :confirm(label) => sync(folder, Decision { label, answer: :confirm })
    :forget(label, numbers) => forget(folder, label, numbers)
  }
}

fn main() -> u8 {
  options = cli.read<Options>("passages") catch e { return cli.report(e) }
  top: Path = options.folder?.path() else "."
  (code, received) = sockets.until_signal([:int, :term, :hup], grace, () => {
    run(top, options.command) catch e {
      if tasks.is_canceled() { 2 } else { io.report(2, "passages: {e}") }
    }
  })

  if received is some(signal) { Signals.exit_with_signal(signal) }
  code
}
