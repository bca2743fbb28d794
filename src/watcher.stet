// Runs a round whenever files have changed, until the task is canceled.
import file_watch
import io
import system
import tasks
import unix
import ./drafts
import ./exclusions { Exclusions }
import ./round { Round }

// A save, or a checkout, is a burst of changes, and is best read once it's over.
const quiet_time = 200ms
const longest_burst = 2s

// A full disk or a locked file can come right without any change being reported.
const retry_time = 10s

pub data FolderGone {}

pub FolderGone is Shown {
  fn text(self) -> LogLine { "the folder was moved or removed" }
}

type Watcher {
  watch: file_watch.TreeWatch,
  exclusions: Exclusions,
  // What the next round has to read: all that the last one found, and all that has changed since.
  // No contents are kept between rounds, since another command may run in between.
  paths: Set<Text> = Set.of([""]),
  // What the last round listed, so that each concern is printed only when it comes up.
  concerns: Set<Text> = Set(),
  should_retry: Bool = false,
}

pub fn run(top: Path, folder: io.Folder) {
  // The watch begins before the first round, so that no save can fall between the two.
  exclusions = Exclusions.load(folder)
  watch = file_watch.watch_tree_filtered(top, [], (name, is_folder) => {
    exclusions.skips(system.decode_file_name(name), is_folder)
  })

  var watcher = Watcher { watch, exclusions }
  Console.print("Watching for edits.")
  while not tasks.is_canceled() {
    watcher.run_round(folder) catch io.Error(e) {
      if tasks.is_canceled() { return }
      watcher.announce(["Nothing can spread for now: {e}"])
      watcher.should_retry = true
    }

    watcher.wait_for_work()
  }
}

fn Watcher.run_round(edit self, folder: io.Folder) {
  exclusions = Exclusions.load(folder)
  if exclusions.source != @exclusions.source {
    @exclusions = exclusions
    @watch.rescan()
  }

  round = Round.run(folder, @paths.keys(), none)
  @paths = round.survey.paths()
  @should_retry = not round.survey.problems.is_empty()
  for event in round.events { Console.print(event) }
  @announce(round.concerns())
}

fn Watcher.announce(edit self, concerns: [Text]) {
  for concern in concerns {
    if not @concerns.has(concern) { Console.print(concern) }
  }

  @concerns = Set.of(concerns)
}

fn Watcher.wait_for_work(edit self) {
  if not @wait_for_change(if @should_retry { retry_time } else { forever }) { return }

  start = Clock.monotonic()
  while Clock.monotonic() - start < longest_burst and @wait_for_change(quiet_time) {}
}

// Returns false if nothing that matters changed in that time.
fn Watcher.wait_for_change(edit self, time: Duration) -> Bool {
  tasks.limit_waits(time, () => {
    loop {
      changes = @watch.next_skipping((name, is_folder) => {
        @exclusions.skips(system.decode_file_name(name), is_folder)
      }) else return false

      var matters = false
      for change in changes {
        if @note(change) { matters = true }
      }

      if matters { return true }
    }
  })
}

// Returns whether the change calls for a round.
fn Watcher.note(edit self, change: unix.Change) -> Bool {
  path = system.decode_file_name(change.name)
  match change.kind {
    :watch_ended => fail FolderGone {}
    :written => return false  // The file is read once it's closed.
    :events_lost => @paths.add("")
    :created | :removed | :closed_after_write | :metadata_changed => @paths.add(path)
    :moved_away | :moved_here | :unreadable => @paths.add(path)
  }

  // Otherwise the drafts of an update that keeps failing would set off one round after another.
  not drafts.is_draft(path)
}
