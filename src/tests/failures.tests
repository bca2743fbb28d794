// A sync loses no save, whatever fails or runs at the same time.
import sim
import server/scenarios {
  CommandResult, check_concurrent, main_host, power_loss, read_file, run_command, start_command,
  write_file,
}
import ../drafts
import ../main { with_empty_folder }
import ./helpers/machine {
  all_say, document_contents, first, marked, save, says, with_agreed_documents,
}

test "damaged memory stops everything" with scenarios {
  with_agreed_documents(() => {
    write_file(".passages/memory", "nonsense")
    save("a.md", "new/")
    result = run_command("sync")
    expect result.exit_code == 2 and result.stderr.contains("is damaged")
    expect says("docs/b.md", first) and read_file(".passages/memory") == "nonsense"
  })
}

fn file_names() -> List<Text> {
  main_host()
    .edit_disk(disk => disk.files.keys())
    .filter(name => not name.starts_with(".passages/"))
}

test "whatever fails during a sync, the next one finishes it, and no draft stays" with scenarios {
  with_agreed_documents(() => {
    save("a.md", "get node 20/run it/")
    save("src/c.c", "get node 18/run it twice/")
    _ = simulate(() => run_command("sync"))
    expect run_command("sync").exit_code == 0
    expect all_say("get node 20/run it twice/")

    // If a run is killed just as it removes a draft, a power cut can bring that back, once.
    power_loss()
    expect run_command("sync") == CommandResult {}
    expect file_names().sorted() == ["a.md", "docs/b.md", "src/c.c"]
  })
}

test "a save at any moment of a sync is kept, inside the markers and outside" with scenarios {
  set_time_limit(120s)
  with_agreed_documents(() => {
    save("a.md", "get node 20/run it/")
    operation = each(1..=400)
    (_, saved) = sim.pause_at_file_operation(
      operation,
      1m,
      () => run_command("sync"),
      _ => write_file("docs/b.md", marked("docs/b.md", "get node 18/run it twice/") + ", really"),
    )

    if operation == 400 { expect saved is none }  // So no operation was left out.
    if saved is none { return }

    expect run_command("sync").exit_code == 0
    expect read_file("docs/b.md") == marked("docs/b.md", "get node 20/run it twice/") + ", really"
    expect says("a.md", "get node 20/run it twice/")
  })
}

test "two commands at once act as if one ran after the other" with scenarios {
  with_agreed_documents(() => {
    save("a.md", "get node 20/run it/")
    check_concurrent("sync", each("sync", "status", "choose setup docs/b.md"))
  })
}

// What a run on another top folder would find there. `status` waits while that folder is locked.
data Glimpse { files: Map<Text, List<u8>>, is_locked: Bool }

type DraftWork = update | failed_update | leftover

fn glimpse(folder: Str) -> Glimpse {
  other_run = start_command("-C {folder} status")
  is_locked = other_run.wait_for_exit(1s) is none
  other_run.signal(:kill)
  Glimpse { files: document_contents(), is_locked }
}

// Returns none if the sync has fewer file operations than that.
fn glimpse_of_sync(work: DraftWork, folder: Str, operation: Int) -> Glimpse? {
  var seen: Glimpse? = none
  with_empty_folder(() => {
    if work is :leftover {
      write_file("{folder}/.passages-unfinished", "half a guide")
    } else {
      save("{folder}/a.md", first)
      save("{folder}/b.md", "")
      if work is :failed_update { FileControl.swap_in.answer_next(:failed(:denied)) }
    }

    (result, paused) =
      sim.pause_at_file_operation(operation, 1m, () => run_command("sync"), _ => glimpse(folder))
    expect result.exit_code == if work is :failed_update { 1 } else { 0 }
    seen = paused
  })

  seen
}

// Two runs only mix up their drafts by bad luck, so this looks at the lock before every operation.
test "a folder stays locked from before its drafts are touched until they're finished with"
    with scenarios {
  set_time_limit(120s)
  (work, folder) = (each(DraftWork.all), each("docs", "."))
  var glimpses = List<Glimpse>()
  while glimpse_of_sync(work, folder, glimpses.size + 1) is some(seen) { glimpses.push(seen) }

  (before, after) = (glimpses[0].files, (try glimpses.last()).files)
  start = try glimpses.find_where(seen => seen.files != before)
  end = try glimpses.find_last_where(seen => seen.files != after)
  expect glimpses[start - 1..end + 1].all(seen => seen.is_locked)
  expect after.all((name, _) => not drafts.is_draft(name))

  // It's taken just once, so no other run can come between looking at a draft and removing it.
  expect not glimpses[0].is_locked
  expect glimpses.chunks_by(seen => seen.is_locked).count(run => run[0].is_locked) == 1
}

test "a save that a kill strands in a draft is listed, and never removed" with scenarios {
  with_agreed_documents(() => {
    draft = "docs/.passages-draft-0123-4567-b.md"
    save(draft, "saved at the last moment/")
    result = run_command("sync")
    expect result.exit_code == 1 and result.stdout.starts_with("{draft}: left alone: it has a save")
    expect says(draft, "saved at the last moment/") and all_say(first)
  })
}
