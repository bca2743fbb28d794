// The watcher, and commands that run beside it.
import server/scenarios {
  HostProcess, main_host, remove_file, run_command, start_command, wait, write_file,
}
import ./helpers/listings { conflict_listing, forgot_the_leak }
import ./helpers/machine { all_say, first, marked, memory_has, save, says, with_documents }
import ./helpers/wordings { leaked, mended, secret }

fn with_watcher(scene: fn(HostProcess)) {
  with_documents(() => {
    watcher = start_command("watch")
    wait(1s)
    scene(watcher)
    watcher.signal(:term)
    expect watcher.wait_for_exit(1s) == 143
  })
}

fn write_and_wait(path: Str, contents: Str) {
  write_file(path, contents)
  wait(1s)
}

fn save_and_wait(path: Str, wording: Str) { write_and_wait(path, marked(path, wording)) }

test "the watcher spreads an edit from any file, and fills in a new copy" with scenarios {
  with_watcher(_ => {
    save_and_wait("docs/b.md", "get node 20/run it/")
    expect all_say("get node 20/run it/")
    save_and_wait("src/c.c", "get node 20/run it twice/")
    expect all_say("get node 20/run it twice/")
    save_and_wait("new/deep/d.md", "")
    expect says("new/deep/d.md", "get node 20/run it twice/")
  })
}

test "a new wording waits in a copy that the watcher found gone" with scenarios {
  with_watcher(_ => {
    remove_file("a.md")
    wait(1s)
    save_and_wait("a.md", "TODO/")
    expect says("a.md", "TODO/") and says("docs/b.md", first)
  })
}

test "the watcher spreads a save that removes the file for a moment" with scenarios {
  with_watcher(_ => {
    save("a.md~", first)
    remove_file("a.md")
    wait(100ms)
    save_and_wait("a.md", "get node 20/run it/")
    expect all_say("get node 20/run it/")
  })
}

test "the watcher lists a conflict once, and carries on after a choice" with scenarios {
  with_watcher(watcher => {
    save("a.md", "get node 20/run it/")
    save_and_wait("src/c.c", "get node 22/run it/")
    write_and_wait("unrelated", "hello")
    expect watcher.stdout() == "Watching for edits.\n{conflict_listing}"

    expect run_command("choose setup a.md").exit_code == 0
    save_and_wait("docs/b.md", "get node 20/run it twice/")
    expect all_say("get node 20/run it twice/")
  })
}

test "a conflict can be listed and resolved beside the watcher" with scenarios {
  with_watcher(_ => {
    save("a.md", "get node 20/run it/")
    save_and_wait("src/c.c", "get node 22/run it/")
    save_and_wait("docs/b.md", "get node 18/run it twice/")
    expect run_command("clashes setup").exit_code == 1
    expect run_command("resolve setup src/c.c").exit_code == 0
    wait(1s)
    expect all_say("get node 22/run it twice/")

    // An editor still has the version that lost, and its next edit doesn't bring that back.
    save_and_wait("a.md", "get node 20/run it/enjoy/")
    expect all_say("get node 22/run it twice/enjoy/")
  })
}

test "the watcher doesn't bring back what's forgotten beside it" with scenarios {
  with_watcher(_ => {
    for wording in [leaked, mended] { save_and_wait("a.md", wording) }
    save("docs/b.md", "{mended}enjoy/")
    wait(20ms * each(0..20))
    expect run_command("forget setup 2") == forgot_the_leak
    wait(1s)
    expect all_say("{mended}enjoy/") and not memory_has(secret)

    save_and_wait("src/c.c", leaked)
    expect says("a.md", "{mended}enjoy/") and not memory_has(secret)
  })
}

test "the watcher follows a change to what's ignored" with scenarios {
  with_watcher(_ => {
    write_and_wait(".passagesignore", "docs/")
    save_and_wait("a.md", "get node 20/run it/")
    expect says("docs/b.md", first)

    write_and_wait(".passagesignore", "")
    expect all_say("get node 20/run it/")
    save_and_wait("docs/b.md", "get node 20/run it twice/")
    expect all_say("get node 20/run it twice/")
  })
}

test "the watcher waits out a full disk" with scenarios {
  with_watcher(watcher => {
    save("a.md", "get node 20/run it/")
    main_host().edit_disk(disk => disk.free_bytes = 0)
    wait(30s)
    expect says("docs/b.md", first)
    expect watcher.stdout().count("Nothing can spread for now") == 1

    main_host().edit_disk(disk => disk.free_bytes = 1_000_000)
    wait(11s)
    expect all_say("get node 20/run it/")
  })
}

test "a file that's saved all the time doesn't keep an edit from spreading" with scenarios {
  with_watcher(_ => {
    save("a.md", "get node 20/run it/")
    for count in 0..30 {
      write_file("log", "{count}")
      wait(100ms)
    }

    expect all_say("get node 20/run it/")
  })
}

test "three writers and two watchers can work at once" with scenarios {
  with_watcher(_ => {
    save_and_wait("a.md", "ann/bob/cy/")
    second = start_command("watch")
    gap = 10ms * each(0..40)
    save("a.md", "Ann/bob/cy/")
    wait(gap)
    save("docs/b.md", "ann/Bob/cy/")
    wait(gap)
    save("src/c.c", "ann/bob/Cy/")
    wait(3s)
    expect all_say("Ann/Bob/Cy/")
    second.signal(:kill)
  })
}
