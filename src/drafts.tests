import system { FakeDisk }

fn disk_with_guide() -> FakeDisk {
  var disk = FakeDisk.new()
  disk.files["docs/guide"] = copy "old".bytes
  disk
}

with Fs, Disk, FileInfo, FileControl = disk_with_guide()

fn update(expected: Str = "old") {
  replace_file(io.Folder.open_to_edit("."), "docs/guide", expected, "new")
}

fn holds_only(contents: Str) -> Bool {
  io.list_names("docs") == ["guide"] and io.read_text("docs/guide") == contents
}

test "a file is replaced, and keeps its mode" {
  Fs.supports_swaps = each(true, false)
  file_details.chmod("docs/guide", 0o750)
  update()
  expect holds_only("new")
  expect file_details.metadata("docs/guide", false)?.mode == 0o750
}

test "a file that has changed since it was read is left alone" {
  Fs.supports_swaps = each(true, false)
  expect update("older") fails io.Error { reason: :changed, .. }
  expect holds_only("old")
}

test "a read-only file is left alone" {
  file_details.chmod("docs/guide", 0o444)
  expect update() fails io.Error { reason: :denied, .. }
  expect holds_only("old")
}

test "a file that was deleted isn't brought back" {
  io.remove("docs/guide")
  expect update() fails io.Error { reason: :changed, .. }
  expect io.list_names("docs") == []
}

test "a full disk leaves the old file and no draft" {
  Fs.free_bytes = 1
  expect update() fails io.Error { reason: :full, .. }
  expect holds_only("old")
}

test "a folder that another run has locked is left alone, along with that run's draft" {
  unfinished = "docs/{unfinished_name}"
  folder = io.Folder.open_to_edit(".")
  folder.save(unfinished, "another guide")
  lock = io.lock("docs/")
  expect update() fails io.Error { reason: :busy, .. }
  expect clear_away(folder, unfinished) fails io.Error { reason: :busy, .. }

  _ = take lock
  expect folder.exists(unfinished) and clear_away(folder, unfinished)
  update()
  expect holds_only("new")
}

test "a power cut leaves the old file or the new one, and drafts that can be cleared away" {
  Disk.power_loss_after = each(0..16)
  update() catch _ {}
  Disk.restart(each(0..6))
  Disk.power_loss_after = -1

  folder = io.Folder.open_to_edit("docs")
  for name in folder.list_names() {
    if is_draft(name) { expect clear_away(folder, name) }
  }

  expect holds_only("old") or holds_only("new")
}

test "a draft that holds someone's save is kept" {
  folder = io.Folder.open_to_edit("docs")
  draft = "{draft_prefix}{digest("old")}-{digest("new")}-guide"
  folder.save(draft, "saved at the last moment")
  expect not clear_away(folder, draft) and folder.exists(draft)
}
