// Replaces a file that an editor may save at any moment, without losing that save.
//
// Editors take no lock, so checking a file and then renaming a new one over it could destroy a save
// that came in between. Here the new contents go in a draft, which trades places with the file in
// one step. What was in the file can then be checked at leisure, and put back if it has changed.
//
// A draft's name has the digests of the old and the new contents. So even after a crash, a draft
// that holds anything else is known to be someone's save, and is kept.
//
// Runs on different top folders can reach the same file, if one folder is inside the other. So they
// take turns in the file's own folder. The caller holds the top folder's lock.
import codec
import file_details
import io
import sha256

// A draft has this name while it's being written, and so may hold only a part of its contents.
const unfinished_name = ".passages-unfinished"
const draft_prefix = ".passages-draft-"

// Leaves room for the prefix and the digests in a name of 255 bytes.
const max_name_bytes = 150

// After this, the file is listed as busy, and is tried again in a later round.
const longest_wait = 10s

// Fails with :changed, and leaves the file as it is, unless it has the `expected` contents.
pub fn replace_file(folder: io.Folder, path: Str, expected: [u8], contents: [u8]) {
  // The new contents are all that's written, and they're durable before they take the file's place.
  claim never uses files except [
    files.read,
    io.Folder.is_open_for_writing,
    io.Folder.lock,
    io.Folder.stage,
    io.Folder.rename_new,
    trade_places,
    remove_unless_saved,
  ]
  claim before io.Folder.stage(_, _, data, _, _, durable, _) { data == contents and durable }
  claim before trade_places(_, target, draft, was) {
    target == path
      and was == expected
      and last io.Folder.stage(_, _, _, staged, _, _, _) returned _
      and last io.Folder.rename_new(_, from, to) returned _
      and from == staged
      and to == draft
  }

  claim if succeeds { trade_places returned _ }

  // No other run can take this draft for its own, or for a leftover.
  claim before io.Folder.stage(_, _, _, _, _, _, _) { has_locked_folder_of(path) }

  _lock = lock_folder_of(folder, path)
  metadata = file_details.metadata_in(folder, path) else fail folder.error(path, :changed)
  if (metadata.mode & 0o222) == 0 { fail folder.error(path, :denied) }

  (parent, name) = split(path)
  unfinished = "{parent}{unfinished_name}"
  digests = "{digest(expected)}-{digest(contents)}"
  draft = "{parent}{draft_prefix}{digests}-{name.first_bytes(max_name_bytes)}"
  {
    folder.stage(path, contents, at: unfinished)
    folder.rename_new(unfinished, draft)
    trade_places(folder, path, draft, expected)
  } catch e {
    // `e` is the failure to report. Whatever can't be removed now is found by a later survey.
    for leftover in [unfinished, draft] {
      _ = remove_unless_saved(folder, leftover) catch _ { false }
    }

    fail e
  }

  _ = remove_unless_saved(folder, draft)
}

fn trade_places(folder: io.Folder, path: Str, draft: Str, expected: [u8]) {
  // The file is only moved once it's been seen to have the expected contents.
  claim before io.Folder.swap(_, from, to, _) {
    from == draft and to == path and is_untouched(_, path, expected) returned true
  }

  claim before io.Folder.rename(_, from, to, _) {
    from == draft and to == path and last io.Folder.swap returned false
  }

  // It only succeeds if what was swapped out still had them, or if the disk can't swap.
  claim if succeeds {
    io.Folder.rename returned _
      or (io.Folder.swap returned true and last is_untouched(_, draft, expected) returned true)
  }

  if not is_untouched(folder, path, expected) { fail folder.error(path, :changed) }

  // On a disk that can't swap, such as NFS, the check above is the best that can be done.
  if not folder.swap(draft, path) { return folder.rename(draft, path) }

  if not is_untouched(folder, draft, expected) {
    _ = folder.swap(draft, path)
    fail folder.error(path, :changed)
  }
}

fn is_untouched(folder: io.Folder, path: Str, expected: [u8]) -> Bool {
  claim if succeeds and result {
    any io.Folder.read(_, name) returned found { name == path and found == expected }
  }

  folder.stat(path)?.kind == :file
    and folder.is_open_for_writing(path) != true
    and folder.read(path) == expected
}

pub fn is_draft(path: Str) -> Bool {
  name = split(path).1
  name == unfinished_name or name.starts_with(draft_prefix)
}

// Returns true if the draft at `path` holds, or is about to hold, something that a person saved.
pub fn holds_a_save(folder: io.Folder, path: Str) -> Bool {
  // It doesn't only if it's unfinished, or gone, or has the contents that its name says.
  claim if succeeds and not result {
    split(path).1 == unfinished_name
      or (any io.Folder.read(_, from) failed e { from == path and e.reason is :missing })
      or any io.Folder.read(_, from) returned found {
        from == path and split(path).1.contains(digest(found))
      }
  }

  name = split(path).1
  if name == unfinished_name { return false }
  if folder.is_open_for_writing(path) == true { return true }

  contents = folder.read(path) catch io.Error { reason: :missing, .. } { return false }
  not name.contains(digest(contents))
}

// Removes a draft unless it holds a save, and returns whether it's gone.
pub fn clear_away(folder: io.Folder, path: Str) -> Bool {
  claim never uses files except [files.read, io.Folder.lock, remove_unless_saved]

  // A draft that another run is still using is never removed.
  claim before io.Folder.remove(_, _, _) { has_locked_folder_of(path) }

  _lock = lock_folder_of(folder, path)
  remove_unless_saved(folder, path)
}

fn remove_unless_saved(folder: io.Folder, path: Str) -> Bool {
  claim never uses files except [holds_a_save, io.Folder.remove]
  claim before io.Folder.remove(_, removed, _) { last holds_a_save(_, removed) returned false }

  if holds_a_save(folder, path) { return false }
  folder.remove(path)
  true
}

// A run only ever waits for a folder below the one that it holds, so two can't wait for each other.
fn lock_folder_of(folder: io.Folder, path: Str) -> io.Lock? {
  parent = split(path).0
  if parent.is_empty() { return none }
  folder.subfolder(parent.trim_suffix("/")).lock(longest_wait)
}

// The top folder is locked for the whole round.
spec fn has_locked_folder_of(path: Str) -> Bool {
  parent = split(path).0
  parent.is_empty() or any io.Folder.subfolder(_, name) returned opened {
    name == parent.trim_suffix("/") and any io.Folder.lock(locked, _, shared) returned _ {
      identical(locked, opened) and not shared
    }
  }
}

fn digest(contents: [u8]) -> Text { codec.hex(sha256.sha256(contents)[..16]) }

// Turns "a/b/c" into "a/b/" and "c".
fn split(path: Str) -> (Str, Str) {
  slash = path.find_last('/') else return ("", path)
  (path[..slash + 1], path[slash + 1..])
}
