// What's remembered between runs, in a hidden folder at the top of the documents.
import bytes { Bytes }
import io
import ./passage { Passage }

pub const folder_name = ".passages"
const file_name = "{folder_name}/memory"

// By label. A passage is never forgotten, since its copies may come back.
pub data Memory { passages: Map<Text, Passage> = Map() }

Memory is Bytes { is_saved = true }

// What's saved reads back the same.
claim every memory: Memory { bytes.try_decode<Memory>(bytes.encode(memory)) == memory }

// Whether this has every wording that `earlier` had, apart from those that it had forgotten.
pub spec fn Memory.has_history_of(self, earlier: Memory) -> Bool {
  every label, was in earlier.passages {
    @passages.get(label) is some(passage) and passage.has_history_of(was)
  }
}

pub proof fn history_carries_on(first: Memory, second: Memory, third: Memory) {
  claim if second.has_history_of(first) and third.has_history_of(second) {
    third.has_history_of(first)
  }
}

// The files in which a copy of any passage was ever seen.
pub fn Memory.files(self) -> Set<Text> {
  var files = Set<Text>()
  for _, passage in @passages { files.extend(passage.files()) }
  files
}

// What may be saved of it.
pub fn Memory.concealed(self) -> Memory {
  claim result.has_history_of(self) and @has_history_of(result)
  claim every label, was in @passages {
    result.passages.get(label) is some(passage) and passage.is_concealed_from(was)
  }

  var concealed = copy self
  for _, edit passage in concealed.passages { passage.conceal() }
  concealed
}

pub data Damaged {}

pub Damaged is Shown {
  fn text(self) -> LogLine {
    ".passages/memory is damaged. Restore it, or remove it to start again from the files as they are"
  }
}

pub fn Memory.load(folder: io.Folder) -> Memory {
  // It starts afresh only if there's no file. It never takes a damaged one for none.
  claim if succeeds {
    (any io.Folder.read(_, name) returned saved {
      name == file_name and bytes.try_decode<Memory>(saved) == result
    })
      or (result.passages.is_empty()
        and any io.Folder.read(_, name) failed e { name == file_name and e.reason is :missing })
  }

  saved = folder.read(file_name) catch io.Error { reason: :missing, .. } { return Memory {} }
  memory = bytes.try_decode<Memory>(saved) else fail Damaged {}
  if not memory.passages.all((_, passage) => passage.is_sound()) { fail Damaged {} }
  memory
}

// `previous` is what's on the disk now. Most rounds change nothing, and so needn't wait for a sync.
pub fn Memory.save(self, folder: io.Folder, previous: Memory) {
  // Afterward the file has this memory, and that survives a power cut.
  claim if succeeds and self != previous {
    last io.Folder.save(_, name, data, _, durable) returned _
      and name == file_name
      and data == bytes.encode(self)
      and durable
  }

  claim before io.Folder.save(_, name, data, _, _) {
    name != file_name or data == bytes.encode(self)
  }

  // No document is touched.
  claim never uses files except [files.read, io.Folder.make_folders, io.Folder.save]
  claim before io.Folder.save(_, name, _, _, _) { name.starts_with(".passages/") }

  if self == previous { return }

  // It has text from files that others may not be allowed to read, and describes this checkout
  // only.
  if not folder.exists(file_name) {
    folder.make_folders(folder_name, mode: 0o700)
    folder.save("{folder_name}/.gitignore", "*\n")
  }

  folder.save(file_name, bytes.encode(self))
}

// An earlier run's save can be visible without having reached the disk, if that run was killed.
pub fn make_durable(folder: io.Folder) {
  claim if succeeds {
    any io.Folder.sync(_, name) returned _ { name == folder_name }
  }

  folder.sync(folder_name)
}
