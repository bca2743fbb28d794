// The files and folders that are never looked at or changed.
import glob
import io
import ./drafts
import ./memory

// These are read at the top of the folder only. A later rule overrides an earlier one.
const rule_files: List<Text> = [".gitignore", ".passagesignore"]

// Other programs' stores, and the copies that editors, merges and patches make of a document.
const usual_rules = """
  .git
  .hg
  .svn
  .jj
  node_modules
  *~
  [#]*#
  .#*
  .*.sw?
  *.kate-swp
  *___jb_*
  .goutputstream-*
  *.bak
  *.tmp
  *.orig
  *.rej
  *.diff
  *.patch
  """

pub type Exclusions { pub readonly source: Text, rules: glob.Gitignore }

pub fn Exclusions.load(folder: io.Folder) -> Exclusions {
  var source: Text = usual_rules
  for name in rule_files {
    contents = folder.read(name) catch e {
      // Git doesn't follow a .gitignore that's a link either.
      if e.reason is :missing or (e.reason is :link and name == ".gitignore") { continue }
      fail e
    }

    source.add("\n{contents.utf8_lossy()}")
  }

  Exclusions { source, rules: glob.parse_gitignore(source) }
}

pub fn Exclusions.skips(self, path: Str, is_folder: Bool) -> Bool {
  if path.is_empty() or rule_files.any(name => name == path) or drafts.is_draft(path) {
    return false
  }

  path.split('/').has(memory.folder_name) or @rules.ignores(path, is_folder)
}
