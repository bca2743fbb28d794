// The files and folders that are never looked at or changed.
import glob
import io
import ./drafts
import ./memory

// These are read at the top of the folder only.
const rule_files: List<Text> = [".gitignore", ".passagesignore"]

// Other programs' stores, and the copies that editors, merges and patches make of a document.
const usual_rules = """
  .git
  .hg
  .svn
  .jj
  node_modules
  *~
  [#]*#
  .#*
  .*.sw?
  *.kate-swp
  *___jb_*
  .goutputstream-*
  *.bak
  *.tmp
  *.orig
  *.rej
  *.diff
  *.patch
  """

pub type Exclusions { pub readonly source: Text, rules: glob.Gitignore }

pub fn Exclusions.load(folder: io.Folder) -> Exclusions {
  // Git doesn't follow a .gitignore that's a link either.
  for_git = read_rules(folder, ".gitignore") catch io.Error { reason: :link, .. } { "" }

  // A later rule overrides an earlier one, so a "!" that's meant for git can't bring back .git.
  source = [for_git, usual_rules, read_rules(folder, ".passagesignore")].join("\n")
  Exclusions { source, rules: glob.parse_gitignore(source) }
}

fn read_rules(folder: io.Folder, name: Str) -> Text {
  contents = folder.read(name) catch io.Error { reason: :missing, .. } { return "" }
  contents.utf8_lossy().trim_prefix("\u{feff}")
}

pub fn Exclusions.skips(self, path: Str, is_folder: Bool) -> Bool {
  if path.is_empty() or rule_files.any(name => name == path) or drafts.is_draft(path) {
    return false
  }

  path.split('/').has(memory.folder_name) or @rules.ignores(path, is_folder)
}
