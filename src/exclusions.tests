import system { FakeDisk }

with Fs, Disk, FileInfo, FileControl = FakeDisk.new()

const patterns: List<Text> = ["*", "*/", ".*", "/.*", "*.md", "a.*", "**/*", ".git", "node_modules"]

const always_skipped: List<Text> = [
  ".git/a.md", ".svn/a.md", "web/node_modules/a.md", "a.md~", ".a.md.swp", "a.md.orig", "a.patch",
]

fn exclusions_with(name: Str, rules: Str) -> Exclusions {
  folder = io.Folder.open_to_edit(".")
  folder.save(name, rules)
  Exclusions.load(folder)
}

test "no rules for git bring back a backup or another program's store" {
  rules = "{each("", "!")}{each(patterns)}\n{each("", "!")}{each(patterns)}\n"
  exclusions = exclusions_with(".gitignore", rules)
  expect always_skipped.all(path => exclusions.skips(path, is_folder: false))
}

test "a rule means the same however its file begins and its lines end" {
  (start, ending) = (each("", "\u{feff}"), each("", "\n", "\r\n"))
  exclusions = exclusions_with(each(rule_files), "{start}site/{ending}")
  expect exclusions.skips("site/a.md", is_folder: false)
  expect not exclusions.skips("a.md", is_folder: false)
}

test ".passagesignore has the last word" {
  expect not exclusions_with(".passagesignore", "!*.patch").skips("a.patch", is_folder: false)
}
