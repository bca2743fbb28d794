# passages

Keeps marked passages identical across guides and source comments. There's no master copy: edit
any of them, and the others follow, each in its own file's indentation and comment marks.

It runs on Linux. Build it with `stet build`, and put tmp/main on your PATH as `passages`.

## Marking copies

Put each copy between two marker lines with the same label. In `guide.md`:

    <!-- passage:begin setup -->
    Install Node 18.
    Run `make`.
    <!-- passage:end setup -->

In `build.py`:

    def build():
        # passage:begin setup
        # passage:end setup
        pass

Then run `passages watch` at the top of the documents. The empty copy is filled in, and from then
on each edit spreads as it's saved.

A copy's lines start with whatever is in front of its markers, such as `    # `, `// `, ` * ` or
`> `, and that's no part of the wording. If the marker's comment closes on its own line, as
`<!-- … -->` and `/* … */` do, the copy isn't commented. To get that with a line comment, add a word:
`# passage:begin setup bare`. A label is made of letters, digits, `-`, `_` and `.`.

## Commands

| Command | What it does |
|-|-|
| `passages watch` | Spreads each edit as it's saved, until it's stopped |
| `passages sync` | Does that once |
| `passages status` | Lists the copies and what needs attention |
| `passages show setup` | Compares the copies with the agreed wording |
| `passages history setup` | Prints every wording that the passage has had |
| `passages choose setup guide.md` | Gives every copy the wording in that file, or at `guide.md:1` |
| `passages keep setup` | Gives every copy the agreed wording |
| `passages confirm setup` | Lets a return to an earlier wording spread |

They can all run beside the watcher. Run them in the same top folder, or name it with `-C FOLDER`.
The exit code is 1 if `status`, or a command that updates files, leaves something that needs
attention, and 2 if the command couldn't be carried out.

## What happens when

| You | It |
|-|-|
| edit different lines in several copies | combines the edits, even on neighboring lines |
| edit the same line differently | stops that passage, and lists the conflict until you `choose` or `keep` |
| save an old editor buffer with a new edit in it | keeps your edit and the changes that the buffer missed |
| save a copy with an earlier wording | leaves that copy alone until you `confirm` or `keep` |
| delete a copy or its file | carries on with the others |
| empty a copy, or mark a new one that differs | leaves that copy alone, and lists it |
| break a marker, or leave a comment mark off a line | leaves that file alone, and lists the line |

The wordings are remembered in `.passages/`, which keeps itself out of git. Links, editors'
backups, patches, `.git` and `node_modules` are passed over, and so is what the top folder's
`.gitignore` lists. A `.passagesignore` there takes the same patterns, and has the last word.

## Old buffers

A save with a new wording counts as an old buffer if both of these are true, however alike the
words of its lines are:

- It's an earlier wording that this copy has held, edited only at lines and places that haven't
  changed since.
- It has none of the lines that were written since, apart from blank lines and bare punctuation.

Both edits are then kept, and the log says "was edited in an old buffer, and the newer changes are
kept". If you undo another file's change by hand and edit a second line in the same save, that looks
the same, so the change is kept. Undo it again, and you're asked to confirm.

Only the text shows how old a buffer is, so these can't be recognized for sure:

- One that edits a line that has changed since, or adds a line where another has been added. If it
  rewrites just the words that changed, it looks like a fresh edit of them.
- One in which you happened to write a line that someone else has written since.
- One whose edit is among identical lines, such as blank ones, and could be at a changed place.
- One that's older than the last edit made in its own file, as when another program edits the file
  behind your editor's back. That's so that you can take back your own typing.

Such a save may stop the passage or wait for confirmation. But it may also spread as a fresh edit,
and replace the changes that it missed, even on other lines. The history has what it replaced: run
`passages history setup`.

## What's proved

- Cutting a file into pieces and joining them gives back every byte, and rewording a copy changes
  only that copy's piece. That the cuts fall at the markers is only tested.
- Once two edits are lined up with the wording that they came from, they conflict exactly when they
  differ at the same place, and otherwise both are kept. Lining them up is only tested.
- A stopped passage stays stopped while its copies differ, unless you `choose` or `keep`, and none
  of its copies is picked for an update. That a conflict stops it is only tested.
- Until you decide, a wording that's been agreed changes only if some copy has a new wording, or if there are
  several copies and all say the same. So deleting, emptying or reverting one copy can't change it.
  That such a copy is also left out of another copy's edit is only tested.
- The agreed wording is never blank.
- A copy is picked for an update only if it's blank or its wording is in the history, which never
  loses one. No file is replaced until the step that saves the history has succeeded. What that step
  writes is only tested.
- `status`, `show` and `history` change no file.

Each time a copy is reworded, it's checked to read back as the agreed wording.

The rest is only tested: recognizing old buffers, writing just the copies that were picked,
watching, and keeping a save that comes during an update. The tests try a save before each file
operation of a sync, kills, power cuts and failing disks on a simulated machine, and the scripts in
test/ use real files.
