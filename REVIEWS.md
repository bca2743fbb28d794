# Reviews

## 2027-01-09, of fcbcdec

**Tried, on the built program:** `forget` with odd numbers, beside the watcher and after kills among
the writes of a sync; 12,000 random saves with and without a `forget`; 10,000 random sessions on Markdown
steps with code blocks, against known answers; comment styles, odd file names, links, owners and ACLs;
a file or the memory cut short; appends during updates; nested top folders; and 5,000 copies, 10,000
lines or 1,000 wordings, none of which took over 3 s. NFS wasn't tried. `forget` itself did as its
ticket says. The three bugs all need steps that have a line in common, such as a code fence.

### Bugs

Each starts with a.md, b.md and c.md in step, between `<!-- passage:begin s -->` markers. Here
`Test[cd app; make test]` stands for this step, and steps have one blank line between them:

    Test:

    ```sh
    cd app
    make test
    ```

**1. An edit lands in the wrong step, in every copy, with no warning.**

- Agreed: `Staging[ssh staging; make deploy] Production[ssh prod; make deploy]`.
- In a.md, swap the two steps. In b.md, change Staging's `make deploy` to `make deploy RESET_DB=1`.
  Run `sync`.
- Right: Staging has the flag, or the passage stops. Rule 2 keeps both edits, and NOTES.md makes a
  clash of a line that one edit moves and another rewords.
- Got: exit 0, and all three files, b.md too, have
  `Production[ssh prod; make deploy RESET_DB=1] Staging[ssh staging; make deploy]`. Nobody wrote that.
  It's the same if a.md is synced first and b.md is an old buffer.

It needs no move, and no repeated command. From `Lint[make lint] Test[make test]`, save a.md as
`Test[make test] Deploy[make deploy]`, and b.md as `Lint[make lint] Test[make test; make clean]`.
`make clean` belongs in Test, but every copy gets `Test[make test] Deploy[make deploy; make clean]`.
README.md allowed that a bad guess could "misplace a line", but no owner would accept these.

**2. A fresh edit loses a line that was just typed.**

- Agreed: `Test[cd app; make test]`. In a.md, delete `cd app`, and run `sync`.
- Reload b.md, add a step to make it `Build[cd app; make build] Test[make test]`, and run `sync`.
- Right: every copy has exactly that. It's the only edit, and keeps the latest change (rules 2 and 8).
- Got: exit 0, "b.md was edited in an old buffer, and the newer changes are kept", and every copy has
  `Build[make build] Test[make test]`. Her `cd app` is taken out of her own file, and is left only in
  the history. It also happens with plain lines, without the fences and blank lines.

A fresh reordering loses one too. From `Lint[cd app; make lint] Test[cd app; make test]`, delete Test's
`cd app` in a.md and sync. Then swap the steps in a reloaded b.md: Lint loses its `cd app` everywhere.
About 1 in 200 random sessions of four fresh edits lost or gained a line on a move or an added step.

**3. A fresh deletion is called a return, and doesn't spread.**

- Agreed: `Lint[make lint] Test[make test]`. In a.md, add `Deploy[make deploy]` at the end, and sync.
- Reload b.md, delete the Test step, which leaves `Lint[make lint] Deploy[make deploy]`, and sync.
- Right: it spreads without a question, since it keeps all of the latest change (rule 8).
- Got: exit 1, and b.md "went back to an earlier wording". The passage never had that wording. Nothing
  is lost, but the status offers `keep`, which would undo her edit.

### For the owner to decide

README.md or NOTES.md allows each of these. Each was seen, and could hurt.

1. **A forgotten token can spread again unasked.** Paste a token in a.md, sync, take it out in a.md,
   sync and `forget` it. Then save a.md's old buffer, with the token and an edit to another line. Every
   copy gets the token, with exit 0. So the file that the token was taken out of isn't protected. Nor
   is one that has been edited or renamed since, or a buffer that rewords the token's line. Saving old
   buffers of all the copies at once agrees it again too. Should any save with a forgotten line wait?
2. **The token can still be had from a backup.** A four-digit PIN was found from its digest in under a
   second, given the rest of its line. An old buffer's edit puts the token back in the history, and the
   log doesn't say so. An inner top folder's history keeps it too.
3. **Deleting a step that has just gained a line leaves that line behind.** From
   `Lint[make lint] Test[make test]`, add `make clean` to Lint in a.md and sync. Delete the whole Lint
   step in a reloaded b.md. It counts as an old buffer, so every copy now starts with a bare
   `make clean`, outside any code block, with exit 0. Should that be a conflict?
4. **A waiting copy can replace the whole passage.** If a file has a copy in step and a new one that
   differs, and one save edits the new one and moves it above the other, its text spreads to every
   copy, with exit 0.
5. **A wording can break a source file,** with exit 0. `#--- passage:begin s ---` in a Python file is
   filled with uncommented text, though `# --- passage:begin s ---` isn't. `rm build/*/x` is written
   into a `/* … */` comment whose lines have no ` * `, and `"""` into a docstring.
6. **An old buffer can overwrite a line that it missed.** After "Node 18" becomes "Node 20", an old
   buffer's "Node 22" spreads. If it also missed a later edit, the log says that the newer changes are
   kept, although "Node 20" isn't.

## 2027-01-09, of e16caa9

**Tried, on the built program, where the review above didn't look:** passages whose lines all differ,
in English, Russian and Chinese; 12,000 random sessions of fresh edits, and 11,000 of edits made at once,
old buffers, `confirm` and `resolve`, against known answers; copies that began as empty markers; long
histories; and a 4.5 GB data file. These went well: the watcher, as folders are moved, replaced or
ignored, events overflow or a log is written; vim, `nohup`, and git's stash, checkout and merge; 600
`.gitignore` files, compared with git; and 52,000 random commands on files with several copies and mixed
line endings, which never panicked or changed text outside the markers.

### Bugs

None of these needs a repeated line. Unless it says otherwise, each starts with a.md, b.md and c.md in
step, between `<!-- passage:begin s -->` markers. Here ` / ` separates lines.

**1. Two edits put the steps in the wrong order, and `resolve` drops a step that didn't clash.**

- Agreed: `Stop the server. / Clear the cache. / Run the migration.`
- Save a.md as `Stop the server. / Run the migration as admin. / Start the server.` In b.md, add
  `Back up the database.` just before `Run the migration.` Run `sync`.
- Right: the backup comes before the migration, or the passage stops (rule 2).
- Got: exit 0, and every copy has
  `Stop the server. / Run the migration as admin. / Back up the database. / Start the server.`
  It's the same if a.md only deletes and adds, b.md adds `as admin` and c.md adds the backup. But if
  b.md and c.md then trade edits, the order is right.

Make the same save of a.md, but in b.md reword the last line to `Run the migration twice.` `clashes`
lists a.md's version of that line as `Start the server.` Then `resolve s b.md` should give
`Stop the server. / Run the migration twice. / Start the server.` (rule 12). It exits with 0 and gives
`Stop the server. / Run the migration as admin. / Run the migration twice.`

**2. A lone fresh edit doubles a line in every copy, if that line has no ASCII letter.**

- Agreed: `Allowed hosts: / 10.0.0.1 / 10.0.0.2`. In a.md, add `10.0.0.3` at the end, and sync.
- Reload b.md, delete `10.0.0.2`, and sync.
- Right: `Allowed hosts: / 10.0.0.1 / 10.0.0.3` (rule 8). By README.md it isn't an old buffer, since it
  has the line that was written since.
- Got: exit 0, "b.md was edited in an old buffer, and the newer changes are kept", and every copy has
  `Allowed hosts: / 10.0.0.1 / 10.0.0.3 / 10.0.0.3`.

Ordinary Russian or Chinese does the same. Add `Запустите тесты.` after `Запустите сборку.`, sync, and
delete `Запустите сборку.` in b.md: the tests are there twice. In English, that comes out right. Moving
the new line to the top doubles it too. Of 3,000 random sessions of six small fresh edits, 151 silently
doubled or misplaced a line in Cyrillic letters, and 2 did with the same words in Latin ones.

A blank line, a closing fence or an indented `}` can be doubled as well, which breaks the code. Start
with the lines below. In a.md, add the missing `  }` after `root /srv;`, and sync. Delete `gzip on;` in a
reloaded b.md and sync, and every copy has a `}` too many.

    server {
      location / {
        root /srv;
      gzip on;
    }

**3. A copy that began as empty markers can't be shortened much without a question.**

- a.md and b.md have `For help, email support@example.com or call us on weekdays.`, and c.md has empty
  markers, as README.md suggests. Run `sync`, which fills them in.
- Reload c.md, change the line to `Email support@example.com.`, and sync.
- Right: it spreads, as it does from a.md. It's the only edit that the passage has ever had (rule 2).
- Got: exit 1, "stopped by conflicting edits", and nothing spreads until she settles it.

If she deletes the last three of five steps in c.md instead, it "went back to an earlier wording",
although `history` lists only one. Nothing is lost, but both offer `keep`, which would undo her edit.

**4. A pull takes minutes, once a passage in Russian has a long history.**

- 30 files have 40 lines of 12 random Cyrillic words. Change one word in the first file and sync, 1,000
  times, as autosave would. Rewrite a line in the second file and sync. Then rewrite one line in all 30
  alike, as a pull does, and sync.
- Right: about a second, since the copies are all the same and no file has to change.
- Got: 210 s, and 6 s for the edit before it. With 12 files it took 80 s, and 2 s in Latin letters. In
  those, 12 files of 100 lines took 25 s after 2,000 saves.

### For the owner to decide

README.md or NOTES.md allows each of these, or doesn't rule it out. Each was seen, and could hurt.

1. **`git clean -fdx` deletes the whole history,** since `.passages` keeps itself out of git. The
   watcher starts afresh without a word, and the wordings that it wrote over are gone.
2. **Another checkout, or a backup, counts as a copy.** An edit in a git worktree below the top folder
   rewrote the main branch's files. Also rewritten were `a.md.save`, `a_BACKUP_123.md`, a snapshot in
   `.history/`, and a file in a `.venv` whose own `.gitignore` has `*`. Should those be passed over?
3. **Damage inside a copy spreads,** with exit 0. Zero bytes in place of a line, as a crash can leave,
   were written to every copy. Commenting out a script that has a `bare` copy, by putting `#` in front
   of each line, put that `#` in every guide.
4. **Moving a step that another file has just added is called a return,** and waits for `confirm`. Does
   that edit "keep the latest changes", as rule 8 means it?
5. **A data file with `passage:` anywhere in it takes twice its size in memory,** on every `sync`. One
   of 4.5 GB, with no marker, took 9 GB and 11 s.
