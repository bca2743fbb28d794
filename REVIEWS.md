# Reviews

## 2027-01-09, of fcbcdec

**Tried, on the built program:** `forget` with odd numbers, beside the watcher and after kills among
the writes of a sync; 12,000 random saves with and without a `forget`; 10,000 random sessions on Markdown
steps with code blocks, against known answers; comment styles, odd file names, links, owners and ACLs;
a file or the memory cut short; appends during updates; nested top folders; and 5,000 copies, 10,000
lines or 1,000 wordings, none of which took over 3 s. NFS wasn't tried. `forget` itself did as its
ticket says. The three bugs all need steps that have a line in common, such as a code fence.

### Bugs

Each starts with a.md, b.md and c.md in step, between `<!-- passage:begin s -->` markers. Here
`Test[cd app; make test]` stands for this step, and steps have one blank line between them:

    Test:

    ```sh
    cd app
    make test
    ```

**1. An edit lands in the wrong step, in every copy, with no warning.**

- Agreed: `Staging[ssh staging; make deploy] Production[ssh prod; make deploy]`.
- In a.md, swap the two steps. In b.md, change Staging's `make deploy` to `make deploy RESET_DB=1`.
  Run `sync`.
- Right: Staging has the flag, or the passage stops. Rule 2 keeps both edits, and NOTES.md makes a
  clash of a line that one edit moves and another rewords.
- Got: exit 0, and all three files, b.md too, have
  `Production[ssh prod; make deploy RESET_DB=1] Staging[ssh staging; make deploy]`. Nobody wrote that.
  It's the same if a.md is synced first and b.md is an old buffer.

It needs no move, and no repeated command. From `Lint[make lint] Test[make test]`, save a.md as
`Test[make test] Deploy[make deploy]`, and b.md as `Lint[make lint] Test[make test; make clean]`.
`make clean` belongs in Test, but every copy gets `Test[make test] Deploy[make deploy; make clean]`.
README.md allowed that a bad guess could "misplace a line", but no owner would accept these.

**2. A fresh edit loses a line that was just typed.**

- Agreed: `Test[cd app; make test]`. In a.md, delete `cd app`, and run `sync`.
- Reload b.md, add a step to make it `Build[cd app; make build] Test[make test]`, and run `sync`.
- Right: every copy has exactly that. It's the only edit, and keeps the latest change (rules 2 and 8).
- Got: exit 0, "b.md was edited in an old buffer, and the newer changes are kept", and every copy has
  `Build[make build] Test[make test]`. Her `cd app` is taken out of her own file, and is left only in
  the history. It also happens with plain lines, without the fences and blank lines.

A fresh reordering loses one too. From `Lint[cd app; make lint] Test[cd app; make test]`, delete Test's
`cd app` in a.md and sync. Then swap the steps in a reloaded b.md: Lint loses its `cd app` everywhere.
About 1 in 200 random sessions of four fresh edits lost or gained a line on a move or an added step.

**3. A fresh deletion is called a return, and doesn't spread.**

- Agreed: `Lint[make lint] Test[make test]`. In a.md, add `Deploy[make deploy]` at the end, and sync.
- Reload b.md, delete the Test step, which leaves `Lint[make lint] Deploy[make deploy]`, and sync.
- Right: it spreads without a question, since it keeps all of the latest change (rule 8).
- Got: exit 1, and b.md "went back to an earlier wording". The passage never had that wording. Nothing
  is lost, but the status offers `keep`, which would undo her edit.

### For the owner to decide

README.md or NOTES.md allows each of these. Each was seen, and could hurt.

1. **A forgotten token can spread again unasked.** Paste a token in a.md, sync, take it out in a.md,
   sync and `forget` it. Then save a.md's old buffer, with the token and an edit to another line. Every
   copy gets the token, with exit 0. So the file that the token was taken out of isn't protected. Nor
   is one that has been edited or renamed since, or a buffer that rewords the token's line. Saving old
   buffers of all the copies at once agrees it again too. Should any save with a forgotten line wait?
2. **The token can still be had from a backup.** A four-digit PIN was found from its digest in under a
   second, given the rest of its line. An old buffer's edit puts the token back in the history, and the
   log doesn't say so. An inner top folder's history keeps it too.
3. **Deleting a step that has just gained a line leaves that line behind.** From
   `Lint[make lint] Test[make test]`, add `make clean` to Lint in a.md and sync. Delete the whole Lint
   step in a reloaded b.md. It counts as an old buffer, so every copy now starts with a bare
   `make clean`, outside any code block, with exit 0. Should that be a conflict?
4. **A waiting copy can replace the whole passage.** If a file has a copy in step and a new one that
   differs, and one save edits the new one and moves it above the other, its text spreads to every
   copy, with exit 0.
5. **A wording can break a source file,** with exit 0. `#--- passage:begin s ---` in a Python file is
   filled with uncommented text, though `# --- passage:begin s ---` isn't. `rm build/*/x` is written
   into a `/* … */` comment whose lines have no ` * `, and `"""` into a docstring.
6. **An old buffer can overwrite a line that it missed.** After "Node 18" becomes "Node 20", an old
   buffer's "Node 22" spreads. If it also missed a later edit, the log says that the newer changes are
   kept, although "Node 20" isn't.
