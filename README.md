# passages

`passages` is for text that has been pasted into several files, such as setup instructions that are
in a dozen guides and source comments. You mark each copy with the same label. When you edit any of
them, it updates the others, each in its own file's indentation and comment marks. There's no master
copy. It combines edits to different lines, recognizes a save from an editor that missed a change,
and asks you when edits conflict.

## Try it

It runs on Linux. Build it with `stet build`, and put tmp/main on your PATH as `passages`. Then run
these commands in an empty folder. The lines that don't begin with `$` are what they print.

```console
$ printf '%s\n' '<!-- passage:begin setup -->' 'Install Node 18.' '<!-- passage:end setup -->' > guide.md
$ printf '%s\n' '# passage:begin setup' '# Install Node 18.' '# passage:end setup' > build.py
$ passages sync
$ passages status
setup: 2 copies, in step
  build.py:1
  guide.md:1
$ sed -i 's/Node 18/Node 20/' guide.md
$ passages sync
setup: guide.md was edited
setup: updated build.py
$ cat build.py
# passage:begin setup
# Install Node 20.
# passage:end setup
```

The first two commands mark two copies of a passage called `setup`. The first `sync` remembers what
they both say, which is the passage's *agreed wording*, and the second spreads the edit. For everyday
use, leave `passages watch` running at the top of your documents, and each edit spreads as it's saved.

## What's proved, and what's only tested

The compiler proves the statements below for every input. They're about calls that end without a
panic, and they take the standard library and the disk at their word.

- **Text outside the markers is never changed.** A copy only ever gets the agreed wording, which is
  never blank. Which lines count as markers, and what their comment marks are, is only tested.
- **No wording is lost by being written over.** Unless it's blank or you've forgotten it, it has been
  saved in the history first. A file is replaced only after it's been seen to be unchanged. Putting
  back a save that comes during an update is only tested.
- **Edits that don't wait are all combined, or else they stop the passage,** unless you've made every
  copy the same. Two edits give every line that's new in either, and no line that neither has. A second
  copy of a line, such as a code fence, doesn't count as new. Every copy that isn't waiting for you is
  then updated, unless the run fails or lists a problem.
- **A save from an editor that missed a change can't drop a line that it never had,** if the wording
  that it was made from is guessed right.
- **A stopped passage doesn't change** until you `resolve`, `choose` or `keep`, or make every copy
  the same.
- **Deleting a copy, emptying it or going back to a wording in the history can't change the agreed
  wording,** unless that leaves several copies that all say the same. A copy that's waiting doesn't
  spread and isn't written over, until you change it or decide, or what it says is agreed. Following
  it when its file gains, loses or reorders copies is only tested.
- **`confirm` keeps every line that's new since the return was noted.** That it's noted at the right
  moment is only tested.
- **`resolve` puts the versions that you named at each clash,** keeps the edits that were found
  elsewhere, and leaves a waiting copy alone. Finding the clashes, and reading the names in your
  answers, are only tested.
- **`forget` removes exactly the wordings that you name,** and changes no document. Lines that only
  they had are left out whenever the history is saved. Combining edits never brings back a line that's
  known to be forgotten. Knowing such a line by its digest, holding back a rewording of it, keeping both
  out of `resolve`, and that no other part of `.passages` has its text, are only tested.
- **`status`, `show`, `history` and `clashes` change no file.**

**Two guesses aren't proved right,** and the statements about edits take both as given. One is which
wording a save was made from, though it's proved to be one that its copy has held. The other is which
of its lines became which. Finding the conflicts over reordered lines and deleted neighbors is only
tested too. "Limits" says where the guesses can go wrong.

Some things are checked on every run. Each rewritten copy has to read back as the agreed wording. A
wording that `sync` or `confirm` combines is a conflict if it doubles or brings back a line, or if
several edits have carried an added line past another.

`stet prove --list-claims` lists every claim, including finer ones about old buffers and locks. The
rest is only tested, including the command line, watching, finding and ignoring files, two runs at
once, and what's printed. The tests compare the program with models that know which lines were really
edited. They try a save before each file operation of a sync, and kills, power cuts and failing disks,
on a simulated machine. The scripts in test/ use real files, and one runs the example above.

## Commands

| Command | What it does |
|-|-|
| `passages watch` | Spreads each edit as it's saved, until it's stopped |
| `passages sync` | Does that once |
| `passages status` | Lists the copies and what needs attention |
| `passages show setup` | Compares the copies with the agreed wording |
| `passages history setup` | Prints every wording that the passage has had |
| `passages clashes setup` | Lists the lines and places where edits conflict |
| `passages resolve setup a.md agreed` | Settles each clash with one answer, and keeps the other edits |
| `passages choose setup guide.md` | Gives every copy the wording in that file, or at `guide.md:1` |
| `passages keep setup` | Gives every copy the agreed wording |
| `passages confirm setup` | Lets a return to an earlier wording spread |
| `passages forget setup 2 4` | Removes the wordings that have those numbers in the history |

They can all run beside the watcher. Run them in the same top folder, or name it with `-C FOLDER`.
The exit code is 1 if `status`, or a command that updates files, leaves something that needs
attention, or if `clashes` finds any. It's 2 if the command couldn't be carried out.

The history is kept in `.passages/`, which keeps itself out of git. Links, editors' usual backups,
patches, `.git` and `node_modules` are passed over, and so is what the top folder's `.gitignore`
lists. A `!` rule in that can't bring the others back. A `.passagesignore` there takes the same
patterns, and has the last word.

## The finer rules

### Markers

A label is made of letters, digits, `-`, `_` and `.`. A copy's lines start with whatever is in front
of its markers, such as `    # `, `// `, ` * ` or `> `, and that's no part of the wording. If the
marker's comment closes on its own line, as `<!-- … -->` and `/* … */` do, the copy isn't commented.
To get that with a line comment, add a word: `# passage:begin setup bare`.

If you break a marker, or leave a comment mark off a line, that file is *left alone*, and the line is
listed. While a file that had a copy is left alone, `choose`, `keep`, `confirm`, `resolve` and
`forget` are refused.

### Copies that come, go and wait

A *round* is one pass over the files, by a command or the watcher. A copy that *waits* is listed and
isn't touched, and the others carry on without it.

| If you | Then |
|-|-|
| add a new copy with empty markers | it's filled in |
| add a new copy that differs | it waits for `choose` or `keep` |
| empty a copy | it waits for `choose` or `keep` |
| save a copy with an earlier wording | it waits for `confirm` or `keep` |
| delete a copy or its file | the next round finds it gone, and one that you mark there later is new |
| cut a copy, and later paste it back in that file | it's updated, if it has the wording that it last had in step |
| make every copy the same, as a checkout or a pull does | that wording is agreed, and no file changes |

`confirm` combines the return with every edit that was taken in while the copy waited, or by the round
that found it, and the confirmed copy gets the result too. If several copies went back, they need the
same wording, and it counts from the last to do so. It's refused if the passage is stopped, or if the
return conflicts with those edits. Then use `choose`, which spreads a copy's wording exactly, or `keep`.

### Combining edits

Edits to different lines are combined, even on neighboring lines. Which lines an edit changed is told
from the text alone. A line that's there just once, both before and after, is the same line. So an
edit stays in its step when other steps are deleted or added, even if they share fences and commands.
Among neighboring changed lines, one that keeps more than half of an old line's words is its
rewording. The closest match wins, and ties and other lines are paired off in order.

Edits conflict, and stop their passage, in these cases:

1. They change or delete the same line differently, or add different lines at the same place.
2. One moves a line that another deletes, rewords or moves somewhere else.
3. One reorders lines that are there just once, and another adds a line, or changes or deletes a
   repeated one, in that stretch. The stretch reaches to the nearest such lines that weren't
   reordered, or the passage's ends.
4. One adds lines between two neighbors, and another deletes both. They still combine if either
   neighbor is kept or reworded, or if the lines are added at the very top or bottom.
5. Together they delete every line.

A return that you confirm counts as an edit here, and so does all that an old buffer missed.

### Settling a conflict

A *clash* is one line or place at which edits differ. An old buffer counts only for what it edited,
and can clash with a change that has already spread. A copy that's waiting takes no part.
`passages clashes setup` lists them as the files are now:

    Clash 1
    agreed:
      Install Node 18.
    a.md:2, c.md:2:
      Install Node 20.
    b.md:2:
      Install Node 22.

    Clash 2
    agreed: nothing
    a.md:2:
      Sign in.
    b.md:2:
      Run the smoke tests.

Give `resolve` one answer for each, in order. `passages resolve setup b.md a.md,b.md` takes Node 22
and both last steps. An answer is `agreed`, or a copy that's listed in that clash, as `b.md` or
`b.md:2`. Names that are joined by commas put those versions one after another, each distinct one
once. An answer that's the whole name of any of the passage's copies isn't split, and `./agreed` names
a file.

The result also has every edit that didn't clash, even one that was saved after the passage stopped,
and a later `confirm` counts it as an edit made since. `resolve` is refused if the passage isn't
stopped, the number of answers is wrong, a name isn't in its clash or has several versions there, or
the result would be blank.

A stopped passage may have no clashes, once you've removed them by hand, and now and then when three
or more edits meet at neighboring lines. Then `resolve` with no answers takes in the edits.

In cases 2 to 5 above, the whole passage is one clash, whose versions are the copies' whole wordings.
So your answer keeps only the edits in the versions that it names, and naming an old buffer undoes the
changes that it missed. To keep the rest, take back the move, the addition or a deletion by hand, and
list the clashes again.

### Old buffers

An *old buffer* is a save from an editor that had the file open while it was updated. Its own edit and
the changes that it missed are both kept, and the log says "was edited in an old buffer". A save
counts as one if it's an earlier wording that this copy has held, edited only where nothing has changed
since, and it has none of the lines that were written since, apart from blank lines and bare
punctuation.

But a save that's fewer edited lines from its copy's latest wording than from any earlier one is a
fresh edit. It's never altered if it's the only edit and its copy was in step, though it may still wait
or stop the passage. A save that undoes part of another file's change, and is nearer in its words to
the wording before that, waits as going back. NOTES.md has these rules in full.

### Forgetting a wording

If a secret has got into a passage, take it out and let that spread. Then find each wording that has
it in `passages history setup`, and give their numbers to `forget`. The others keep their numbers, and
in place of each forgotten one, `history` prints `Wording 2 was forgotten.`

It leaves any edits for the next round, and works even if the passage is stopped or has no copies
left. It's refused, and forgets nothing, if no passage has had that label, if there's no number, or if
one isn't in the history, is already forgotten, is the agreed wording or is in a copy now.

A digest is kept of each line that only the forgotten wordings had, whether or not it was the secret.
Until that line is agreed again, an editor that still has it can't spread it unasked:

- An old buffer that's recognized spreads only its edit to another line.
- Any edit that would spread a forgotten line waits, and is listed as going back.
- So does one that would spread a new line in its place, since that may be a rewording. That's only if
  the copy has held the forgotten line since its own last edit, and the save has no line that was
  written since. It applies to a fresh edit too, which looks the same.
- An edit that conflicts with a change that has spread stops the passage instead. Any such line in it
  is then a clash, so `resolve` spreads it only if you name that copy there.

## Limits

### Files and folders

- `git clean -fdx` deletes the history, since git ignores `.passages`.
- A git worktree, a `.venv` or a backup such as `a.md.save` below the top folder is updated too, and
  its edits spread, unless it's ignored.
- `sync` in a subfolder starts a second `.passages` there, with a history of its own.
- Some editors remove a file for a moment as they save it, and the watcher waits for that to end. But
  if a round falls in that moment, the copy is found gone, and your edit waits until you `choose` it.
- Editing a waiting copy and moving it above another in its file, in one save, can spread it.

### What's written

- Damage inside a copy spreads like any edit. Zero bytes that a crash left do, and so does the `#`
  that comments out each line of a bare copy.
- Markers in a Markdown code block count. Give such an example a label that nothing else uses.
- It doesn't know your files' languages, so a wording can break one. `"""` is written into a Python
  docstring, and `*/` into a comment whose lines have no ` * `.
- `#--- passage:begin s ---` is taken for a comment that closes, so it's filled with uncommented
  text. Put a space after the `#`.

### Telling which line is which

With these, another copy's edit can land in the wrong place without a warning, or `clashes` can show
the wrong line:

- Steps are told apart only by their lines that are there just once. If you replace a step with
  another in the same place, or reword all such lines as you move it, an edit to the old step may
  land in the new one.
- A line that's added to a step that you delete is left behind if it's at the step's very edge. So it
  is if one neighbor only seems to stay, because an identical line is kept or a new one is paired off
  with it, or if the two neighbors are deleted by different edits in the same round.
- Where identical lines are side by side, or between the same two lines that are there just once,
  which one you changed is a guess.
- A rewording that keeps half of the words or fewer, or ties with another, may be taken for a
  different line's. A sentence that's written without spaces, as in Chinese, is one word.
- A rewording isn't followed past a line that was kept, even a blank one, or past a closer rewording.

These can stop a passage needlessly:

- Deleting a step just after another guide added a line to it is a conflict even if you had reloaded,
  since an old buffer would save the same text.
- Deleting a lone blank line or fence, and adding one elsewhere, counts as a reordering.

### Telling how old a buffer is

An old buffer can't be recognized for sure if:

- it edits a line that has changed since, or adds a line where another has been added. If one file
  changes "node 18" to "node 20", and an old buffer then saves "node 22", that spreads;
- you happened to write a line in it that someone else has written since;
- its edit is among identical lines, such as blank ones, and could be at a changed place;
- it's older than the last edit made in its own file, as when another program edits the file behind
  your editor's back. That's so that you can take back your own typing. A change to every copy alike,
  such as a pull, doesn't count as an edit here;
- it missed a change from before its file was renamed or moved;
- it's as near in lines to the latest wording as to its own, as when it deletes or moves a step whose
  lines have changed since;
- it rewords a forgotten line.

Such a save may stop the passage or wait. But it may also spread as a fresh edit, and replace the
changes that it missed, even on other lines. The history has what it replaced. There are other
mistakes too:

- An old buffer that rewords a line can double it, as when that line was new and has since been moved.
- If you undo another file's change by hand and edit a second line in the same save, that looks like
  an old buffer, so the change is kept. Undo it again, and you're asked to confirm.
- A fresh edit that's at least as near in lines to an earlier wording may wait, conflict, or be
  combined as an old buffer and lose or double a line. Reordering steps just after a line that they
  shared was deleted is one example, and moving a step while you reword a new line is another.
- A save that has every newer line may undo a move unasked, or a change to blank lines, bare
  punctuation or a repeated line.
- If a copy began as empty markers, a first edit that drops most of its words, and is at least half new
  lines, looks like typing into those markers. It may wait or stop the passage. Then `choose` it.

### Secrets

- A digest can't be read, but a guess can be checked against it, so it doesn't protect a short password.
- A reworded secret can still spread, since only the exact line is known. That happens if it's
  reworded in the very file in which you took it out, or in one that has been edited or renamed since.
  It also happens if the save has a line that was written since, if the line is moved as well, or if
  it's taken for a rewording of a neighbor that changed too. So reload every editor that had it open.
- The secret gets back into the history, under a new number, if you confirm or choose it, or if a new
  wording that has it is taken in or written over. Then forget that one too. While a copy waits with a
  rewording of the line, `.passages` has that text as well.
- Backups still have it, and so may another top folder's `.passages`. So revoke a real token as well.

### Time and memory

- A large text file with `passage:` in it takes about twice its size in memory.
- If thousands of neighboring lines change at once, and have only common words, combining takes
  longer. For 20,000 lines, it takes about 4 s.
- A save that rewrites most of a passage is slow outside ASCII, if the history is long. For 40 lines
  and 300 wordings, it takes about 4 s in Russian or Chinese, and 0.05 s in Latin letters.
