# passages

Keeps marked passages identical across guides and source comments. There's no master copy: edit
any of them, and the others follow, each in its own file's indentation and comment marks.

It runs on Linux. Build it with `stet build`, and put tmp/main on your PATH as `passages`.

## Marking copies

Put each copy between two marker lines with the same label. In `guide.md`:

    <!-- passage:begin setup -->
    Install Node 18.
    Run `make`.
    <!-- passage:end setup -->

In `build.py`:

    def build():
        # passage:begin setup
        # passage:end setup
        pass

Then run `passages watch` at the top of the documents. The empty copy is filled in, and from then
on each edit spreads as it's saved.

A copy's lines start with whatever is in front of its markers, such as `    # `, `// `, ` * ` or
`> `, and that's no part of the wording. If the marker's comment closes on its own line, as
`<!-- … -->` and `/* … */` do, the copy isn't commented. To get that with a line comment, add a word:
`# passage:begin setup bare`. A label is made of letters, digits, `-`, `_` and `.`.

It doesn't know your files' languages, so take care with two things:

- **Markers in a code block count.** An example in a Markdown code block is filled in and updated
  like any other copy, and an edit to it spreads. Give it a label that nothing else uses.
- **A wording can break a string.** If a copy is in a Python docstring, a wording with `"""` in it is
  written there all the same, and ends the docstring.

## Commands

| Command | What it does |
|-|-|
| `passages watch` | Spreads each edit as it's saved, until it's stopped |
| `passages sync` | Does that once |
| `passages status` | Lists the copies and what needs attention |
| `passages show setup` | Compares the copies with the agreed wording |
| `passages history setup` | Prints every wording that the passage has had |
| `passages forget setup 2 4` | Removes the wordings that have those numbers in the history |
| `passages clashes setup` | Lists the lines and places where edits conflict |
| `passages resolve setup a.md agreed` | Settles each clash with one answer, and keeps the other edits |
| `passages choose setup guide.md` | Gives every copy the wording in that file, or at `guide.md:1` |
| `passages keep setup` | Gives every copy the agreed wording |
| `passages confirm setup` | Lets a return to an earlier wording spread, along with the edits made since |

They can all run beside the watcher. Run them in the same top folder, or name it with `-C FOLDER`.
The exit code is 1 if `status`, or a command that updates files, leaves something that needs
attention, or if `clashes` finds any. It's 2 if the command couldn't be carried out.

## What happens when

| You | It |
|-|-|
| edit different lines in several copies | combines the edits, even on neighboring lines |
| edit the same line differently | stops that passage, and lists the conflict until you `resolve`, `choose` or `keep` |
| reorder lines, while another copy adds a line or changes a repeated one among them | stops that passage too |
| add a line between two that another copy deletes | stops that passage too |
| save an old editor buffer with a new edit in it | keeps your edit and the changes that the buffer missed |
| save a copy with an earlier wording | leaves that copy alone until you `confirm` or `keep` |
| make an edit that would spread a forgotten line | leaves that copy alone until you `confirm` or `keep` |
| make every copy the same, as a checkout or a pull does | takes that wording as it is, and changes no file |
| delete a copy or its file | carries on with the others |
| empty a copy, or mark a new one that differs | leaves that copy alone, and lists it |
| mark a copy again, after it was found gone | counts it as new: empty markers are filled in, and a new wording waits for `choose` or `keep` |
| cut a copy, and later paste it back in that file | brings it up to date, if it has the wording that it last had in step |
| break a marker, or leave a comment mark off a line | leaves that file alone, and lists the line |

A copy is found gone when `sync`, a decision or the watcher sees that it or its file has been
deleted. It isn't gone while its file is only being left alone. Some editors rename or remove a file
for a moment as they save it, and the watcher waits for that to end. But if a round happens to fall
in that moment, the copy is found gone, and your edit waits until you `choose` it. A copy that was
gone when you made all the others the same always counts as new, even if it comes back as it was.

`confirm` combines the return with every edit that was taken in while the copy waited, or by the round
that found it, and the confirmed copy gets the result too. If several copies went back, it counts
from the last to do so. If the return conflicts with those edits, it's refused and nothing changes.
Then use `choose`, which spreads a copy's wording exactly, or `keep`.

The wordings are remembered in `.passages/`, which keeps itself out of git. Links, editors'
backups, patches, `.git` and `node_modules` are passed over, and so is what the top folder's
`.gitignore` lists. A `!` rule in that can't bring the others back. A `.passagesignore` there takes
the same patterns, and has the last word.

## Which line is which

To combine edits, it has to tell which lines each one changed, from the text alone.

- **A line that's there just once, both before and after an edit, is the same line.** So an edit stays
  in its step when other steps are deleted or added, even if they share fences and commands.
- **An edit that reorders such lines conflicts** with a different edit that adds a line, or changes or
  deletes a repeated one, in that stretch. The stretch reaches to the nearest such lines that weren't
  reordered, or the passage's ends. That goes for an old buffer too, and for `confirm`.
- **Adding lines between two neighbors conflicts** with a different edit that deletes both, so a command
  doesn't outlive its step. That too goes for an old buffer, and for `confirm`. They still combine if
  either neighbor is kept or reworded, or if the lines are added at the very top or bottom.
- **Among neighboring changed lines, one that keeps more than half of an old line's words is its
  rewording.** The closest match wins. Ties and other lines are paired off in order.

That leaves these limits. With the first five, another copy's edit can land in the wrong place
without a warning, or `clashes` can show the wrong line:

- Steps are told apart only by their lines that are there just once. If you replace a step with
  another in the same place, or reword all such lines as you move it, an edit to the old step may
  land in the new one.
- A line that's added to a step that you delete is still left behind if it's at the step's very edge,
  next to a line that stays or at an end of the passage. So it is if one neighbor only seems to stay,
  because an identical line is kept or a new one is paired off with it, or if the two neighbors are
  deleted by different edits in the same round.
- Where identical lines are side by side, or between the same two such lines, which one you changed
  is a guess.
- A rewording that keeps half of the words or fewer, or ties with another, may be taken for a
  different line's. Words are runs of letters, digits and characters outside ASCII, so a sentence
  that's written without spaces, as in Chinese, is one word.
- A rewording isn't followed past a line that was kept, even a blank one, or past a closer rewording.
- Deleting a step just after another guide added a line to it stops the passage, even if you had
  reloaded, since an old buffer would save the same text.
- A lone blank line or fence counts like any other line. So deleting one and adding one elsewhere is
  a reordering, and can stop a passage needlessly.
- If thousands of neighboring lines change at once, and have only common words, combining takes
  longer: about 4 s for 20,000 lines.

## Settling a conflict

A *clash* is one line that edits change or delete differently, or one place where they add different
lines. An old buffer counts only for what it edited, and can clash with a change that has already
spread. A copy that's waiting takes no part. `passages clashes setup` lists them as the files are now:

    Clash 1
    agreed:
      Install Node 18.
    a.md:2, c.md:2:
      Install Node 20.
    b.md:2:
      Install Node 22.

    Clash 2
    agreed: nothing
    a.md:2:
      Sign in.
    b.md:2:
      Run the smoke tests.

Give `resolve` one answer for each, in order. `passages resolve setup b.md a.md,b.md` takes Node 22
and both last steps. An answer is `agreed`, or a copy that's listed in that clash, as `b.md` or
`b.md:2`. Names that are joined by commas put those versions one after another, each distinct one
once. An answer that's a copy's whole name isn't split, and `./agreed` names a file.

The result has your answers and every edit that didn't clash, even one that was saved after the
passage stopped. Every copy that isn't waiting gets it, and the history has what it replaced. A later
`confirm` counts it as an edit made since.

If the passage is stopped and there are no clashes, `resolve` with no answers takes in the edits.
That happens once you've removed them by hand, and now and then when three or more edits meet at
neighboring lines.

It's refused, and changes nothing, if the passage isn't stopped, the number of answers is wrong, a
name isn't in its clash or has several versions there, the result would be blank, or a file that had
a copy is being left alone.

**Some conflicts can't be pinned to lines.** That's so if one edit moves a line that another deletes,
rewords or moves somewhere else, if they conflict in a reordered stretch, if one adds lines between
two that another deletes, or if the edits together delete every line. Then the whole passage is one
clash, whose versions are the copies' whole wordings. So your answer keeps only the edits in the
versions that it names, and naming an old buffer undoes the changes that it missed. To keep the rest,
take back the move, the addition or a deletion by hand, and list the clashes again.

## Forgetting a wording

If a secret has got into a passage, take it out and let that spread. Then find each wording that has
it in `passages history setup`, and give their numbers: `passages forget setup 2 4`. Afterwards no
file in `.passages` has the text of a line that only those wordings had. The others keep their
numbers, and in place of each forgotten one, `history` prints `Wording 2 was forgotten.`

It rewrites no document, and leaves any edits for the next `sync` or the watcher. It works even if
the passage is stopped or has no copies left. It's refused, and forgets nothing, if:

- no passage has had that label;
- there's no number, or one isn't in the history, is already forgotten or is the agreed wording;
- a copy has one of those wordings now;
- a file that had a copy is being left alone.

**A digest of each forgotten line is kept,** so that an editor that still has the secret can't spread
it again unasked. A digest can't be read, but a guess can be checked against it, so it doesn't protect
a short password. Every line that only the forgotten wordings had counts, whether or not it was the
secret, until it's agreed again.

- An old buffer that's recognized spreads only its edit to another line.
- Any edit that would spread a forgotten line waits for `confirm` or `keep`, and is listed as going
  back.
- So does one that would spread a new line in its place, since that may be a rewording. That's only if
  the copy has held the forgotten line since its own last edit, and the save has no line that was
  written since. It applies to a fresh edit too, which looks the same.
- A copy that waits like that doesn't stop another edit from spreading, even one that it conflicts with.
- An edit that conflicts with a change that has spread still stops the passage. Any such line in it is
  then a clash, so `resolve` spreads it only if you name that copy there.
- Making every copy the same still counts as confirming.

**A reworded secret can still spread,** since only the exact line is known. That happens if it's
reworded in the very file in which you took it out, or in any file that has been edited or renamed
since. It also happens if the save has a line that was written since, if the line is moved as well, or
if it's taken for a rewording of a neighbor that changed too. So reload every editor that had it open.

**The secret can get back into the history,** under a new number. That happens if you confirm or
choose it, or if a new wording that has it is taken in or written over, as by `keep`. Then forget that
one too. While a copy waits with a rewording of the line, `.passages` has that text as well. Backups
that you've already made still have it, and so may the `.passages` of any other top folder, so revoke
a real token as well.

## Old buffers

A save that's fewer edited lines from its copy's latest wording than from any earlier one is a fresh
edit. If it's the only one, and its copy was in step, it's never altered. It may still wait or stop
the passage, as when it undoes part of a change, or writes a line just where one was deleted. Here a
rewording counts as two edited lines.

Any other save with a new wording counts as an old buffer if both of these are true, however alike
the words of its lines are:

- It's an earlier wording that this copy has held, edited only at lines and places that haven't
  changed since.
- It has none of the lines that were written since, apart from blank lines and bare punctuation.

Both edits are then kept, and the log says "was edited in an old buffer, and the newer changes are
kept". If you undo another file's change by hand and edit a second line in the same save, that looks
the same, so the change is kept. Undo it again, and you're asked to confirm.

An editor may still have a copy's empty markers, and typing there mustn't replace the passage. So they
count as an earlier wording, unless more than half of the save's worded lines are ones that the copy
has held. That leaves a limit. If your first edit of such a copy drops most of its words, and at
least half of the worded lines that you save are new, it may wait or stop the passage. Then `choose` it.

Only the text shows how old a buffer is, so these can't be recognized for sure:

- One that edits a line that has changed since, or adds a line where another has been added. If it
  rewrites just the words that changed, it looks like a fresh edit of them.
- One in which you happened to write a line that someone else has written since.
- One whose edit is among identical lines, such as blank ones, and could be at a changed place.
- One that's older than the last edit made in its own file, as when another program edits the file
  behind your editor's back. That's so that you can take back your own typing. A change to every
  copy alike, such as a pull, doesn't count as an edit here.
- One that missed a change from before its file was renamed or moved.
- One that's as near in lines to the latest wording as to its own, as when it deletes or moves a step
  whose lines have changed since.
- One that rewords a forgotten line. "Forgetting a wording" says when that waits.

Such a save may stop the passage or wait for confirmation. But it may also spread as a fresh edit,
and replace the changes that it missed, even on other lines. The history has what it replaced: run
`passages history setup`.

A save that has only some of the changes since an earlier wording, and is nearer to that in words, waits
as going back. But it's a fresh edit if worded lines have been written since, and it has them all, and no
worded line that has been deleted or reworded since. So you can move a step that has just changed, or
delete the one beside a new one. A wording from the history, a copy that's already waiting and a save
that would spread a forgotten line wait all the same. Such a fresh edit may undo a move unasked, or a
change to blank lines, bare punctuation or a repeated line.

A fresh edit can be mistaken too, if it's at least as near in lines to an earlier wording. Reordering
steps just after a line that they shared was deleted is one example, and moving a step while you reword a
line that was just written is another. It may then wait or conflict. Or it may be combined as an old
buffer and lose or double a line, which the log shows by saying "in an old buffer".

Nearness in words goes by single bytes outside ASCII, so that it works without spaces too. Comparing a
save with a long history takes about as long in any script, unless it rewrites most of the passage. For
40 lines and 300 wordings, that takes about 4 s in Russian or Chinese, and 0.05 s in Latin letters.

## What's proved

A *round* is one pass over the files, by a command or the watcher. It *picks* the copies that are to
be updated. A copy *waits* if it's listed as going back, was emptied, or is new and differs.
An edit's *base* is the wording that it's taken to have been made from. A *worded* line has a letter,
a digit or a character outside ASCII. The proofs are about calls that end without a panic, and take
the standard library and the disk at their word.

**Two guesses aren't proved right:** which wording is an edit's base, and which of its lines became
which. The rules below about edits, conflicts and clashes take both as given. "Which line is which"
and "Old buffers" say where they can be wrong. The rules in the first of those are only tested.

**Your files**

- A file is cut at its marker lines and nowhere else, and the pieces are the whole file. Each copy's
  wording is its lines without their comment marks. Which lines count as markers, what their comment
  marks are, and that a sound file isn't refused, are only tested.
- The bytes that are written are the bytes that were read, except between the markers of the copies
  that were picked. Those get the agreed wording, which is never blank.
- Every copy that's picked is written, unless the round fails or lists a problem. That it doesn't do
  so needlessly, and finding the files in the first place, are only tested.
- A copy is written over only if it's blank, or its wording is in the memory that has just been
  saved or was on the disk already, or is one that you've forgotten. That memory reads back the
  same, and only `forget` drops a wording from its history. Knowing a forgotten wording by its
  digests is only tested.
- A file is replaced only after it's been seen to be unchanged, and by a draft that's on the disk. A
  draft is removed only if it's unfinished, or has the contents that its name says. Putting back a
  save that came during the update is only tested.
- A draft is made or removed only once its folder has been locked. That the lock lasts until the
  drafts are finished with, and keeps out a run on another top folder, is only tested. A test looks
  at the lock before each file operation of an update, a failed update and a cleanup.
- `status`, `show`, `history` and `clashes` change no file.

**Forgetting**

- `forget` removes exactly the wordings that you name. Every other wording, of every passage, stays
  under its number. No other command forgets, and a forgotten wording's place is never used again.
  Printing the history is only tested.
- It changes no document, since it saves only in `.passages`.
- The numbers are accepted exactly when there's at least one, and each is that of a wording that
  isn't forgotten, agreed or in a copy. The other refusals, and finding the copies, are only tested.
- Whenever the memory is saved, each line that only a passage's forgotten wordings have is left out
  of its history, and of what's noted about its waiting copies. That the digest in its place hides
  the text, and that nothing else in `.passages` has it, even after a crash, are only tested.
- Taking edits in never adds a line that's known to be forgotten to the agreed wording, unless you've
  made every copy the same. Knowing it by its digest is only tested, and the rules below rely on that.
- Holding back a new line in its place, and keeping both kinds out of `resolve`, are only tested. No
  line is held back in a passage that has forgotten nothing.

**What spreads**

- If you make every copy the same, that wording is agreed and no copy is picked. That takes at least
  two copies that hadn't just fallen behind. A copy that's been deleted doesn't count.
- That never happens while a file that had a copy is being left alone. Noticing that a file can't be
  read, or is being saved, is only tested.
- Apart from that, once a wording is agreed, edits that conflict stop the passage. So do edits that
  would together spread a line that's held back. Otherwise they're all combined, and every copy that
  isn't waiting has the result or is picked to get it. A lone edit that doesn't wait is taken in just
  as it is, if its base is found to be the agreed wording.
- While a passage is stopped, its wording stays and none of its copies is written. It goes on only
  if you `resolve`, `choose` or `keep`, or make every copy the same, even by deleting those that
  differ.
- A copy waits if it's saved with a wording from the history, other than the agreed one or the last
  that it had, or if it's emptied after it has been in step.
- As long as you don't change a waiting copy, it doesn't spread and isn't written over, until you
  decide or what it says is agreed. If you edit it again, that may count as an edit, and spread.
- That holds from round to round while its file has the same number of copies, in the same order. If
  it's moved within its file unchanged, it still isn't taken for an edit. The rest of following a
  copy within its file is only tested.
- Deleting a copy, emptying it or going back can't change the agreed wording, unless that leaves
  several copies that all say the same.
- If a file has gained or lost a copy of a passage since the last round, none of its copies of that
  passage is taken for an edit. So nor is one that's marked where a copy was found gone. Telling a
  gone copy from one in a file that wasn't read, and knowing a copy that comes back as it was, are
  only tested.
- `choose` and `keep` pick every copy that differs. No other command chooses, and only `confirm`
  confirms and only `resolve` resolves.
- `confirm` is accepted exactly when the passage isn't stopped, some copies went back, all to one
  wording, and that combines with the edits since the last return that was noted. The result is
  agreed, and has every line that's new since then. Every copy that isn't emptied or new has it, or
  is picked to get it.
- Every return is noted, even while the passage is stopped. That it's noted with what was agreed at
  the time, and that the last one noted is the latest, are only tested.

**Resolving**

- The agreed wording is cut into places, which together are the whole of it. They're worked out from
  the edited copies alone, so a waiting copy has no say.
- A place is a clash if two of its versions differ. The result has, at each clash, the versions that
  you named, in your order and each once. Any other place has the version that its editors share, or
  is as it was if it has none.
- That each edit is found and put at the right place, an old buffer's clash with what has spread, and
  telling when a conflict can't be pinned, are only tested. The tests compare them with models that
  know which lines were really edited.
- `resolve` is accepted only for a stopped passage, with one answer for each clash, and each name
  standing for one version there. Splitting an answer at its commas, matching a name to a copy, and
  that good answers aren't refused, are only tested.
- The result is agreed, unless it's blank. Every copy that wasn't waiting has it, or is picked to get
  it. A waiting copy isn't picked, and goes on waiting unless it already has that very wording.

**Combining edits**

A line is *new* in an edit if its base has that text nowhere. So a second `cd app` or code fence isn't
new, and it isn't proved to be kept.

- Lining an edit up with its base keeps each of its lines, once and in order. Two edits conflict
  exactly when they differ at the same place, when making both would double or bring back a worded
  line, when a reordering is found to be contested, or when a line is found to be added between two
  deleted ones. Otherwise the result has both changes, each where it was lined up. Finding those last
  two is only tested, as is the rule that an added line is never carried past one that's there just
  once in each of the wordings.
- However two edits are lined up, the result has every line that's new in either, and no line that
  neither has. The lines that are new in just one keep their number and order.
- A line that was agreed, or is new in an edit, is still somewhere in the result, unless an edit
  removed it from its own base, or that base repeats it. So an old buffer whose base is found can't
  drop a line that it never had.

**Old buffers**

- An edit's base is always a wording that its copy has held.
- The empty ones are left out, here and in the rules below, exactly when more than half of the save's
  worded lines are in wordings that the copy has held.
- A save that's nearest in lines to its copy's latest wording is an edit of that, unless it waits, or
  keeps a base from which it conflicts with the agreed wording. The next three rules are about all
  other saves, apart from those that wait over a forgotten line.
- A save with a new wording counts as an old buffer exactly when it fits an earlier one of those. It
  *fits* if it has no worded line that was written since, and its edits line up away from the changes
  made since. NOTES.md has an exception for lines that were only moved.
- An old buffer has no worded line that's newer than its base, and no wording that it fits needs fewer
  edited lines. Its own edit is combined from that base, unless the copy was already waiting.
- Any other new wording is an edit of the copy's latest wording if it's nearest to that, and the copy
  isn't waiting for confirmation.
- Both kinds of save wait instead if another copy in the file was waiting with the same wording.
- The measures of nearness, finding the nearest of the earlier wordings, the choice among ties, and
  whether a save that has only a part of a change waits or is a fresh edit, are only tested.

**Checked as it runs**

- Each reworded copy is checked to have no marker in it, and to read back as the agreed wording.
- Each wording that a round or `confirm` combines is checked for a doubled or brought-back line,
  which makes it a conflict. `resolve` looks for conflicting moves instead, which is only tested.
- When several edits are combined, the result is checked for an added line that has been carried past
  one that's there just once in each wording, which makes it a conflict.
- The diff's matches are checked to be in order, and the program stops if they aren't.

**Only tested**

The rest is only tested, including the command line, watching, what's ignored and what's printed.
The tests try a save before each file operation of a sync, kills, power cuts and failing disks on a
simulated machine, and the scripts in test/ use real files.
