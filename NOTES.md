# Notes

## Rules that must always hold
1. My text outside the markers is never changed, even by two runs at once.
2. An edit to one copy reaches the others, in each file's own indentation and comment marks. Edits to
   different lines are all kept, even if one is from an old buffer. README.md lists the old buffers
   that can't be recognized.
3. When edits conflict, nothing in that passage changes until I choose or resolve.
4. Going back to an earlier wording, or to a forgotten line, never spreads until I confirm or choose it.
5. Deleting or emptying one copy never deletes or empties the others.
6. Nothing that I saved is lost, even if I save while the watcher is writing, or the power fails.
7. An edit from a reloaded buffer that keeps the latest changes spreads without a question, and a lone
   save that's nearest in lines to the latest wording is never altered.
8. Having begun as empty markers makes no difference to a save that keeps some worded lines, and adds
   none.
9. A new wording in a copy that was found gone never spreads until I choose it.
10. Combining never carries a line that I added past one that's there just once in each of the
    wordings, or leaves it between two that another edit deleted.
11. Confirming never undoes an edit made since the latest return.
12. Resolving keeps every edit that didn't clash, puts at each clash exactly what I named, and never
    spreads or overwrites a waiting copy. Listing the clashes changes nothing.
13. Forgetting removes the wordings that I named, keeps every other in the history under its number,
    and changes no document.

## Other rules
A *worded* line has a letter, a digit or a character outside ASCII. A *word* is a run of those, and
case counts. In *edited lines*, a rewording counts as two. How *near* two wordings' words are counts
spaces and marks too, and goes by single bytes outside ASCII.

### Which wording a new save was made from
- It's one that its copy has held. Empty markers count as one, even if the copy was emptied and filled
  in again, unless more than half of the save's worded lines are ones that the copy has held. A
  repeated line counts each time.
- If it fits several as an old buffer, it's the one with the fewest edited lines, and of those the
  latest. But if it has fewer still from an older wording, and lacks one of the changes that came
  between the two, it's an edit of the older one, which is usually a conflict.
- It doesn't fit one since which lines were only moved, repeated or spaced out, if it's as near to the
  agreed wording in whole lines.
- If it fits none, it's the one with the nearest words, and of those the latest.
- If it's nearer to a wording that its copy is waiting with, it waits too.
- If that gives an earlier wording, and the save has some of the changes made since but undoes others,
  it waits. That's so even if it keeps the very latest change: rule 4 outranks rule 7.
- It's a fresh edit instead, if worded lines have been written since, and it has every one of them, and
  no worded line that has been deleted or reworded since. A copy that's already waiting or emptied waits
  regardless, and so does a wording from the history, or a save that would spread a forgotten line.
- There, a line that was both written and deleted since counts, if the copy held it. If the agreed
  wording still has the same text elsewhere, a line counts only if the save has it more often than that,
  and between the same two lines as before. In a new step, the same text doesn't hold the save up.
- A line that a reloaded buffer writes just where one was deleted is a conflict, if it's nearer in words
  to the wording before the deletion. Rule 3 outranks rule 7.
- A deleted line that's typed again among new ones doesn't count as moved, but one that's put back
  elsewhere by itself can.

### Combining
- Of a line's rewordings, the closest is the one with the most words kept less words lost, and then the
  fewest added. Of two matches that cross, only the closer counts. When the other lines are paired off
  in order, those that are least alike are left over.
- If two edits add the same line at different places, it's kept at both. Two edits may both add or
  delete the same line that isn't worded, and that doesn't count as moving it.
- In a reordered stretch, moving a line that's there just once isn't adding one. A line is repeated if
  either edit or their base has it twice. Edits that leave the stretch the same don't conflict.
- Moving a line in between two that another edit deletes counts as adding it. A neighbor isn't deleted
  if it's moved, or if a changed line is paired off with it. Edits that leave those lines and that place
  the same don't conflict, and nor does a line whose neighbors two different edits in one round delete.
- An old buffer's line goes between the nearest lines that the other edit had, so deleting those
  conflicts too. If a reloaded buffer deletes a new line with both of its neighbors, rule 10 outranks
  rule 7.

### Deciding
- If a passage's first copies differ, nothing is agreed or changed until one is chosen. It isn't
  stopped, so it has no clashes.
- `choose` and `keep` replace every copy, even one whose edit didn't conflict.
- Making every copy the same counts as choosing or confirming, even for a forgotten line, if there are
  at least two, and no file that had a copy is being left alone. A copy that had only fallen behind isn't
  one of the two. One that's missing at that moment counts as new if it comes back, even unchanged.
- So deleting the copies that conflict can count as choosing. So can an editor's removing the file for a
  moment, if a round falls just then.
- A return dates from the round that finds it, even if the passage is stopped. Only copies that are
  still waiting count toward the latest. One keeps its date if it's moved within its file, or the file
  is renamed or left alone, but not once it has been found gone.
- Changing a waiting copy again isn't a new return, even if it's changed to another earlier wording, or
  emptied in between. So `confirm` keeps every edit since it first went back.
- If a copy went back under a release that didn't note when, `confirm` keeps the edits since it was last
  in step. If it never was, they're kept from the first round of this release.

### Clashes
- While a file is left alone, `clashes` lists what it finds in the others.
- If an old buffer adds lines where others have been added since, the clash covers all of those. A copy
  that edits among them is in that clash too, and one that adds a line next to them isn't.
- An old buffer's clash with a change that has spread is listed even if a fresh edit agrees with it.
- Where lines have been deleted, each one that an old buffer rewords is a clash. But if copies that were
  edited from different wordings write there, all that they write is at one place.
- If two edits move different lines to one place, that place is a clash. Each line has still gone from
  where it was, so an answer that leaves it out drops it.
- In an answer, a file's name stands for those of its copies that are in the clash.

### Forgetting
- `forget` goes by the history and the agreed wording as `history` prints them. It notes no return.
- A forgotten wording still counts as an earlier one. A copy that goes back to it waits, and one that
  was cut with it is brought up to date. Writing over such a copy doesn't put it back in the history.
- A line stays forgotten until it's agreed again, even if the history has it again before that.
- A forgotten line's place reaches to the nearest lines that the save kept. A changed line counts as
  kept if it shares at least half of its old words or of its new ones. Only a worded line that was
  written since shows that the save is fresh.
- A save that waits over a forgotten line doesn't stop the passage, even if it conflicts with another
  edit in the same round. The other edit spreads, and `confirm` is then refused. But edits that would
  spread such a line only when they're combined do stop it.
- A forgotten line's words are known only while a copy or the history has it. Otherwise they make no
  difference to which wording a save is nearest, unless the save has the line that took its place. A
  copy that was waiting with it goes on waiting, unless it's nearer in whole lines to its base.

### Following copies
- A copy is known by its file's path. After a rename it counts as new, so if it was edited in the same
  moment it has to be chosen.
- If a save both edits a copy and changes how many copies of that passage its file has, the edited one
  counts as new. If it both edits and reorders them, they're followed by position. While a passage is
  stopped, its edits count as just made, here and in a rename, and a copy that begins to wait is
  followed like any other.
- Empty markers that take the place of a copy in one save count as emptied, unless the save changes how
  many copies the file has. Then they're filled in, apart from any that were already listed as emptied.
- A copy is found gone by `sync`, the watcher or a decision that's carried out, even if its passage is
  stopped, but not by `forget`, a refused decision or a command that only looks. A copy in a file that
  has come to be ignored is gone too, and one in a file that's left alone isn't.
- A new copy in a file takes the place of one that was gone from it, which then can't come back as the
  same copy. If several were gone, it's the last to go.
- A wording that's waiting goes on waiting anywhere in its file, even if it's pasted over another copy
  there.

### Files
- Copies can't be nested, and both markers need the same indentation and comment marks. A marker in a
  sentence or right after a quote is ordinary text.
- Punctuation after a marker's label closes its comment, unless all that's in front is a line comment's
  mark: `#`, `;` or `//`, of any length, or `--`, `%`, `!`, `'`, `::`, `*`, `>` or `REM`.
- A file is left alone while another program has it open for writing, or while a copy in it has git's
  conflict markers. A read-only file is read, but not updated.
- A wording with `*/` in it isn't written into a ` * ` comment, which it would end.
- A rewritten copy gets its begin marker's line ending, and its blank lines get no trailing space.
- Text is compared as bytes, so UTF-16 files are passed over, and no encoding is converted.
- An update replaces the file, keeping its permissions, though it may drop a setgid bit. Its other hard
  links keep the old contents.
- A save that's caught in the middle of an update is put back. If a crash or a second save prevents
  that, it's kept in a `.passages-draft-…` file beside the document, and listed. On a disk that can't
  swap two files, such as NFS, a save in the instant before an update can be lost.
- Runs on a folder and on one inside it take turns to write. A file whose folder another program keeps
  locked for 10 s is listed, and tried again.
- The watcher acts 0.2 s after the last change, or after 2 s if changes keep coming. It retries what
  failed every 10 s. It stops if its folder is moved or removed, or its memory is damaged.
