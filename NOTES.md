# Notes

## Rules that must always hold
1. My text outside the markers is never changed.
2. An edit to one copy reaches the others, in each file's own indentation and comment marks, and
   edits to different lines are all kept.
3. When edits conflict, nothing in that passage changes until I choose or resolve.
4. Going back to an earlier wording never spreads until I confirm it.
5. Deleting or emptying one copy never deletes or empties the others.
6. Nothing that I saved is lost, even if I save while the watcher is writing, or the power fails.
7. An old buffer's edit to one line never undoes someone's edit to another line. README.md lists the
   old buffers that can't be recognized.
8. An edit from a reloaded buffer that keeps the latest changes spreads without a question.
9. A new wording in a copy that was found gone never spreads until I choose it.
10. Confirming never undoes an edit made since the latest return.
11. Two runs at once never change my text outside the markers.
12. Resolving keeps every edit that didn't clash, and puts at each clash exactly what I named.
13. Resolving never spreads or overwrites a waiting copy.
14. Listing the clashes changes nothing.
15. Forgetting removes the wordings that I named, and every other wording stays in the history under
    its number.
16. Forgetting changes no document.
17. Combining never carries a line that I added past one that's there just once in each of the
    wordings.
18. A forgotten line never spreads until I confirm or choose it.
19. A lone save that's nearest in lines to the latest wording is never altered.
20. Combining never leaves a line that I added between two that another edit deleted.
21. Having begun as empty markers makes no difference to a save that keeps some worded lines, and adds
    none.

## Other rules
- If more than half of a save's worded lines are ones that its copy has held, it's judged as if the
  copy had never been empty. A repeated line counts each time. That goes for an emptied copy that
  `keep` or `choose` filled in, too. Any other save may be an old buffer of the empty markers.
- If an old buffer fits several earlier wordings, it's taken to be from the one with the fewest
  edited lines, and of those the latest. A rewording is two edited lines, one removed and one added.
- A save that's fewer edited lines from its copy's latest wording than from any earlier one that the
  copy has held is a fresh edit, unless the rules below stop it or make it wait. A deleted line that's
  typed again among new ones doesn't count as moved, but one that's put back elsewhere by itself can.
- Any other save that fits an earlier wording is an old buffer of it, with three exceptions, which
  keep rules 4, 7 and 8:
  - It's nearer to a wording that's waiting to be confirmed. Then it waits too.
  - It has fewer edited lines from a wording that's older still, and lacks one of the changes that
    came between the two. Then it's an edit of the older one, which is usually a conflict.
  - Lines were only moved, repeated or spaced out since, and it's as near to the agreed wording, in
    whole lines. Then it goes by its words, since it may have been reloaded.
- A quick second edit of the same words isn't asked about. If one file changes "node 18" to
  "node 20", and an old buffer then saves "node 22", that spreads.
- A line that a reloaded buffer writes just where one was deleted is a conflict, if it's nearer in
  words to the wording before the deletion. Rule 3 outranks rule 8.
- A save that keeps the latest change, but undoes an earlier one from another file, waits if that
  leaves its words nearer to the wording before both. Rule 4 outranks rule 8.
- A save that would wait as going back to an earlier wording is a fresh edit instead, if the agreed
  wording has worded lines that the earlier one lacks, and the save has every one of them, and no
  worded line that has been deleted or reworded since. A wording from the history, a copy that's already
  waiting or emptied, and a save that waits over a forgotten line all wait regardless.
- There, a line that was both written and deleted since counts, if the copy held it. If the agreed
  wording still has the same text elsewhere, a line counts only if the save has it more often than that,
  and between the same two lines as before.
- Any other save with a new wording is taken to be from the wording with the nearest words that its
  copy has held, and of those the latest.
- Adding different lines at the same place is a conflict. So are edits that together delete every
  line, and moving a line that another edit deletes or moves somewhere else. Blank lines and bare
  punctuation don't count as moved.
- A line that's there just once, both before and after an edit, is the same line. That goes for a
  blank line or a code fence too. An edit that reorders such lines conflicts with a different edit,
  even an old buffer's or a confirmed return, that adds a line or changes a repeated one in that
  stretch. The stretch reaches to the nearest such lines that weren't reordered, or the passage's ends.
- There, moving such a line isn't adding one, and deleting a line is changing it. A line is repeated
  if either edit or their base has it twice. Edits that leave the stretch the same aren't different.
- Adding lines between two neighboring lines conflicts with a different edit that deletes both, even
  an old buffer's or a confirmed return. What an old buffer missed counts as one edit. Edits that
  leave those lines and that place the same aren't different.
- There, moving a line in between the two counts as adding it. A neighbor isn't deleted if it's moved,
  or if a changed line is paired off with it. An old buffer's line goes between the nearest lines that
  the other edit had, so deleting those conflicts too.
- If the two neighbors are deleted by two different edits in one round, the added line stays.
- A reloaded buffer that deletes a line that was just added, along with both of its neighbors, looks
  like an old buffer that never had it. So that conflicts too. Rule 20 outranks rule 8.
- Among neighboring changed lines, one that keeps more than half of an old line's words is its
  rewording. A word is a run of letters, digits or characters outside ASCII, and case counts. The
  closest match wins: it's the one with the most words kept less words lost, and then the fewest
  added. Of two matches that cross, only the closer counts. Ties and other lines are paired off in
  order, leaving over those that are least alike.
- If two edits add the same line at different places, it's kept at both. Two edits may both add or
  delete the same blank line or bare punctuation, such as a code fence.
- Making every copy the same by hand, as a checkout does, counts as choosing or confirming, if there
  are at least two, and no file that had a copy is being left alone. A copy that had only fallen
  behind isn't one of the two. One that's missing at that moment counts as new if it comes back,
  even if it's unchanged.
- Deleting the copies that conflict counts as choosing, if at least two are left and they're all the
  same. So does an editor's removing the file for a moment, if a round falls just then.
- If a passage's first copies differ, nothing is agreed or changed until one is chosen.
- A save that undoes only part of another file's change needs confirmation, if it's nearer to the
  earlier wording than to the latest, unless it keeps every newer line as above. So does a further
  edit of a wording that's waiting for it.
- A return dates from the round that finds it. Only copies that are still waiting count toward the
  latest. One keeps its date if it's moved within its file, or the file is renamed or left alone,
  but not once it has been found gone.
- Changing a waiting copy again isn't a new return, even if it's changed to another earlier wording,
  or emptied in between. So `confirm` keeps every edit since it first went back, and undoing one of
  those takes `choose`.
- A copy that begins to wait while its passage is stopped is followed like any other waiting copy.
- If a copy went back under a release that didn't note when, `confirm` keeps the edits since it was
  last in step. If it never was, they're kept from the first round of this release.
- `choose` and `keep` replace every copy, even one whose edit didn't conflict. What they replace goes
  in the history.
- `choose`, `keep`, `confirm` and `resolve` are refused while a file that had a copy is being left
  alone. `clashes` lists what it finds in the other files.
- If an old buffer adds lines where others have been added since, the clash covers all of those. A
  copy that edits among them is in that clash too, and one that adds a line next to them isn't.
- An old buffer's clash with a change that has spread is listed even if a fresh edit agrees with it.
- Where lines have been deleted, each one that an old buffer rewords is a clash. But if copies that
  were edited from different wordings write there, all that they write is at one place.
- If one edit moves a line and another rewords it, the whole passage is one clash. So it is for a
  conflict in a reordered stretch, and for lines that are added between two deleted ones.
- When the whole passage is one clash, an old buffer's version is the wording in its file, as for
  `choose`. So naming it undoes the changes that it missed.
- If two edits move different lines to one place, that place is a clash. Each line has still gone
  from where it was, so an answer that leaves it out drops it.
- An answer isn't split if it's the whole name of any copy of the passage, even one that isn't in
  that clash. A file's name stands for those of its copies that are in the clash.
- A passage that isn't stopped has no clashes, even if its first copies differ.
- `forget` goes by the history and the agreed wording as `history` prints them. It takes in no edit,
  notes no return and finds no copy gone. It works while the passage is stopped.
- A forgotten wording still counts as an earlier one. A copy that goes back to it waits, and one that
  was cut with it is brought up to date. Writing over such a copy doesn't put it back in the history.
  If it comes to be agreed again, it gets a new number.
- `.passages` keeps a digest of each forgotten line. The line can't be read from it, but someone with
  a backup could check a guess at it.
- If an old buffer brings a forgotten line back along with an edit of its own, and the edit is taken
  in, that save goes in the history under a new number (rule 6). So the line is in `.passages` again
  until that wording is forgotten too.
- A line is forgotten once only forgotten wordings have it, whether or not it was the secret. It stays
  so until it's agreed again, even if the history has it again before that.
- An edit that would spread a forgotten line waits, and is listed as going back. So does one that would
  spread a new line in its place, if the copy has held the forgotten line since its own last edit, and
  the save has no line written since, apart from blank lines and bare punctuation.
- That place reaches to the nearest lines that the save kept. A changed line counts as kept if it
  shares at least half of its old words or of its new ones.
- A save that waits over a forgotten line doesn't stop the passage, even if it conflicts with another
  edit in the same round. The other edit spreads, and `confirm` is then refused.
- A save that conflicts with a change that has spread still stops the passage, and its forgotten line
  is a clash of its own. Naming that copy in `resolve` counts as choosing the line.
- A forgotten line's words are known only while a copy or the history has it. Otherwise they make no
  difference to which wording a save is nearest, unless the save has the line that took its place. A
  copy that was waiting with it goes on waiting, unless it's nearer in whole lines to its base.
- A copy is known by its file's path. After a rename it counts as new, so if it was edited in the
  same moment it has to be chosen. Empty markers that take the place of a copy in one save count as
  emptied, unless the save changes how many copies the file has. Then they're filled in, apart from
  any that were already listed as emptied.
- A copy is found gone by `sync`, the watcher or a decision that's carried out, even if its passage
  is stopped. `status`, `show`, `clashes` and a refused decision remember nothing. A copy in a file
  that has come to be ignored is gone too.
- A new copy in a file takes the place of one that was gone from it, which then can't come back as
  the same copy. If several were gone, it's the last to go.
- If a save both edits a copy and changes how many copies of that passage its file has, the edited
  one counts as new, and has to be chosen. If it both edits and reorders them, they're still
  followed by position. While a passage is stopped, its edits count as just made, here and in a
  rename.
- A wording that's waiting goes on waiting anywhere in its file, even if it's pasted over another
  copy there. Use `choose` to spread it.
- Copies can't be nested, and both markers need the same indentation and comment marks. A marker in
  a sentence or right after a quote is ordinary text.
- Punctuation after a marker's label closes its comment, unless all that's in front is a line
  comment's mark: `#`, `;` or `//`, of any length, or `--`, `%`, `!`, `'`, `::`, `*`, `>` or `REM`.
- A file is left alone while another program has it open for writing, or while a copy in it has
  git's conflict markers. A read-only file is read, but not updated.
- A wording with `*/` in it isn't written into a ` * ` comment, which it would end. Other ways in
  which text can end a comment or a string aren't noticed.
- A rewritten copy gets its begin marker's line ending, and its blank lines get no trailing space.
- Text is compared as bytes, so UTF-16 files are passed over, and no encoding is converted.
- An update replaces the file, keeping its permissions, though it may drop a setgid bit. Its other
  hard links keep the old contents.
- A save that's caught in the middle of an update is put back. If a crash or a second save prevents
  that, it's kept in a `.passages-draft-…` file beside the document, and listed. On a disk that
  can't swap two files, such as NFS, a save in the instant before an update can be lost.
- Runs on a folder and on one inside it take turns to write, but each has its own memory. A file
  whose folder another program keeps locked for 10 s is listed, and tried again.
- The watcher acts 0.2 s after the last change, or after 2 s if changes keep coming. It retries what
  failed every 10 s. It stops if its folder is moved or removed, or its memory is damaged.
