# Notes

## Open questions
- **Is a save that looks like an old buffer plus a new edit always one?** The files can't tell it
  from someone who undid another file's latest change by hand and edited a second line in the same
  save. It's taken as an old buffer, so both changes are kept, and the log says so. Undoing the
  change again then asks for confirmation.
- **What if an old buffer rewrites exactly the words that had changed?** That looks just like a
  fresh edit of those words, so it spreads. The wording that it replaced stays in the history.
- **How old can a buffer be?** It's taken to be no older than the last edit that was made in its own
  file, so that an author can take back her own typing. So if another program edits a copy behind
  her editor's back, and she saves over that with a new edit, hers counts as fresh.

## Rules that must always hold
1. My text outside the markers is never changed.
2. An edit to one copy reaches the others, in each file's own indentation and comment marks, and
   edits to different lines are all kept.
3. When edits conflict, nothing in that passage changes until I choose.
4. Going back to an earlier wording never spreads until I confirm it.
5. Deleting or emptying one copy never deletes or empties the others.
6. Nothing that I saved is lost, even if I save while the watcher is writing, or the power fails.

## Other rules
- Adding different lines at the same place is a conflict. So are edits that together delete every
  line.
- Making every copy the same by hand, as a checkout does, counts as choosing or confirming, if there
  are at least two.
- If a passage's first copies differ, nothing is agreed or changed until one is chosen.
- A save that undoes only part of another file's change needs confirmation, if it's nearer to the
  earlier wording than to the latest. So does a further edit of a wording that's waiting for it.
- `choose` and `keep` replace every copy, even one whose edit didn't conflict. What they replace goes
  in the history.
- `choose`, `keep` and `confirm` are refused while a file that had a copy is being left alone.
- A copy is known by its file's path. After a rename it counts as new, so if it was edited in the
  same moment it has to be chosen. Empty markers in a file that once had a copy count as emptied.
- Copies can't be nested, and both markers need the same indentation and comment marks. A marker in
  a sentence or right after a quote is ordinary text. One in a Markdown code block is a marker.
- A file is left alone while another program has it open for writing, or while a copy in it has
  git's conflict markers. A read-only file is read, but not updated.
- A wording with `*/` in it isn't written into a ` * ` comment, which it would end. Other ways in
  which text can end a comment or a string aren't noticed.
- A rewritten copy gets its begin marker's line ending, and its blank lines get no trailing space.
- Text is compared as bytes, so UTF-16 files are passed over, and no encoding is converted.
- An update replaces the file, keeping its permissions. Its other hard links keep the old contents.
- A save that's caught in the middle of an update is put back. If a crash or a second save prevents
  that, it's kept in a `.passages-draft-…` file beside the document, and listed. On a disk that
  can't swap two files, such as NFS, a save in the instant before an update can be lost.
- The watcher acts 0.2 s after the last change, or after 2 s if changes keep coming. It retries what
  failed every 10 s. It stops if its folder is moved or removed, or its memory is damaged.
