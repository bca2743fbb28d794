# Notes

## Open questions
- **Is a save that looks like an old buffer plus a new edit always one?** The files can't tell it
  from someone who undid the latest change by hand and edited another line in the same save. It's
  taken as an old buffer, so both changes are kept, and the log says so. Undoing the change again
  then asks for confirmation.
- **What if an old buffer rewrites exactly the words that had changed?** That looks just like a
  fresh edit of those words, so it spreads. The wording that it replaced stays in the history.

## Rules that must always hold
1. My text outside the markers is never changed.
2. An edit to one copy reaches the others, in each file's own indentation and comment marks, and
   edits to different lines are all kept.
3. When edits conflict, nothing in that passage changes until I choose.
4. Going back to an earlier wording never spreads until I confirm it.
5. Deleting or emptying one copy never deletes or empties the others.
6. Nothing that I saved is lost, even if I save while the watcher is writing, or the power fails.
