# Notes

## Open questions about the spec
None.

## Rules that must always hold
1. A file belongs to the owners in the last rule that matches it.
2. A single star never matches across a slash.
3. A pattern with no wildcard matches only the path it names.
4. The list shows every file whose set of owners would change, and no other.
5. The rules are never saved while a file in the tree would have no owner.
6. Unless I choose to save and the save is allowed, my rules file stays byte for byte as it was.
7. My save doesn't wipe out a change that a colleague made to the rules while I was editing.
8. Every owner that the list shows, or that lets a save through, is a name.
9. The rules are never saved while a line has a mistake, so what's saved is exactly what my editor
   wrote.

Nothing locks the tree. Rule 5 is checked on a walk that's made after the answer, so it misses a
file that's added while that walk's owners are worked out, which can take seconds in a large tree.
Rule 7 is checked just before the write, and misses another program's write in the moment between.

## Other rules
- The tree is everything that isn't a folder, including hidden files and the rules file itself.
  A link counts as a file, and isn't followed. Files that git ignores are part of it, and only a
  file or folder named exactly `.git` is left out, at any depth.
- A file that never had an owner blocks the save. It isn't in the list, since its owners don't
  change.
- A rule that matches no file gets no warning.
- A folder that can't be read stops the run, since it might hold a file with no owner.
- The rules file has to exist and be UTF-8. An empty one will do to start from.
- A word that has only invisible characters is passed over. Case matters in owners and paths, and
  the order or repetition of a rule's owners doesn't.
- Any kind of space separates owners, even a no-break space. Only an ASCII one ends a pattern, since
  files' names can have the others.
- Standard output has only the list, sorted by path. Control characters and invalid bytes in it are
  written as `\xhh`, and a backslash is doubled.
- The editor draws on the terminal, even if the list goes to a file. With no terminal at all, what
  the editor prints goes to standard output too.
- Refusals come after the count of changed files, and again each time I choose to save. The one for
  mistakes is first, and then the one for files that would have no owner. Each has ten entries at
  most, and counts the rest.
- Lines with mistakes are in order, and are numbered from 1, counting blank lines and comments. Each
  gets one entry: the one on UTF-8 if that applies, and else its first bad word. In that word a
  backslash is doubled, and each byte outside printable ASCII is written as `\xhh`.
- The question is always asked, even if nothing changed, and has no default answer. Without a
  terminal, answers are read as lines from standard input.
- Editing again starts from the last edit, with U+FFFD for any bytes that weren't UTF-8. The next
  list still compares with the saved rules.
- If the tree changes during the question so that the preview would differ, choosing to save shows
  the new preview and asks again.
- A pager that exits with 0 has shown the list. If it fails, the list is printed instead.
- After a failure, the end of input, Ctrl-C, a lost connection or a plain `kill`, the edit is kept
  in a temporary file, and a message names it. That copy too has U+FFFD for bytes that weren't
  UTF-8. A discarded edit isn't kept, nor is one whose run is ended by `kill -9`, `Ctrl-\` or a
  second Ctrl-C. In the editor or the pager, Ctrl-C goes to that program alone.
- If the editor saves a change and then fails, its own file is kept too. So after editing again, two
  files can be named. The first is the newer, and is called "your edit". The second is called "The
  edit that you last previewed", even if it can't be kept and is printed instead.
