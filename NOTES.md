# Notes

## Open questions about the spec
None.

## Rules that must always hold
1. A file belongs to the owners in the last rule that matches it.
2. A single star never matches across a slash.
3. A pattern with no wildcard matches only the path it names.
4. The list shows every file whose set of owners would change, and no other.
5. The rules are never saved while a file in the tree would have no owner.
6. Unless I choose to save and the save is allowed, my rules file stays byte for byte as it was.
7. My save doesn't wipe out a change that a colleague made to the rules while I was editing, even if
   I resume from a copy or a link.
8. Every owner that the list shows, or that lets a save through, is a name.
9. The rules are never saved while a line has a mistake, so what's saved is exactly what my editor
   wrote.
10. Each file in the list is counted under exactly one cause, so the counts add up.
11. A rule that decides a file is never called unused, and every unused rule that isn't excused is
    named or counted.
12. A resumed edit starts from just the text that was kept.
13. Resuming never changes or removes the kept file.
14. One Ctrl-C, hangup or plain `kill` never loses my edit, whatever happens to the output.

Nothing locks the tree. Rule 5 is checked on a walk that's made after the answer, so it misses a
file that's added while that walk's owners are worked out, which can take seconds in a large tree.
Rule 7 is checked just before the write, and misses another program's write in the moment between.
For a resumed edit it trusts the fingerprint in the name that I pass.

## Other rules
- The tree is everything that isn't a folder, including hidden files and the rules file itself.
  A link counts as a file, and isn't followed. Files that git ignores are part of it, and only a
  file or folder named exactly `.git` is left out, at any depth. So is the run's own copy of my
  edit, if the temporary folder is in the tree.
- A file that never had an owner blocks the save. It isn't in the list, since its owners don't
  change.
- A folder that can't be read stops the run, since it might hold a file with no owner.
- The rules file has to exist and be UTF-8. An empty one will do to start from.
- After a save, any other hard link to the rules file still has the old text.
- A word that has only invisible characters is passed over. Case matters in owners and paths, and
  the order or repetition of a rule's owners doesn't.
- Any kind of space separates owners, even a no-break space. Only an ASCII one ends a pattern, since
  files' names can have the others.
- Standard output has only the list, sorted by path. Control characters and invalid bytes in it are
  written as `\xhh`, and a backslash is doubled.
- The editor draws on the terminal, even if the list goes to a file. With no terminal at all, what
  the editor prints goes to standard output too.
- After the count of changed files, standard error has the causes, then the warning about unused
  rules, and then any refusals. Only the refusals come again each time I choose to save.
- A file's deciding rule is the last that matches it. Two rules are alike if they have the same
  pattern, as written, and the same set of owners. So `/a` isn't like `a`, and a word that isn't a
  name makes no difference.
- A listed file's cause is the first of these that applies: `added`, its deciding rule in the edit,
  if no saved rule is like that; `removed`, its deciding saved rule, with its line in the saved
  rules, if no rule in the edit is like that; and `reordered`, its deciding rule in the edit.
- The cause with the most files is first, and ties go by that order and then by line. After ten,
  the other causes and their files are counted.
- `lost by` names whoever stops owning any of a cause's files, and `gained by` whoever starts to.
  The name with the most such files is first, with ties in byte order. After three, the rest are
  counted.
- A rule is unused if it decides no file. Each saved rule that's unused in the tree as it is now
  excuses one unused rule in the edit that's like it, the earliest first. The warning names the
  first ten that are left, and counts the rest. It never blocks a save.
- For an unused rule that matches something, the warning names the first such file by path, and the
  line that decides it. For one that matches nothing, it suggests the first of these that matches a
  file: the pattern with `/**` added, in place of a final slash, and the pattern with `**/` in front.
  So `/a.c` gets no `**/` suggestion, since its slash means the top of the tree.
- Causes and the warning number lines, and quote patterns, as mistakes do for lines and words.
- The refusal for mistakes is first, and then the one for files that would have no owner. Each has
  ten entries at most, and counts the rest.
- Lines with mistakes are in order, and are numbered from 1, counting blank lines and comments. Each
  gets one entry: the one on UTF-8 if that applies, and else its first bad word. In that word a
  backslash is doubled, and each byte outside printable ASCII is written as `\xhh`.
- The question is always asked, even if nothing changed, and has no default answer. Without a
  terminal, answers are read as lines from standard input.
- Editing again starts from the last edit, with U+FFFD for any bytes that weren't UTF-8. The next
  preview still compares with the saved rules.
- If the tree changes during the question so that the preview would differ, choosing to save shows
  the new preview and asks again. That includes a warning that would read differently, but not a
  change among the rules that it only counts, if their number stays the same.
- The list goes to the pager unless it fits on the screen with the count, the question and all the
  rows between them. A line that wraps counts as several rows. An empty list is never paged.
- If `LESS` isn't set, and `PAGER` is unset or just `less`, a paged list stays on the screen until I
  press `q`, however short it is.
- Piping the program into a pager needn't look right.
- A pager that exits with 0 has shown the list. If it fails, the list is printed instead.
- After a failure, the end of input, Ctrl-C, a lost connection or a plain `kill`, the edit is kept
  in a temporary file, and a message names it. That copy too has U+FFFD for bytes that weren't
  UTF-8. Only text that my editor has written is kept. In the editor or the pager, Ctrl-C goes to
  that program alone.
- That file is there from when the editor closes, so it's left, with no message, after `kill -9`,
  `Ctrl-\` or a second Ctrl-C. A save or a discard removes it, and so does an edit that's just the
  saved rules.
- If nobody reads the output, a run ends within ten seconds of a signal, and names the file only if
  standard error takes the message.
- If the editor saves a change and then fails, its own file is kept too. So after editing again, two
  files can be named. The first is the newer, and is called "your edit". The second is called "The
  edit that you last previewed", even if it can't be kept and is printed instead.
- A kept file has only the edit. Its name ends with `.from-` and a fingerprint of the saved rules
  that the edit began from, which stays the same however often the edit is resumed and kept again.
- `--resume FILE` opens the editor on FILE's text, with U+FFFD for any bytes that aren't UTF-8. That
  text is my edit even if I change nothing, and the preview compares it with the saved rules as they
  are now.
- If FILE can't be read, or is the rules file under any name, the run exits with 2 before the editor
  opens, and the message names FILE.
- A resumed edit is out of date if the saved rules are neither those that it began from nor the kept
  text itself. I'm told before the editor opens. Saving it fails with 2, even if I've typed the
  colleague's change in, and the edit is kept.
- The same goes, with another reason, if the name that I pass doesn't end with a fingerprint, unless
  FILE's text is just the saved rules. A link goes by its own name, and no file's time counts.
  What's kept from such a run has no fingerprint either.
- If a resumed run fails, the edit is kept in a new file, unless as in any run it's just the saved
  rules. If the editor saves a change and fails before the first preview, only its file is named.
