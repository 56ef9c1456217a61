# Notes

## Open questions about the spec
None.

## Rules that must always hold
1. A file belongs to the owners in the last rule that matches it.
2. A single star never matches across a slash.
3. A pattern with no wildcard matches only the path it names.
4. The list shows every file whose set of owners would change, and no other.
5. The rules are never saved while a file in the tree would have no owner.
6. Unless I choose to save and the save is allowed, my rules file stays byte for byte as it was.
7. My save doesn't wipe out a change that a colleague made to the rules while I was editing, even if
   I resume from a copy or a link.
8. Every owner that the list shows, or that lets a save through, is a name.
9. The rules are never saved while a line has a mistake, so what's saved is exactly what my editor
   wrote.
10. Each file in the list is counted under exactly one cause, so the counts add up.
11. A rule that decides a file is never called unused, and every unused rule that isn't excused is
    named or counted.
12. A resumed edit starts from just the text that was kept, and never changes or removes that file.
13. One Ctrl-C, hangup or plain `kill` never loses my edit, whatever happens to the output.

Rules 5 and 7 hold within the limits in README.md, and 7 trusts the fingerprint in the name that I
pass.

## Other rules
### The tree and the rules file
- The tree is everything that isn't a folder, including hidden files and the rules file itself. A
  link counts as a file, and isn't followed. `.git` is left out at any depth, and so is this run's
  kept file, but not an earlier run's. A folder that can't be read stops the run.
- A file that never had an owner blocks the save, though it isn't in the list.
- The rules file has to exist and be UTF-8. It may be empty, or have mistakes to mend.
- Case matters in owners and paths, and the order or repetition of a rule's owners doesn't.
- Any kind of space separates owners, but only an ASCII one ends a pattern. A word that has only
  invisible characters is passed over.

### What's printed
- Standard output has only the list, sorted by path. The editor draws on the terminal even if the
  list goes to a file, and prints to standard output only if there's no terminal at all.
- Standard error has the count of changed files, the causes, the warning, the refusal for mistakes
  and the one for unowned files, in that order. Those four have ten entries at most and count the
  rest, and the causes count those files too. Only the refusals come again when I choose to save.
- In a path, control characters and invalid bytes are written as `\xhh`. In a quoted pattern or
  word, so is every byte outside printable ASCII. In both, a backslash is doubled.
- Lines are numbered from 1, counting blank lines and comments. Those with mistakes are given in
  order, with one entry each: the one on UTF-8 if that applies, and else the first bad word.
- The list is paged unless it's empty, or fits on the screen with all that follows it. A line that
  wraps counts as several rows, but the count always takes one, and the question two.
- If `LESS` isn't set, and `PAGER` is unset or just `less`, a paged list waits for `q`, however
  short it is. A pager that exits with 0 has shown the list. If it fails, the list is printed.

### Causes and unused rules
- A file's deciding rule is the last that matches it. Two rules are alike if they have the same
  pattern, as written, and the same set of owners. So `/a` isn't like `a`, and a word that isn't a
  name makes no difference.
- A listed file's cause is the first of these that applies: `added`, its deciding rule in the edit,
  if no saved rule is like that; `removed`, its deciding saved rule, with its line in the saved
  rules, if no rule in the edit is like that; and `reordered`, its deciding rule in the edit. The
  cause with the most files is first, and ties go by that order and then by line.
- `lost by` names whoever stops owning any of a cause's files, and `gained by` whoever starts to.
  The name with the most such files is first, with ties in byte order. After three, the rest are
  counted.
- A rule is unused if it decides no file. Each saved rule that's unused in the tree as it is now
  excuses one unused rule in the edit that's like it, the earliest first. The warning has the rest,
  in order.
- For an unused rule that matches something, the warning names the first such file by path, and the
  line that decides it. For one that matches nothing, it suggests the first of these that matches a
  file: the pattern with `/**` added, in place of a final slash, and the pattern with `**/` in
  front. So `/a.c` gets no `**/` suggestion, since its slash means the top of the tree.

### The question
- It's always asked, even if nothing changed, and has no default answer. An answer is `s`, `e`, `d`,
  `save`, `edit`, `edit again` or `discard`, in any case and with any spaces around it. Without a
  terminal, answers are read as lines from standard input.
- Editing again starts from the last edit. Every preview compares with the rules as they were saved
  when this run began.
- If the tree changes during the question so that the preview would differ, choosing to save shows
  the new preview and asks again. That includes a warning that would read differently, but not a
  change among the rules that it only counts, if their number stays the same.

### Keeping and resuming
- My edit goes to a new kept file as soon as the editor closes, so even `kill -9`, `Ctrl-\` or a
  second Ctrl-C leaves it, though with no message. The file has only the edit, and only I can read
  it. A save or a discard removes it, and an edit that's just the saved rules isn't kept.
- After a failure, the end of input or a signal, a message names that file, or has the edit itself
  if it can't be kept. If nobody reads the output, the run still ends within ten seconds of the
  signal. In the editor or the pager, Ctrl-C goes to that program alone.
- If the editor saves a change and then fails, its own file is kept, and is named first as "your
  edit". Any earlier edit that this run previewed follows, as "The edit that you last previewed".
- Bytes that aren't UTF-8 become U+FFFD in the kept file, when I edit again and when I resume.
- A kept file's name ends with `.from-` and the fingerprint of the rules that the edit began from,
  however often it's resumed and kept again. If I resume under a name with none, what's kept has
  none either. A link goes by its own name, and no file's time counts.
- If the file to resume can't be read, or is the rules file under any name, the run exits with 2
  before the editor opens, and the message names that file.
- If a resumed edit can only be previewed, I'm told why before the editor opens. A save that isn't
  refused for another reason then fails with 2 and keeps the edit, even if I've typed the
  colleague's change in. But a file whose text is just the saved rules counts as beginning from
  them, whatever its name.
