# Ownership Edit Preview

Opens a repository's ownership rules in your editor, lists the files whose owners your edit would
change, says which lines move them and which rules would be unused, and asks whether to save, edit
again or discard. It won't save while any file would have no owner, or any line has a mistake.

## Running it
Build it with `stet release -o out/ownership-preview`. Then give it the rules file, and the folder
that the patterns start from. Here the rules were `** @core`, and the edit adds `docs/** @writers`
and `src/ @dev`:

    $ out/ownership-preview repo/OWNERS repo
    docs/guide.md: @core -> @writers
    1 file would change owners.
      added line 2 "docs/**": 1 file, lost by @core, gained by @writers
    Warning: 1 rule would be unused:
      line 3: "src/" matches no file, but "src/**" would
    Save, edit again or discard? [s/e/d] s
    Saved.

Each file in the list is counted under one cause: a line that you `added` or changed, one that you
`removed`, which has its number in the saved rules, or one that you `reordered`. A rule is unused if
it matches no file, or is always overridden by later ones. The warning leaves out those that were
already unused in the saved rules, and never blocks a save. NOTES.md has the exact rules for both.

It uses the editor in `VISUAL` or `EDITOR`, and the pager in `PAGER` (or `less`) if the list doesn't
fit on the screen with what follows it. Unless you've set `LESS`, plain `less` then waits for `q`,
however short the list is.

It exits with 0 if you save, 1 if you discard, and 2 if something fails. After a failure or Ctrl-C,
it tells you where it has kept your edit. If that message never reaches you, look in `TMPDIR` (or
/tmp) for a file whose name begins with `edit-`, or has `-draft.txt` if the editor was still open.

To go on with that edit, pass the file that it named:

    $ out/ownership-preview --resume FILE repo/OWNERS repo

The editor opens on that file's text, which counts as your edit even if you change nothing, and the
rest of the run is as usual. The file stays where it is, until you delete it.

If the rules have changed since that edit began, you can preview it but not save it, since that
could wipe out a colleague's change. Run without `--resume` then, and paste your own lines in. The
program tells by a fingerprint of the old rules at the end of the file's name, so keep that name if
you move, copy or link to the file. If the name that you pass doesn't end with a fingerprint, you
can preview the edit but not save it, and the same goes for any edit that's kept from that run. The
one exception is a file whose text is just the saved rules.

## The rules file
Each line has a pattern and then its owners. The last rule that matches a file wins, even if it
names nobody.

    **             @core           # every file
    docs/**        @writers        # everything below docs
    src/*.c        @ann @bob       # but not src/net/tcp.c
    **/Makefile    @build          # in any folder, or at the top
    my\ notes.txt  @ann            # just this file

- A pattern has to match the file's whole path from the top of the tree. A leading `/` is optional.
- `*` matches any part of one name, and `**` matches across slashes too. `**/` where a name begins
  matches any number of folders, or none. There are no other wildcards.
- A pattern goes by the real bytes of a name, so only a wildcard can match a byte that isn't UTF-8.
- A folder's name doesn't cover what's in it, so write `docs/**`, and not `docs` or `docs/`.
- A backslash makes a pattern's next character literal. A word that begins with `#` starts a comment.

An owner has to be a name. That's `@` and then one or more parts joined by single slashes (`@ann`,
`@org/docs-team`), or an address: a part, `@` and a part. A part is made of ASCII letters, digits,
`.`, `_`, `-` and `+`, and has at least one letter or digit. Nothing checks that the person exists.

Any other word between a pattern and its comment is a mistake, and owns nothing. A line is a mistake
too if it has bytes that aren't UTF-8, even in a comment. The program can't tell those from a real
U+FFFD, the replacement character, so rules that have that character can't be saved either.

An edit with a mistake is previewed as usual, but can't be saved, even if the rule matches no file
or the line was there before. Saved rules that have such words or U+FFFD still open, so that you can
mend them.

    Can't save, because 2 lines have mistakes:
      line 2: "@ann," isn't an owner's name
      line 5: has text that isn't UTF-8

## What's proved
Patterns and rules:
- Every pattern matches just the paths that its text describes, by the definitions above, which
  src/meaning.stet spells out.
- A single star never matches across a slash, whatever else is in the pattern.
- A pattern with no wildcard matches the path it names, and no other, even if it has escapes.
- Each line that isn't blank or a comment is a rule. Its pattern ends at the first ASCII white
  space that isn't escaped, and its owners are the names among the words from there to any comment.
- Every owner, in a rule or in the list, is a name. Here and below, it's proved that a name has an
  `@`, and only ASCII letters, digits and `._-+@/`. The rest of the definition above is only tested.
- A file's owners come from the last rule that matches it.

The list:
- Every file that the walk of the tree finds is checked, unless it's named `.git` or has the
  name of this run's copy of your edit. The only folders that it's told to skip are named `.git`.
  Each path is matched by its real bytes. The walk itself is only tested.
- The list has one line for each of those files whose set of owners would change, and no other.
- Each line begins with its file's name, if that's printable ASCII with no backslash. The rest of
  the line, including the owners that it shows, is only tested.
- You're asked, and the rules are saved, only after the whole list for your latest edit and the
  latest walk has been printed or sent for paging. That your pager gets all of it is only tested.

Causes and unused rules, as they're worked out for your latest edit and the latest walk. Turning
them into text and printing it is only tested.
- Each file in the list has the first of `added`, `removed` and `reordered` that applies to it, with
  that rule's line and pattern.
- Each is counted under that cause and no other, so the counts add up to the length of the list.
- The warning counts just the unused rules that weren't already unused in the saved rules, and names
  the first ten of them. It never names a line that decides a file.

Saving:
- The rules are saved only if your last answer was `s` or `save`.
- The tree is walked again after that answer, and every file that's found has an owner under the
  rules that are saved. A file that's added between that walk and the save isn't checked, and in a
  large tree they can be seconds apart.
- In what's saved, every visible word between a pattern and its comment is a name.
- What's saved is the text that last came back from your editor, and it has no U+FFFD. That such a
  text is byte for byte what your editor wrote is only tested.
- It goes to the rules file that you named. Every save first checks that the file still holds the
  rules that were read at the start, but another program's write just after that check is lost.
- Apart from that, the program writes only temporary files. What your editor and pager do is up to
  them.
- Once the editor has been opened, the exit code is 0 only after a save. A run that exits with 1
  never tried to save.

Keeping and resuming:
- Before an edit is previewed, the program has tried to write it to a temporary file, unless it's
  just the saved rules. That the file is still there after a signal is only tested.
- The editor first opens on just the text of the file that you named, with U+FFFD for bytes that
  aren't UTF-8. Without `--resume`, it opens on the saved rules.
- The kept file is left alone: nothing is saved without a check, at the start, that it isn't the
  rules file, and a run renames only the file that its editor left, and replaces or removes only
  its own copy of your edit. That this copy has a new name is only tested.
- A resumed edit is saved only if the name that you pass has the saved rules' fingerprint, or the
  saved rules are the kept text itself. Working out a fingerprint, putting the right one in a name
  and finding it there are only tested.

The proofs rely on Stet's library, such as for splitting lines and words, and for comparing and
replacing files. They don't rule out a crash or a lost edit, and they say when a save may happen,
but not that it will.

## What's only tested
- That the walk finds every file, sorts them, follows no link and stops at a folder it can't read.
- How a line shows the owners before and after, and an unusual name. The summary and the refusals,
  including which lines and words they name.
- The order of the causes, who loses and gains their files, and the count of those after the tenth.
  Why a rule is unused, and what's suggested for it. That a save asks again just when the preview
  would differ. The causes and the warning are also compared with a simple model.
- Choosing and feeding the pager, reading your answer from the terminal, and running the editor,
  which gets only a copy of the rules, and draws on the terminal even if the list goes to a file.
  That the real `less` waits on a list of any length.
- That an allowed save goes through, leaves the old rules or the new after a crash, and is refused
  if someone else has changed the rules meanwhile. That your edit is kept after a failure, Ctrl-C, a
  lost connection or a plain `kill`, even if nobody reads the output, and that two kept edits are
  told apart. That a save or a discard leaves no file behind.
- That a kept edit can be resumed and saved, and is kept in a new file if that run fails too. That
  copying it, linking to it and keeping it again never let it be saved over a colleague's change.
- A tree of 50,000 files with 2,000 rules, whose preview takes about a second. Its whole list is
  checked, both printed and paged, when every file changes owners. Most of those rules begin with a
  team's own folder. With several wildcards in every rule, the same size took about ten seconds.
  Explaining the warning tries at most 30 more patterns on each file.
- Rules with a line for each of 50,000 files and no wildcards, which take under a second to preview
  and save, and about twice that for 100,000.
