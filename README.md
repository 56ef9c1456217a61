# Ownership Edit Preview

Opens a repository's ownership rules in your editor, lists the files whose owners your edit would
change, and asks whether to save, edit again or discard. It won't save while any file would have no
owner.

## Running it
Build it with `stet release -o out/ownership-preview`. Then give it the rules file, and the folder
that the patterns start from. Here the rules were `** @core`, and the edit adds `docs/** @writers`:

    $ out/ownership-preview repo/OWNERS repo
    docs/guide.md: @core -> @writers
    1 file would change owners.
    Save, edit again or discard? [s/e/d] s
    Saved.

It uses the editor in `VISUAL` or `EDITOR`, and the pager in `PAGER` (or `less`) if the list doesn't
fit on the screen. It exits with 0 if you save, 1 if you discard, and 2 if something fails.

## The rules file
Each line has a pattern and then its owners. The last rule that matches a file wins, even if it
names nobody.

    **             @core           # every file
    docs/**        @writers        # everything below docs
    src/*.c        @ann @bob       # but not src/net/tcp.c
    **/Makefile    @build          # in any folder, or at the top
    my\ notes.txt  @ann            # just this file

- A pattern has to match the file's whole path from the top of the tree. A leading `/` is optional.
- `*` matches any part of one name, and `**` matches across slashes too. `**/` where a name begins
  matches any number of folders, or none. There are no other wildcards.
- A folder's name doesn't cover what's in it, so write `docs/**`, and not `docs` or `docs/`.
- A backslash makes a pattern's next character literal. A word that begins with `#` starts a comment.

## What's proved
- A pattern with no star and no backslash matches the path it names, and no other.
- In a pattern with no `**`, a star never matches across a slash. For any pattern, once it's been
  read into stars and literal text, matching follows the definitions above.
- A file's owners come from the last rule that matches it.
- Of the files that were found, the list of changes has exactly those whose owner set differs, each
  with its owners before and after.
- The rules are saved only if your last answer was to save, and every file in the latest listing of
  the tree has an owner under the very text that's written. A run that ends in a discard never tries
  to save.

## What's only tested
- Reading lines, escapes and `**` from the rules file, and reading your answer.
- Finding the files, and finding them again after you choose to save.
- Printing and paging the list, and running the editor, which gets only a copy of the rules.
- That an allowed save goes through, leaves the old rules or the new after a crash, and is refused
  if someone else has changed the rules meanwhile.
- A tree of 50,000 files with 2,000 rules, whose preview takes about a second.
