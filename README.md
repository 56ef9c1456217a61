# Ownership Edit Preview

In a shared repository, a rules file says who owns each path. A small change to it can quietly hand
a folder to the wrong team, or leave it with no owner. This program opens the rules in your editor,
lists the files whose owners your edit would change, and asks whether to save, edit again or
discard. It won't save while any file would have no owner, or any line has a mistake.

## Running it
Build the program in this project's folder, and put it on your path:

    stet release -o out/ownership-preview
    export PATH="$PWD/out:$PATH"

It takes the rules file, and then the folder that the patterns start from. To try it, run these
commands in an empty folder. They make a small tree and an edit, which `cp` puts in for you.

    mkdir -p repo/docs repo/src
    touch repo/docs/guide.md repo/src/main.c
    echo '** @core' > repo/OWNERS
    printf '%s\n' '** @core' 'docs/** @writers' 'src/ @dev' > edit.txt
    VISUAL='cp edit.txt' ownership-preview repo/OWNERS repo

Answer `s` to save, and you'll have seen this:

    docs/guide.md: @core -> @writers
    1 file would change owners.
      added line 2 "docs/**": 1 file, lost by @core, gained by @writers
    Warning: 1 rule would be unused:
      line 3: "src/" matches no file, but "src/**" would
    Save, edit again or discard? [s/e/d] s
    Saved.

The list comes first, with each file's owners before and after. Each of those files is then counted
under one cause, which is a line that you `added` or changed, `removed` or `reordered`. The warning
is about rules that match no file or are always overridden by later ones, and it never blocks a
save. NOTES.md has the exact rules for both.

For real work, run just `ownership-preview repo/OWNERS repo`. It uses the editor in `VISUAL`, or in
`EDITOR` if that's unset or empty. A long list goes to the pager in `PAGER`, or to `less`. The
program exits with 0 if you save, 1 if you discard, and 2 if something fails.

## The rules file
Each line has a pattern and then its owners. The last rule that matches a file wins, even if it
names nobody.

    **             @core           # every file
    docs/**        @writers        # everything below docs
    src/*.c        @ann @bob       # but not src/net/tcp.c
    **/Makefile    @build          # in any folder, or at the top
    my\ notes.txt  @ann            # just this file

- A pattern has to match the file's whole path from the top of the tree. A leading `/` is optional.
- `*` matches any part of one name, and `**` matches across slashes too. `**/` where a name begins
  matches any number of folders, or none. There are no other wildcards.
- A pattern goes by the real bytes of a name, so only a wildcard can match a byte that isn't UTF-8.
- A folder's name doesn't cover what's in it, so write `docs/**`, and not `docs` or `docs/`.
- A backslash makes a pattern's next character literal. A word that begins with `#` starts a
  comment.

An owner has to be a name. That's `@` and then one or more parts joined by single slashes (`@ann`,
`@org/docs-team`), or an address, which is a part, `@` and a part. A part is made of ASCII letters,
digits, `.`, `_`, `-` and `+`, and has at least one letter or digit. Nothing checks that the person
exists.

Any other word between a pattern and its comment is a mistake, and owns nothing. A line is a mistake
too if it has bytes that aren't UTF-8, or the replacement character U+FFFD, even in a comment. An
edit with a mistake is previewed as usual, but it can't be saved until you've mended the line, even
if the rule matches no file or the line was there before.

## If a run fails
After a failure, Ctrl-C or a lost connection, your edit is kept in a temporary file, and a message
names it. If that message never reaches you, look in `TMPDIR` (or /tmp) for a file whose name begins
with `edit-`, or has `-draft.txt` if the editor was still open. To go on with the edit, pass that
file:

    ownership-preview --resume FILE repo/OWNERS repo

The editor opens on that file's text, which counts as your edit even if you change nothing, and the
rest of the run is as usual. The file stays where it is, until you delete it.

If the rules have changed since the edit began, you can preview it but not save it, since that could
wipe out a colleague's change. Run without `--resume` then, and paste your own lines in. The program
tells by a fingerprint of the old rules at the end of the file's name, so keep that name if you
move, copy or link to the file. Under a name with no fingerprint, the edit can only be previewed,
unless its text is just the saved rules.

## Limits
- Files that git ignores need owners too. The program walks the whole tree, and leaves out only
  `.git` and the file that it's keeping your edit in.
- Only text that your editor has written is kept. What you've typed but not yet written isn't.
- A pager goes in `PAGER`, and not in a pipe. After `| less`, the question garbles the screen.
- A save replaces the rules file, so any other hard link to it keeps the old text.
- Nothing is locked. A file that's added after the last walk isn't checked, and that walk can be
  seconds before the save. Another program's write at the moment of the save is lost.
- A preview of 50,000 files takes about a second, with 2,000 rules for teams' folders or with a line
  for each file. If every one of 2,000 rules has several wildcards, it can take about ten.

## What's proved
Stet proves these for every input. The proofs rely on Stet's library. They say when a save may
happen, but not that it will, and they don't rule out a crash or a lost edit.

- **Patterns.** Each matches just the paths that it describes. A single star never matches across a
  slash, and a pattern with no wildcard matches only the path it names.
- **The list.** A file's owners are the names in the last rule that matches it. Of the files that
  the walk finds, the list has a line for just those whose owners would change. You're asked only
  after the list for your latest edit has been printed or sent for paging.
- **Causes and unused rules.** Each listed file gets the right cause, and is counted under no other.
  The rules that are picked for the warning are the newly unused ones, and none decides a file.
- **When it saves.** Your last answer was to save, and every file that a new walk then finds has an
  owner. Every visible word in an owner's place is a name, and the text has no U+FFFD.
- **What it saves.** The text that last came back from your editor goes to the rules file that you
  named, after a check that the file still has the rules that were read at the start. Apart from
  that, the program itself writes only temporary files.
- **Exit codes.** Once the editor has opened, 0 means a save, and 1 means that none was tried.
- **Keeping and resuming.** The program tries to keep a changed text before it previews it. A
  resumed edit starts from its file's text, and that file is checked not to be the rules file. It's
  saved only if the name has the saved rules' fingerprint, or the text is just those rules.

## What's only tested
Tests try these on examples, on generated inputs and against slow models.

- **The walk** finds every file, sorts them, follows no link and stops at a folder it can't read.
- **Names** follow the definition above.
- **What's printed** has the right words, owners, lines and order, for the list and all that follows
  it. The reasons and suggestions in the warning are right.
- **The editor, the pager and the question** work on a real terminal, and the pager gets the whole
  list. A save asks again just when the preview would now differ.
- **An allowed save** goes through with your editor's very bytes, and a crash leaves the old rules
  or the new. It's refused if a colleague has changed the rules.
- **Your edit** survives a failure or a signal, even if nobody reads the output. It goes to a new
  file, which resuming leaves alone. A save or a discard leaves no file behind.
- **Fingerprints** are worked out, put in a file's name and read back correctly.
- **Large trees** get the whole list, and twice the files with a line each take about twice as long.
