# Reviews

## 2027-01-07, at 56a1d98
A second look at the same code, where the review below didn't go. I ran the built program, and found
three more bugs. None of them loses data.

### Bugs
**1. With the default pager, a list can scroll off the screen before I can read it.**

The terminal has 24 rows and 80 columns, `less` is installed, and neither `PAGER` nor `LESS` is set.
The rules are `** @all`, and the tree has `docs/0` to `docs/12`. For each N from 0 to 11, the edit
adds the two lines `docs/N @teamN` and `oldN/** @x`.

- Right: the 12 lines of the list stay on the screen until I close the pager, as they do with
  `LESS=R`. README.md says that the pager is used if the list doesn't fit "with what follows it",
  and the ticket in 065ca90 has the count and the causes printed once the pager has closed.
- Seen: nothing waits. The question comes at once, and the screen has the causes, the warning and
  no line of the list, which is only in the terminal's scrollback. The pager is started, but the
  result is as if it weren't.

It happens when the list would fit by itself, but not with what follows. One typo will do: with 20
files in `docs`, adding `docs/** @docs,` left 7 of the 20 lines on the screen.

**2. A rules file with a line for each file takes minutes.**

The tree has 100,000 files named like `services/team012/component34/file5.py`. The rules are 4 MB,
as a script might generate them: one line for each file, with its path, no wildcard and one owner.
The edit changes the owner in line 1, and I answer `s`.

- Right: a few seconds. A Python script that walks the tree and looks each path up in both sets of
  rules takes one.
- Seen: 125 seconds until the one-line list, and 125 more from `s` to `Saved.`, with nothing printed
  meanwhile. With 50,000 files and rules, it was 32 and 29 seconds.

With 100,000 files and a rule for each of 10,000 folders, the whole run took 14 seconds, or 44 if
each pattern began with `**/`. NOTES.md and README.md say that the gap between the last walk and the
save can be seconds, but here it's two minutes.

**3. A pattern with no wildcard can match another file, and miss the one that it names.**

This needs a private-use character, so it's unlikely to be met by chance. The rules are `** @all`.
The tree has two files, whose names are the bytes `caf\xe9` (Latin-1) and `caf\xf4\x8f\xbb\xa9`
(valid UTF-8, ending in U+10FEE9). The edit adds a rule with the second name and the owner `@x`.

- Right: only the second file is listed, by SPEC.md and by rule 3 in NOTES.md. README.md calls that
  rule proved.
- Seen: the list is `caf\xe9: @all -> @x`, and `s` saves. Without the first file, the list is empty,
  and the warning says that the rule matches no file.

### For the owner to decide
- **What I've typed in `vim` but not yet written isn't named after a hangup.** The only message is
  `the editor failed`. Vim's swap file is left in the temporary folder under a hidden, random name,
  so I'm unlikely to find it. NOTES.md promises a kept edit after a lost connection, and doesn't say
  that this covers only what the editor has written. Should the message point to that folder?
- **`ownership-preview OWNERS tree | less` is garbled.** The question is asked while `less` has the
  screen, so the list is drawn as a staircase. After `q` the run waits with no question in sight.
  Should README.md say to use `PAGER` instead?

The review below lists a pager that exits with 0, and a file that's added after the last walk. An
earlier ticket settled both as the program stands.

### What I tried, and found right
- 2,000 random trees and edits, half of them resumed, against a model written from NOTES.md. This
  time it covered all of standard error too: the causes, who loses and gains, the warning with its
  excuses and suggestions, and both refusals.
- 1,500 runs with SIGINT, SIGHUP or SIGTERM in the few milliseconds from the editor's exit to the
  end of the run. Each either saved and said so, or kept the edit and named it.
- Four runs that save at once, 200 times. Just one saved each time, and the rest failed with 2.
- Ctrl-Z and then `kill %1`, `bg` or leaving the shell. `ed`, `more`, `:cq` in `vim`, and editors
  that save on a hangup, ignore it or delete their file.
- Answers from a pipe or a file while there's a terminal, and closed or redirected streams.
- A save keeps the rules file's owner, group, ACL and extended attributes. Paths with `..` after a
  link, a 255-byte name, a 90 MB edit, pipes and looping links in the tree, and folders that come
  and go during the walk. A path of 7,500 bytes stops the run, and the edit is kept.

I ran as root, so I didn't try files or folders that the user isn't allowed to read or write.

## 2027-01-07, at c3d446b
I ran the built program, with and without a terminal, and found two bugs.

### Bugs
**1. Ctrl-C or a plain `kill` loses the edit while a long list is waiting to be read.**

The rules are `** @all`, the tree has 50,000 files named like `src/file_00001.c`, and the edit adds
`src/** @dev`. Run `ownership-preview OWNERS tree 2>&1 | less`, press Ctrl-C once at the first
screen of the list, and quit `less` eight seconds later.

- Right: the edit is kept in a temporary file. NOTES.md promises that after Ctrl-C, a lost
  connection or a plain `kill`, and its only exceptions are `kill -9`, `Ctrl-\` and a second Ctrl-C.
- Seen, in three runs of three: it ends with 130 and no message, and the temporary folder is empty.
  The rules are unchanged, so the edit is nowhere. Without `2>&1`, or with 5,000 files, it's kept.

It needs no pipe. Use 1,000 files and a terminal that has stopped taking output, as a stalled
connection does (a pty that nobody reads), with an empty `PAGER`, a pager that isn't installed, or
`TERM=dumb`. After one SIGTERM or SIGHUP, the run ends in about five seconds with nothing kept.
The edit is kept if that terminal is closed instead, or if `less` has the list.

**2. An edit that's resumed through a link is saved over a colleague's change.**

The rules are `** @all`, and the tree is the one in TICKET.md. While my editor is open, a colleague
adds `src/** @colleague` to the rules. I add `docs/** @docs` and answer `s`, which rightly fails and
keeps my edit in K. I run `ln -s K mine`, resume with `--resume mine`, and answer `s`.

- Right: a warning that the edit is out of date, and a save that fails with 2, as with `--resume K`.
  That's rule 7 in NOTES.md. Its exception is for a kept file whose name has no fingerprint, and K
  still has the name that it was given.
- Seen: no warning, then `Saved.` and exit code 0. The colleague's line is gone from the rules. The
  only sign is that the preview shows it as a line that I removed.

### For the owner to decide
README.md or NOTES.md names each of these gaps, and each could hurt a user.
- **Copying a kept edit turns off the check for a colleague's change.** After `cp K my-edit`, a
  natural way to get it out of the temporary folder, `--resume my-edit` saved over a change that was
  made before the copy, with no warning. So did `--resume <(cat K)`. Should a file with no
  fingerprint get a warning?
- **A change to the rules blocks a resumed save for good**, even if I type that change in too. The
  ticket says that a resumed run is as usual. This is the open question in NOTES.md.
- **The rules can be saved while a file has no owner.** With 100,000 files and 2,000 rules that have
  several wildcards, I added an unowned file three seconds after `s`. The rules were saved nine
  seconds later. SPEC.md says never. Is a window that long acceptable?
- **Another program's write just as I save is lost.** A script added a line within 4 ms of `s`, and
  in 15 runs of 400 that line was gone afterwards.
- **A pager that shows nothing and exits with 0 counts as having shown the list.** With `PAGER=true`
  I could save having seen only the count and the causes.

I also noticed two things that no page mentions. When the terminal really closes, the edit is kept
but the message that names it goes nowhere, so I have to search the temporary folder. And a save
leaves any other hard link to the rules file with the old rules.

### What I tried, and found right
- 1,500 random trees and edits against a model written from README.md. The list, the exit code and
  the saved bytes all agreed.
- Names with line breaks, invalid bytes, stars and direction marks; CR LF, a byte-order mark,
  no-break spaces and Latin-1 in the rules; repeated rules; a repository inside another; the rules
  and the tree reached through links; and the program piped into itself.
- Resuming from a file that's cut short, replaced during the run, 40 days old, or beside the rules.
  Odd temporary folders, and one that disappears or can't take the whole edit.
- Real `vim` and `less`, with Ctrl-C, Ctrl-Z and a terminal that closes in the editor, in the pager
  and at the question.
- 100,000 files with 2,000 rules took from 1 to 9 seconds, depending on the wildcards.
