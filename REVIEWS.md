# Reviews

## 2027-01-07, at c3d446b
I ran the built program, with and without a terminal, and found two bugs.

### Bugs
**1. Ctrl-C or a plain `kill` loses the edit while a long list is waiting to be read.**

The rules are `** @all`, the tree has 50,000 files named like `src/file_00001.c`, and the edit adds
`src/** @dev`. Run `ownership-preview OWNERS tree 2>&1 | less`, press Ctrl-C once at the first
screen of the list, and quit `less` eight seconds later.

- Right: the edit is kept in a temporary file. NOTES.md promises that after Ctrl-C, a lost
  connection or a plain `kill`, and its only exceptions are `kill -9`, `Ctrl-\` and a second Ctrl-C.
- Seen, in three runs of three: it ends with 130 and no message, and the temporary folder is empty.
  The rules are unchanged, so the edit is nowhere. Without `2>&1`, or with 5,000 files, it's kept.

It needs no pipe. Use 1,000 files and a terminal that has stopped taking output, as a stalled
connection does (a pty that nobody reads), with an empty `PAGER`, a pager that isn't installed, or
`TERM=dumb`. After one SIGTERM or SIGHUP, the run ends in about five seconds with nothing kept.
The edit is kept if that terminal is closed instead, or if `less` has the list.

**2. An edit that's resumed through a link is saved over a colleague's change.**

The rules are `** @all`, and the tree is the one in TICKET.md. While my editor is open, a colleague
adds `src/** @colleague` to the rules. I add `docs/** @docs` and answer `s`, which rightly fails and
keeps my edit in K. I run `ln -s K mine`, resume with `--resume mine`, and answer `s`.

- Right: a warning that the edit is out of date, and a save that fails with 2, as with `--resume K`.
  That's rule 7 in NOTES.md. Its exception is for a kept file whose name has no fingerprint, and K
  still has the name that it was given.
- Seen: no warning, then `Saved.` and exit code 0. The colleague's line is gone from the rules. The
  only sign is that the preview shows it as a line that I removed.

### For the owner to decide
README.md or NOTES.md names each of these gaps, and each could hurt a user.
- **Copying a kept edit turns off the check for a colleague's change.** After `cp K my-edit`, a
  natural way to get it out of the temporary folder, `--resume my-edit` saved over a change that was
  made before the copy, with no warning. So did `--resume <(cat K)`. Should a file with no
  fingerprint get a warning?
- **A change to the rules blocks a resumed save for good**, even if I type that change in too. The
  ticket says that a resumed run is as usual. This is the open question in NOTES.md.
- **The rules can be saved while a file has no owner.** With 100,000 files and 2,000 rules that have
  several wildcards, I added an unowned file three seconds after `s`. The rules were saved nine
  seconds later. SPEC.md says never. Is a window that long acceptable?
- **Another program's write just as I save is lost.** A script added a line within 4 ms of `s`, and
  in 15 runs of 400 that line was gone afterwards.
- **A pager that shows nothing and exits with 0 counts as having shown the list.** With `PAGER=true`
  I could save having seen only the count and the causes.

I also noticed two things that no page mentions. When the terminal really closes, the edit is kept
but the message that names it goes nowhere, so I have to search the temporary folder. And a save
leaves any other hard link to the rules file with the old rules.

### What I tried, and found right
- 1,500 random trees and edits against a model written from README.md. The list, the exit code and
  the saved bytes all agreed.
- Names with line breaks, invalid bytes, stars and direction marks; CR LF, a byte-order mark,
  no-break spaces and Latin-1 in the rules; repeated rules; a repository inside another; the rules
  and the tree reached through links; and the program piped into itself.
- Resuming from a file that's cut short, replaced during the run, 40 days old, or beside the rules.
  Odd temporary folders, and one that disappears or can't take the whole edit.
- Real `vim` and `less`, with Ctrl-C, Ctrl-Z and a terminal that closes in the editor, in the pager
  and at the question.
- 100,000 files with 2,000 rules took from 1 to 9 seconds, depending on the wildcards.
