# Notes

## Open questions about the spec
- **Should a pattern that names a folder cover what's in it?** The spec says that a pattern with no
  wildcard matches only the path it names, so `docs` and `docs/` match no file here, and `*.md`
  matches only at the top of the tree. GitHub's CODEOWNERS reads all three more widely, so this
  preview isn't a guide to what GitHub would do.
- **Is a file that git ignores part of the tree?** Here it is, so build output needs an owner too.
  Only `.git` is left out.
- **Does a file that had no owner before the edit block the save?** Here it does, since the spec
  says "any file". It isn't in the list of changes, because its owners don't change.

## Rules that must always hold
1. A file belongs to the owners in the last rule that matches it.
2. A single star never matches across a slash.
3. A pattern with no wildcard matches only the path it names.
4. The list shows every file whose set of owners would change, and no other.
5. The rules are never saved while a file in the tree would have no owner.
6. Unless I choose to save and the save is allowed, my rules file stays byte for byte as it was.
7. My save doesn't wipe out a change that a colleague made to the rules while I was editing.
