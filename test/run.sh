#!/bin/sh
# Tests the output and exit codes of the built program, $PROGRAM. It runs in an empty folder.
set -eu

# Runs a command, saves what it prints in the files out and err, and checks its exit code.
expect_exit() {
  expected_code=$1
  shift
  code=0
  "$@" > out 2> err || code=$?
  if [ "$code" != "$expected_code" ]; then
    echo "$*: expected exit code $expected_code, but got $code: $(cat err)"
    exit 1
  fi
}

expect_text() {
  grep -qF -- "$2" "$1" || { echo "expected '$2' in $1, but got: $(cat "$1")"; exit 1; }
}

mkdir -p repo/docs
touch repo/docs/a.md
echo '** @all' > repo/OWNERS

export VISUAL="sh -c 'echo docs/\* @docs >> \"\$0\"'"
echo discard | expect_exit 1 "$PROGRAM" repo/OWNERS repo
echo 'docs/a.md: @all -> @docs' | diff - out
echo '** @all' | cmp - repo/OWNERS

# Nobody is asked about a list that couldn't be printed.
echo save | expect_exit 2 sh -c 'TMPDIR=$PWD "$PROGRAM" repo/OWNERS repo > /dev/full'
expect_text err 'the disk is full'
echo '** @all' | cmp - repo/OWNERS

echo save | expect_exit 0 "$PROGRAM" repo/OWNERS repo
printf '** @all\ndocs/* @docs\n' | cmp - repo/OWNERS

# A save follows a link to the rules, and keeps their permissions.
ln -s repo/OWNERS link
chmod 640 repo/OWNERS
printf '** @new # Jos\303\251\n' > edited
echo save | expect_exit 0 env VISUAL='cp edited' "$PROGRAM" link repo
cmp edited repo/OWNERS
test -L link
ls -l repo/OWNERS > out
expect_text out '-rw-r-----'

# A byte that isn't UTF-8 blocks the save.
printf '** @new # Jos\351\n' > latin1
printf 's\nd\n' | expect_exit 1 env VISUAL='cp latin1' "$PROGRAM" repo/OWNERS repo
expect_text err "line 1: has text that isn't UTF-8"
cmp edited repo/OWNERS

# An edit that a failed editor left can be resumed, with an editor that doesn't touch it.
mkdir kept
expect_exit 2 env TMPDIR="$PWD/kept" VISUAL="sh -c 'echo docs/\* @ann >> \"\$0\"; exit 1'" \
  "$PROGRAM" repo/OWNERS repo
kept=$(sed 's/.* left your edit in //' err)
cp "$kept" expected
echo save | expect_exit 0 env VISUAL=true "$PROGRAM" --resume "$kept" repo/OWNERS repo
echo 'docs/a.md: @new -> @ann' | diff - out
cmp expected repo/OWNERS
cmp expected "$kept"

# A pipe's name has no fingerprint, so its edit isn't saved. That's said before the editor opens.
echo 'OWNERS @colleague' >> repo/OWNERS
cp repo/OWNERS theirs
echo save | expect_exit 2 env TMPDIR="$PWD/kept" VISUAL='echo opened >&2; true' \
  bash -c '"$PROGRAM" --resume <(cat "$0") repo/OWNERS repo' "$kept"
sed '/^opened$/,$d' err > early
expect_text early "its file's name doesn't say which rules it began from."
expect_text err 'Your edit is kept in'
cmp theirs repo/OWNERS

# A pattern goes by the real bytes of a name.
mkdir names
echo '** @all' > names/OWNERS
touch "names/$(printf 'caf\351')" "names/$(printf 'caf\364\217\273\251')"
printf '** @all\ncaf\364\217\273\251 @x\n' > edited
echo save | expect_exit 0 env VISUAL='cp edited' "$PROGRAM" names/OWNERS names
printf '%s\n' 'caf\xf4\x8f\xbb\xa9: @all -> @x' | diff - out

# VISUAL comes before EDITOR, unless it's empty.
mkdir -p five/docs five/src/net
touch five/docs/a.md five/docs/b.md five/src/a.c five/src/net/tcp.c
echo '** @all' > five/OWNERS
printf '** @all\ndocs/** @docs\n' > docs_edit
printf '** @all\nsrc/** @dev\n' > src_edit
echo d | expect_exit 1 env VISUAL='cp docs_edit' EDITOR='cp src_edit' "$PROGRAM" five/OWNERS five
printf '%s: @all -> @docs\n' docs/a.md docs/b.md | diff - out
echo d | expect_exit 1 env VISUAL= EDITOR='cp src_edit' "$PROGRAM" five/OWNERS five
printf '%s: @all -> @dev\n' src/a.c src/net/tcp.c | diff - out

expect_exit 2 "$PROGRAM" --resume kept repo/OWNERS repo
expect_text err '"kept"'

expect_exit 2 "$PROGRAM" missing repo
expect_text err 'no such file or folder'

expect_exit 0 "$PROGRAM" --help
expect_text out usage
expect_text out '--resume FILE'
