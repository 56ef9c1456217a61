#!/bin/sh
# Tests the output and exit codes of the built program, $PROGRAM. It runs in an empty folder.
set -eu

# Runs a command, saves what it prints in the files out and err, and checks its exit code.
expect_exit() {
  expected_code=$1
  shift
  code=0
  "$@" > out 2> err || code=$?
  if [ "$code" != "$expected_code" ]; then
    echo "$*: expected exit code $expected_code, but got $code: $(cat err)"
    exit 1
  fi
}

expect_text() {
  grep -qF -- "$2" "$1" || { echo "expected '$2' in $1, but got: $(cat "$1")"; exit 1; }
}

# Runs a check in a folder of its own, which has the tree in `repo` and an empty TMPDIR. The file
# `saved` has the rules as they begin, and `docs_edit` has what VISUAL makes of them.
check() (
  echo "$1"
  mkdir "$1"
  cd "$1"
  mkdir -p repo/docs repo/src/net tmp
  touch repo/docs/a.md repo/docs/b.md repo/src/a.c repo/src/net/tcp.c
  echo '** @all' | tee saved > repo/OWNERS
  printf '** @all\ndocs/* @docs\n' > docs_edit
  export TMPDIR="$PWD/tmp" VISUAL="sh -c 'echo docs/\* @docs >> \"\$0\"'"
  "$1"
)

expect_docs_list() {
  printf '%s: @all -> @docs\n' docs/a.md docs/b.md | diff - out
}

# Has the editor make docs_edit and then fail, and sets `kept` to the file that it leaves.
leave_an_edit() {
  expect_exit 2 env VISUAL="sh -c 'cp docs_edit \"\$0\"; exit 1'" "$PROGRAM" repo/OWNERS repo
  kept=$(sed 's/.* left your edit in //' err)
}

a_discard_leaves_the_rules_alone() {
  echo discard | expect_exit 1 "$PROGRAM" repo/OWNERS repo
  expect_docs_list
  cmp saved repo/OWNERS
}
check a_discard_leaves_the_rules_alone

a_save_writes_the_edit() {
  echo save | expect_exit 0 "$PROGRAM" repo/OWNERS repo
  cmp docs_edit repo/OWNERS
}
check a_save_writes_the_edit

nobody_is_asked_about_a_list_that_could_not_be_printed() {
  echo save | expect_exit 2 sh -c '"$PROGRAM" repo/OWNERS repo > /dev/full'
  expect_text err 'the disk is full'
  cmp saved repo/OWNERS
}
check nobody_is_asked_about_a_list_that_could_not_be_printed

visual_comes_before_editor_unless_it_is_empty() {
  printf '** @all\nsrc/** @dev\n' > src_edit
  echo d | expect_exit 1 env EDITOR='cp src_edit' "$PROGRAM" repo/OWNERS repo
  expect_docs_list
  echo d | expect_exit 1 env VISUAL= EDITOR='cp src_edit' "$PROGRAM" repo/OWNERS repo
  printf '%s: @all -> @dev\n' src/a.c src/net/tcp.c | diff - out
}
check visual_comes_before_editor_unless_it_is_empty

a_save_follows_a_link_to_the_rules_and_keeps_their_permissions() {
  ln -s repo/OWNERS link
  chmod 640 repo/OWNERS
  printf '** @new # Jos\303\251\n' > edited
  echo save | expect_exit 0 env VISUAL='cp edited' "$PROGRAM" link repo
  cmp edited repo/OWNERS
  test -L link
  ls -l repo/OWNERS > out
  expect_text out '-rw-r-----'
}
check a_save_follows_a_link_to_the_rules_and_keeps_their_permissions

a_byte_that_is_not_utf8_blocks_the_save() {
  printf '** @new # Jos\303\251\n' | tee saved > repo/OWNERS
  printf '** @new # Jos\351\n' > latin1
  printf 's\nd\n' | expect_exit 1 env VISUAL='cp latin1' "$PROGRAM" repo/OWNERS repo
  expect_text err "line 1: has text that isn't UTF-8"
  cmp saved repo/OWNERS
}
check a_byte_that_is_not_utf8_blocks_the_save

a_pattern_goes_by_the_real_bytes_of_a_name() {
  touch "repo/$(printf 'caf\351')" "repo/$(printf 'caf\364\217\273\251')"
  printf '** @all\ncaf\364\217\273\251 @x\n' > edited
  echo save | expect_exit 0 env VISUAL='cp edited' "$PROGRAM" repo/OWNERS repo
  printf '%s\n' 'caf\xf4\x8f\xbb\xa9: @all -> @x' | diff - out
}
check a_pattern_goes_by_the_real_bytes_of_a_name

an_edit_that_a_failed_editor_left_can_be_resumed_and_saved_untouched() {
  leave_an_edit
  echo save | expect_exit 0 env VISUAL=true "$PROGRAM" --resume "$kept" repo/OWNERS repo
  expect_docs_list
  cmp docs_edit repo/OWNERS
  cmp docs_edit "$kept"
}
check an_edit_that_a_failed_editor_left_can_be_resumed_and_saved_untouched

# A pipe's name has no fingerprint.
an_edit_from_a_pipe_is_not_saved_and_that_is_said_before_the_editor_opens() {
  leave_an_edit
  echo 'OWNERS @colleague' >> repo/OWNERS
  cp repo/OWNERS theirs
  echo save | expect_exit 2 env VISUAL='echo opened >&2; true' \
    bash -c '"$PROGRAM" --resume <(cat "$0") repo/OWNERS repo' "$kept"
  sed '/^opened$/,$d' err > early
  expect_text early "its file's name doesn't say which rules it began from."
  expect_text err 'Your edit is kept in'
  cmp theirs repo/OWNERS
}
check an_edit_from_a_pipe_is_not_saved_and_that_is_said_before_the_editor_opens

a_folder_cannot_be_resumed() {
  expect_exit 2 "$PROGRAM" --resume tmp repo/OWNERS repo
  expect_text err '"tmp"'
}
check a_folder_cannot_be_resumed

missing_rules_are_reported() {
  expect_exit 2 "$PROGRAM" missing repo
  expect_text err 'no such file or folder'
}
check missing_rules_are_reported

the_help_has_the_option() {
  expect_exit 0 "$PROGRAM" --help
  expect_text out usage
  expect_text out '--resume FILE'
}
check the_help_has_the_option
