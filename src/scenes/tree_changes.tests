// A tree that changes while the question waits.
import server/scenarios { main_host, read_file, remove_file, write_file }
import ./helpers {
  answer, docs_edit, explanation, plain_rules, start_plainly_until_asked, start_until_asked,
  untidy_rules, with_five_files, with_three_files,
}
import ./messages { asked, no_changes, one_unused }

const tree_changed = "Not saved yet, because the tree has changed since that preview.\n"

// Makes a file while the question waits, and then saves. Returns what standard error had from the
// first question on.
fn save_after_making(path: Str) -> Text {
  process = start_plainly_until_asked()
  seen = process.stderr().size
  write_file("repo/{path}", "")
  process.type_text("s\ns\n")
  expect process.wait_for_exit(10s) == 0
  process.stderr()[seen..]
}

test "an unowned file that appears during the question blocks the save until it's gone"
    with scenarios {
  edited = "* @all\n*/* @all\n"
  with_three_files([edited], () => {
    process = start_until_asked()
    write_file("repo/src/net/tcp.c", "")
    answer(process, "s\r", "src/net/tcp.c: @all -> (no owner)")
    answer(process, "s\r", "Can't save")
    expect read_file("repo/OWNERS") == untidy_rules

    remove_file("repo/src/net/tcp.c")
    answer(process, "s\r", "0 files would change owners.")
    answer(process, "s\r", "Saved.")
    expect read_file("repo/OWNERS") == edited
  })
}

test "a new file is shown before the save only if it would change owners" with scenarios {
  with_three_files([docs_edit], () => {
    process = start_until_asked()
    write_file("repo/docs/b.md", "")
    answer(process, "s\r", "docs/b.md: @all -> @docs")
    expect read_file("repo/OWNERS") == untidy_rules

    write_file("repo/src/b.c", "")
    answer(process, "s\r", "Saved.")
  })
}

test "a folder that can't be read blocks the save" with scenarios {
  with_three_files([docs_edit], () => {
    process = start_until_asked()
    main_host().edit_disk((edit disk) => disk.denied = ["repo/src/a.c"])
    answer(process, "s\r", "\"repo/src\": access is denied")
    expect process.wait_for_exit(10s) == 2
    expect read_file("repo/OWNERS") == untidy_rules
  })
}

test "a new file that ends the warning is previewed before the save" with scenarios {
  edited = "** @all\nnew/** @all\n"
  with_five_files(plain_rules, [edited, edited], () => {
    expect explanation() + "\n" == no_changes + one_unused(`line 2: "new/**" matches no file`)
    expect save_after_making("new/x") == "{tree_changed}{no_changes}{asked}Saved.\n"
    expect read_file("repo/OWNERS") == edited
  })
}

test "so is one that only changes a suggestion, or the file that the warning names" with scenarios {
  (edited, entry) = each(
    ("new @all\n** @all\n", `line 1: "new" matches no file, but "new/**" would`),
    ("**/*.c @all\n** @all\n", `line 1: "**/*.c" is always overridden, as for new/x.c by line 2`),
  )
  with_five_files(plain_rules, [edited], () => {
    expect save_after_making("new/x.c")
      == "{tree_changed}{no_changes}{one_unused(entry)}{asked}Saved.\n"
  })
}

test "a new file doesn't hold up the save if the warning reads the same" with scenarios {
  with_five_files(plain_rules, ["gone @all\n".repeat(10) + "new/** @all\n** @all\n"], () => {
    expect save_after_making("new/x") == "Saved.\n"
  })
}
