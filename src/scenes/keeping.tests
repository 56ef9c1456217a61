// Keeping the edit when a run fails, and leaving no file behind when it doesn't.
import io
import server/scenarios {
  CommandResult, main_host, read_file, remove_file, run_command, write_file,
}
import ./helpers {
  command, docs_edit, names_in, plain_rules, start_plainly_until_asked, start_until_asked,
  unowned_edit, untidy_rules, with_five_files, with_three_files,
}
import ./messages { asked, no_changes }

// What a message says just before a kept file's path.
pub const your_edit = "Your edit is kept in"
pub const left_by_editor = "ownership-preview: the editor failed, and left your edit in"
pub const last_previewed = "The edit that you last previewed is kept in"

pub type Ending = no_answer | editor_fails | editor_saves_and_fails

// Returns the temporary files that the messages name, in order.
pub fn named_files(messages: Str) -> List<Text> {
  messages.words().filter(word => word.starts_with("/tmp/")).map(word => "{word}")
}

// Expects the messages to name just these files. Each is given as its message and its text.
pub fn expect_kept(messages: Str, expected: [(Str, Str)]) {
  paths = named_files(messages)
  expect paths.size == expected.size
  for at, (message, text) in expected {
    expect messages.lines().has("{message} {paths[at]}")
    expect read_file(paths[at]) == text
  }
}

test "the edit is kept if the question isn't answered, or the editor fails later" with scenarios {
  with_three_files([docs_edit], () => {
    outcome = run_command(command, input: each("", "e\n"))
    expect outcome.exit_code == 2
    expect_kept(outcome.stderr, [(your_edit, docs_edit)])
    expect read_file("repo/OWNERS") == untidy_rules
  })
}

test "an edit that's saved by an editor that then fails is kept, and not used" with scenarios {
  with_three_files(["** @new :cq"], () => {
    outcome = run_command(command, input: "s\n")
    expect outcome.exit_code == 2
    expect_kept(outcome.stderr, [(left_by_editor, "** @new :cq")])
    expect read_file("repo/OWNERS") == untidy_rules
  })
}

test "if the editor saves a second edit and then fails, the two edits are told apart"
    with scenarios {
  second = "{docs_edit}src/** @dev # :cq"
  with_three_files([docs_edit, second], () => {
    outcome = run_command(command, input: "e\n")
    expect outcome.exit_code == 2
    expect_kept(outcome.stderr, [(left_by_editor, second), (last_previewed, docs_edit)])
    expect read_file("repo/OWNERS") == untidy_rules
  })
}

test "however a run fails, only the newest edit is called my edit" with scenarios {
  ending = each(Ending.all)
  previewed = List.filled_by(each(1..=2), _ => "{each(untidy_rules, docs_edit, unowned_edit)}")
  latest = previewed[previewed.size - 1]
  var edits = copy previewed, expected = List<(Str, Str)>()
  if ending is :editor_saves_and_fails {
    edits.push("** @new :cq")
    expected.push((left_by_editor, "** @new :cq"))
  }

  if latest != untidy_rules {
    expected.push((if expected.is_empty() { your_edit } else { last_previewed }, latest))
  }

  with_three_files(edits, () => {
    edits_again = previewed.size - if ending is :no_answer { 1 } else { 0 }
    outcome = run_command(command, input: "e\n".repeat(edits_again))
    expect outcome.exit_code == 2
    expect_kept(outcome.stderr, expected)
  })
}

test "a kept file's name says which saved rules the edit began from" with scenarios {
  with_three_files([each(docs_edit, "** @new :cq")], () => {
    write_file("repo/OWNERS", "abc")
    expect run_command(command).stderr.ends_with(".from-ba7816bf8f01cfea\n")
    expect names_in("/tmp").size == 1
  })
}

test "an edit is kept even if the temporary folder is cleaned during the question" with scenarios {
  with_three_files([docs_edit], () => {
    process = start_until_asked()
    for name in names_in("/tmp") { remove_file("/tmp/{name}") }
    process.type_text("\u{4}")
    expect process.wait_for_exit(10s) == 2
    expect_kept(process.terminal_output(), [(your_edit, docs_edit)])
  })
}

test "if the temporary folder itself is removed, the edit is printed instead" with scenarios {
  with_five_files(plain_rules, [docs_edit], () => {
    process = start_plainly_until_asked()
    main_host().run_function(() => io.remove_tree("/tmp"))
    process.close_input()
    expect process.wait_for_exit(10s) == 2
    expect read_file("repo/OWNERS") == plain_rules
    expect process.stderr().cut_text(asked).1
      == "ownership-preview: the question wasn't answered\n"
        + "Your edit couldn't be kept (\"/tmp\": no such file or folder), so here it is:\n"
        + "{docs_edit}\n"
  })
}

test "neither a save nor a discard leaves a file behind" with scenarios {
  (input, exit_code) = each(("e\ns\n", 0), ("e\nd\n", 1))
  with_three_files([unowned_edit, docs_edit], () => {
    expect run_command(command, input: input).exit_code == exit_code
    expect names_in("repo") == ["OWNERS", "docs", "src"]
    expect names_in("/tmp").is_empty()
  })
}

test "an edit that's undone leaves no file behind, even if the run fails" with scenarios {
  with_three_files([docs_edit, untidy_rules], () => {
    expect run_command(command, input: "e\n").exit_code == 2
    expect names_in("/tmp").is_empty()
  })
}

test "runs at the same time neither replace nor remove each other's kept files" with scenarios {
  with_three_files([docs_edit, docs_edit, unowned_edit], () => {
    (keeping, saving, discarding) = (start_until_asked(), start_until_asked(), start_until_asked())
    saving.type_text("s\r")
    discarding.type_text("d\r")
    expect (saving.wait_for_exit(10s), discarding.wait_for_exit(10s)) == (0, 1)

    keeping.signal(:kill)  // So that it can't write its file again.
    expect names_in("/tmp").map(name => read_file("/tmp/{name}")) == [docs_edit]
  })
}

test "the temporary folder can be in the tree, and the run's kept file isn't one of its files"
    with scenarios {
  edited = "OWNERS @all\n*/a.* @all\n"
  with_three_files([edited], () => {
    main_host().run_function(() => io.make_folders("repo/tmp"))
    expect run_command("TMPDIR=repo/tmp {command}", input: "s\n")
      == CommandResult { stderr: "{no_changes}{asked}Saved.\n" }
    expect (read_file("repo/OWNERS"), names_in("repo/tmp").size) == (edited, 0)
  })
}
