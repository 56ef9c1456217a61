// Answering the question, and what a save or a discard does to the rules file.
import io
import server/scenarios {
  CommandResult, check_all_or_nothing, read_file, remove_file, run_command, write_file,
}
import ../main
import ./helpers {
  answer, command, docs_edit, edited_file, names_in, plain_rules, start_until_asked, unowned_edit,
  untidy_rules, with_five_files, with_three_files,
}
import ./keeping { expect_kept, your_edit }
import ./messages { asked, one_doc_summary, two_docs_list, two_docs_summary }

fn editor_that_always_edits(_program: Str) -> u8 {
  io.save(edited_file(), docs_edit) catch _ { return 1 }
  0
}

test "saving writes exactly what was edited" with scenarios {
  with_three_files([docs_edit], () => {
    expect run_command(command, input: each("s\n", " Save \r\n", "s")) == CommandResult {
      stdout: "docs/a.md: @all -> @docs\n",
      stderr: "{one_doc_summary}{asked}Saved.\n",
    }

    expect read_file("repo/OWNERS") == docs_edit
  })
}

test "discarding leaves the rules as they were" with scenarios {
  with_three_files([docs_edit], () => {
    expect run_command(command, input: "d\n") == CommandResult {
      exit_code: 1,
      stdout: "docs/a.md: @all -> @docs\n",
      stderr: "{one_doc_summary}{asked}Discarded.\n",
    }

    expect read_file("repo/OWNERS") == untidy_rules
  })
}

test "an unclear answer is asked for again, and no answer saves nothing" with scenarios {
  with_three_files([docs_edit], () => {
    outcome = run_command(command, input: "\nsure\n")
    expect outcome.exit_code == 2
    expect outcome.stderr.count("Please answer s, e or d.\n{asked}") == 2
    expect read_file("repo/OWNERS") == untidy_rules
  })
}

test "an answer can be spelled out, in any case and with spaces around it" with scenarios {
  with_five_files(plain_rules, [docs_edit, docs_edit, docs_edit], () => {
    previews = "{two_docs_summary}{asked}".repeat(3)
    expect run_command(command, input: "Edit\n edit again \nyes\nDISCARD\n") == CommandResult {
      exit_code: 1,
      stdout: two_docs_list.repeat(3),
      stderr: "{previews}Please answer s, e or d.\n{asked}Discarded.\n",
    }

    expect read_file("repo/OWNERS") == plain_rules
    expect names_in("/tmp").is_empty()
  })
}

test "at a terminal, only a save changes the rules" with scenarios {
  (keys, exit_code) = each(("s\r", 0), ("d\r", 1), ("\u{3}", 2), ("\u{4}", 2))
  with_three_files([docs_edit], () => {
    process = start_until_asked()
    process.type_text(keys)
    expect process.wait_for_exit(10s) == exit_code
    expect read_file("repo/OWNERS") == if exit_code == 0 { docs_edit } else { untidy_rules }
  })
}

test "of two maintainers who save at once, one is refused" with scenarios {
  edits: List<Text> = ["** @ann", "** @bob"]
  with_three_files(edits, () => {
    processes = [start_until_asked(), start_until_asked()]
    for process in processes { process.type_text("s\r") }
    exit_codes = processes.map(process => process.wait_for_exit(10s) else panic("it exits"))
    expect exit_codes.sorted() == [0, 2]
    expect read_file("repo/OWNERS") == edits[if exit_codes[0] == 0 { 0 } else { 1 }]
  })
}

test "a colleague's change to the rules survives, and so does the edit" with scenarios {
  with_three_files([docs_edit], () => {
    process = start_until_asked()
    write_file("repo/OWNERS", "** @colleague")
    process.type_text("s\r")
    expect process.wait_for_exit(10s) == 2
    expect read_file("repo/OWNERS") == "** @colleague"
    expect_kept(process.terminal_output(), [(your_edit, docs_edit)])
  })
}

test "a colleague's change survives editing again, even if it removed the rules" with scenarios {
  theirs: Text? = each("** @colleague", "", none)
  with_three_files([unowned_edit, docs_edit], () => {
    process = start_until_asked()
    if theirs is some(text) { write_file("repo/OWNERS", text) } else { remove_file("repo/OWNERS") }
    answer(process, "e\r", "docs/a.md: @all -> @docs")
    process.type_text("s\r")
    expect process.wait_for_exit(10s) == 2
    expect read_file("repo/OWNERS") == theirs
  })
}

test "after a crash or a disk failure, the rules are the old ones or the new" with scenarios {
  set_time_limit(120s)
  scenarios.run(
    main.main,
    autostart: false,
    settings: ["EDITOR=ed"],
    files: [("repo/OWNERS", untidy_rules), ("repo/docs/a.md", "")],
    other_programs: editor_that_always_edits,
    () => check_all_or_nothing(command, input: "s\n", ignored_files: ["/tmp"]),
  )
}
