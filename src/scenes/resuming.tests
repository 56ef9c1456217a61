// Going on with a kept edit, by --resume.
import codec
import file_details
import io
import server/scenarios {
  CommandResult, main_host, read_file, read_file_bytes, run_command, write_file,
}
import ./encodings { Place, Snippet }
import ./helpers {
  command, docs_and_src_edit, docs_edit, explanation, names_in, plain_rules,
  start_plainly_until_asked, with_five_files, with_three_files,
}
import ./keeping { expect_kept, last_previewed, left_by_editor, named_files, your_edit }
import ./messages {
  asked, no_changes, one_change, one_mistake, one_unused, refused, two_docs_list, two_docs_summary,
}

pub fn resume_command(kept: Str) -> Text { "--resume {kept} {command}" }

// Runs a scene after a run that kept `docs_edit`, and passes it the kept file, which has to be the
// same afterward. The first of these edits is given opened/1.
pub fn with_kept_edit(edits: [Text], scene: fn(Str)) {
  var all_edits: List<Text> = [docs_edit]
  all_edits.extend(edits)
  with_five_files(plain_rules, all_edits, () => {
    kept = named_files(run_command(command).stderr)[0]
    scene(kept)
    expect read_file(kept) == docs_edit
  })
}

test "a resumed edit is previewed and saved, with no change in the editor" with scenarios {
  with_kept_edit([docs_edit], kept => {
    expect run_command(resume_command(kept), input: "s\n")
      == CommandResult { stdout: two_docs_list, stderr: "{two_docs_summary}{asked}Saved.\n" }
    expect read_file("opened/1") == docs_edit
    expect read_file("repo/OWNERS") == docs_edit
  })
}

test "a resumed edit can be discarded, and then resumed again" with scenarios {
  with_kept_edit([docs_and_src_edit, docs_edit], kept => {
    outcome = run_command(resume_command(kept), input: "d\n")
    expect outcome.stdout == "{two_docs_list}src/a.c: @all -> @dev\nsrc/net/tcp.c: @all -> @dev\n"
    expect (outcome.exit_code, read_file("repo/OWNERS")) == (1, plain_rules)
    expect names_in("/tmp").size == 1

    expect run_command(resume_command(kept), input: "d\n").exit_code == 1
    expect read_file("opened/2") == docs_edit
  })
}

test "if a resumed run fails, the edit is kept in a new file that can be resumed" with scenarios {
  with_kept_edit([docs_and_src_edit, docs_and_src_edit], kept => {
    outcome = run_command(resume_command(kept))
    expect outcome.exit_code == 2
    expect_kept(outcome.stderr, [(your_edit, docs_and_src_edit)])

    expect run_command(resume_command(named_files(outcome.stderr)[0]), input: "s\n").exit_code == 0
    expect read_file("opened/2") == docs_and_src_edit
    expect read_file("repo/OWNERS") == docs_and_src_edit
  })
}

test "a resumed edit that's undone isn't kept again" with scenarios {
  with_kept_edit([plain_rules], kept => {
    expect run_command(resume_command(kept)) == CommandResult {
      exit_code: 2,
      stderr: "{no_changes}{asked}ownership-preview: the question wasn't answered\n",
    }

    expect names_in("/tmp").map(name => "/tmp/{name}") == [kept]
  })
}

test "kill -9 leaves one private file, which can be resumed and saved" with scenarios {
  with_five_files(plain_rules, [docs_edit, docs_edit], () => {
    start_plainly_until_asked().signal(:kill)
    [name] = names_in("/tmp") else panic("one file is left")
    expect name.starts_with("edit-")
    details = main_host().run_function(() => file_details.metadata("/tmp/{name}", follow: false))
    expect details?.mode == 0o600

    expect run_command(resume_command("/tmp/{name}"), input: "s\n").exit_code == 0
    expect (read_file("opened/1"), read_file("repo/OWNERS")) == (docs_edit, docs_edit)
    expect names_in("/tmp") == [name]
  })
}

test "a resumed edit is previewed on the tree as it is now" with scenarios {
  with_kept_edit([docs_edit], kept => {
    write_file("repo/docs/c.md", "")
    outcome = run_command(resume_command(kept), input: "s\n")
    expect (outcome.exit_code, outcome.stdout) == (0, "{two_docs_list}docs/c.md: @all -> @docs\n")
    expect read_file("repo/OWNERS") == docs_edit
  })
}

test "if the temporary folder is in the tree, an earlier run's kept file is too" with scenarios {
  edited = "** @all\ntmp/** @x\n"
  with_five_files(plain_rules, [edited, edited], () => {
    main_host().run_function(() => io.make_folders("repo/tmp"))
    first = run_command("TMPDIR=repo/tmp {command}")
    [name] = names_in("repo/tmp") else panic("one file is kept")
    expect (first.exit_code, first.stdout) == (2, "")
    expect first.stderr.contains(one_unused(`line 2: "tmp/**" matches no file`))

    expect run_command("TMPDIR=repo/tmp {resume_command("repo/tmp/{name}")}", input: "s\n")
      == CommandResult {
        stdout: "tmp/{name}: @all -> @x\n",
        stderr: "{one_change("tmp/**", "@all", "@x")}{asked}Saved.\n",
      }

    expect read_file("repo/OWNERS") == edited
  })
}

test "the file that a failed editor left can be resumed, and its mistake blocks the save"
    with scenarios {
  mistaken = "** @all\ndocs/** @docs,\n"
  with_five_files(plain_rules, ["{mistaken}:cq", mistaken, docs_edit], () => {
    kept = named_files(run_command(command).stderr)[0]
    write_file(kept, mistaken)  // The ":cq" was only there to make the fake editor fail.
    summary = "2 files would change owners.\n"
      + "  added line 2 \"docs/**\": 2 files, lost by @all, gained by nobody\n"
    refusals = one_mistake(`line 2: "@docs," isn't an owner's name`)
      + "Can't save, because 2 files would have no owner:\n  docs/a.md\n  docs/b.md\n"

    expect run_command(resume_command(kept), input: "s\ne\ns\n") == CommandResult {
      stdout: "docs/a.md: @all -> (no owner)\ndocs/b.md: @all -> (no owner)\n{two_docs_list}",
      stderr: "{refused(summary, refusals)}{two_docs_summary}{asked}Saved.\n",
    }

    expect (read_file("opened/1"), read_file(kept)) == (mistaken, mistaken)
    expect read_file("repo/OWNERS") == docs_edit
  })
}

test "the editor isn't opened if the kept file can't be read" with scenarios {
  (name, reason) = each(("gone.txt", "no such file or folder"), ("secret", "access is denied"))
  with_five_files(plain_rules, [docs_edit], () => {
    write_file("secret", docs_edit)
    main_host().edit_disk((edit disk) => disk.denied = ["secret"])
    expect run_command(resume_command(name), input: "s\n")
      == CommandResult { exit_code: 2, stderr: "ownership-preview: \"{name}\": {reason}\n" }
    expect (read_file("opened/0"), read_file("repo/OWNERS")) == (none, plain_rules)
  })
}

test "a run without the option takes no notice of a kept edit" with scenarios {
  with_kept_edit(["** @all\n/a.c @ann\n"], _ => {
    expect explanation() + "\n" == no_changes + one_unused(`line 2: "/a.c" matches no file`)
    expect read_file("opened/1") == plain_rules
  })
}

test "a kept file can't be the rules file too, since a save would change it" with scenarios {
  with_three_files([docs_and_src_edit], () => {
    write_file("kept", docs_edit)
    main_host().run_function(() => file_details.make_symlink("kept", "link"))
    expect run_command("--resume kept {each("kept", "./kept", "link")} repo", input: "s\n")
      == CommandResult {
        exit_code: 2,
        stderr: "ownership-preview: can't resume from kept, because it's the rules file\n",
      }

    expect (read_file("opened/0"), read_file("kept")) == (none, docs_edit)
  })
}

test "a resumed edit is kept again even if I haven't changed it" with scenarios {
  // The input ends, or the editor fails, or there's no editor.
  (edits, setting) = each((1, ""), (0, ""), (0, "EDITOR= "))
  with_kept_edit(List.filled(edits, docs_edit), kept => {
    outcome = run_command(setting + resume_command(kept))
    expect outcome.exit_code == 2
    expect_kept(outcome.stderr, [(your_edit, docs_edit)])
    expect named_files(outcome.stderr)[0] != kept
  })
}

test "a resumed edit is only called the last previewed if this run previewed it" with scenarios {
  newest = "{docs_and_src_edit}# :cq"
  with_kept_edit([newest, docs_edit, newest, docs_edit], kept => {
    expect_kept(run_command(resume_command(kept)).stderr, [(left_by_editor, newest)])

    messages = run_command(resume_command(kept), input: "e\n").stderr
    expect_kept(messages, [(left_by_editor, newest), (last_previewed, docs_edit)])
    expect run_command(resume_command(named_files(messages)[1]), input: "s\n").exit_code == 0
    expect read_file("opened/4") == docs_edit
  })
}

test "a kept file comes up just as it would if I edited again" (lines: List<(Place, Snippet)>)
    with scenarios {
  var written = List<u8>()
  for (place, snippet) in lines {
    bytes = codec.from_hex(snippet.hex) else panic("it's hex")
    written.append(concat([place.before, bytes, place.after]))
  }

  with_three_files(["", "", ""], () => {
    write_file("edits/0", written)
    expect run_command(command, input: "e\nd\n").exit_code == 1
    write_file("kept", written)
    expect run_command(resume_command("kept"), input: "d\n").exit_code == 1
    expect read_file_bytes("opened/2") == read_file_bytes("opened/1")
    expect (read_file_bytes("opened/2") == written) == (written.utf8() is not none)
    expect read_file_bytes("kept") == written
  })
}
