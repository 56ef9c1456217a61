// Resumed edits that can only be previewed, since a save could wipe out a colleague's change.
import file_details
import io
import tasks
import server/scenarios { CommandResult, main_host, read_file, run_command, write_file }
import ./helpers {
  command, docs_and_src_edit, docs_edit, names_in, plain_rules, start_until_asked, with_five_files,
}
import ./keeping { Ending, expect_kept, named_files, your_edit }
import ./messages { asked, refused, two_docs_list, two_docs_summary }
import ./resuming { resume_command, with_kept_edit }

const with_theirs = "** @all\nsrc/** @colleague\n"

// The list for `docs_edit`, once the rules are `with_theirs`.
const undoing_theirs =
  "{two_docs_list}src/a.c: @colleague -> @all\nsrc/net/tcp.c: @colleague -> @all\n"

// Why a resumed edit can't be saved, and what to do about it, in the messages' words.
data Obstacle { reason: Str, way_out: Str }

const rules_changed = Obstacle {
  reason: "the rules have changed since it began",
  way_out: "run without --resume",
}

const no_fingerprint = Obstacle {
  reason: "its file's name doesn't say which rules it began from",
  way_out: "resume under the name it was kept with, or run without --resume",
}

type Alias = copied | copied_with_extension | symbolic_link | hard_link

fn Obstacle.warning(self) -> Text {
  "Warning: this edit can't be saved, because {@reason}.\n"
    + "You can preview it. To save it, {@way_out} and paste your lines in.\n"
}

// Resumes a file that has `docs_edit`, and expects this list and then a save that fails. Returns
// the new file that the edit is kept in.
fn expect_only_previewed(kept: Str, obstacle: Obstacle, list: Str) -> Text {
  files_before = (read_file("repo/OWNERS"), read_file(kept))
  outcome = run_command(resume_command(kept), input: "s\n")
  expect outcome.exit_code == 2
  expect (read_file("repo/OWNERS"), read_file(kept)) == files_before
  expect outcome.stdout == list
  expect outcome.stderr.starts_with(obstacle.warning())
  expect outcome.stderr.contains(
    "{asked}ownership-preview: this edit can't be saved, because {obstacle.reason}\n"
  )

  expect_kept(outcome.stderr, [(your_edit, docs_edit)])
  named_files(outcome.stderr)[0]
}

// Makes the files that are written next newer than those so far. That shows that files' times don't
// count when the program decides whether an edit can be saved.
fn make_later_files_newer() { _ = tasks.sleep(1s) }

// Gives a kept file a name that doesn't end with a fingerprint, and returns that.
fn make_alias(kept: Str, alias: Alias) -> Text {
  kept_name = kept.trim_prefix("/tmp/")
  name = if alias is :copied_with_extension { "{kept_name}.txt" } else { "mine" }
  main_host().run_function(() => {
    folder = io.Folder.open_to_edit("/tmp")
    folder.remove(name)
    match alias {
      :copied | :copied_with_extension => folder.save(name, folder.read(kept_name))
      :symbolic_link => file_details.make_symlink_below(folder, at: name, to: kept_name)
      :hard_link => file_details.make_hard_link_in(folder, from: kept_name, at: name)
    }
  })

  "/tmp/{name}"
}

// The kept file's own name, or any of its aliases.
fn any_name_for(kept: Str) -> Text {
  if each(true, false) { kept } else { make_alias(kept, each(Alias.all)) }
}

test "an edit that's out of date is previewed against the rules as they are now" with scenarios {
  with_kept_edit([docs_edit], kept => {
    write_file("repo/OWNERS", with_theirs)
    outcome = run_command(resume_command(kept), input: "d\n")
    expect outcome.stdout == undoing_theirs
    expect (outcome.exit_code, read_file("opened/1")) == (1, docs_edit)
  })
}

test "a refusal asks again, even if the edit is out of date too" with scenarios {
  edited = "** @all\ndocs/**\n"
  with_five_files(plain_rules, [edited, edited], () => {
    kept = named_files(run_command(command).stderr)[0]
    write_file("repo/OWNERS", with_theirs)
    summary = "4 files would change owners.\n"
      + "  added line 2 \"docs/**\": 2 files, lost by @all, gained by nobody\n"
      + "  removed line 2 \"src/**\": 2 files, lost by @colleague, gained by @all\n"
    refusal = "Can't save, because 2 files would have no owner:\n  docs/a.md\n  docs/b.md\n"

    outcome = run_command(resume_command(kept), input: "s\nd\n")
    expect outcome.stderr == "{rules_changed.warning()}{refused(summary, refusal)}Discarded.\n"
    expect (outcome.exit_code, read_file("repo/OWNERS")) == (1, with_theirs)
    expect names_in("/tmp").map(name => "/tmp/{name}") == [kept]
  })
}

test "a colleague's later change survives, however often the edit is resumed" with scenarios {
  from_nobody = "OWNERS: (no owner) -> @all\n"
    + two_docs_list.replace("@all", "(no owner)")
    + "src/a.c: (no owner) -> @all\nsrc/net/tcp.c: (no owner) -> @all\n"
  (theirs, list) =
    each((with_theirs, undoing_theirs), ("** @all # a comment\n", two_docs_list), ("", from_nobody))
  with_kept_edit([docs_edit, docs_edit], kept => {
    write_file("repo/OWNERS", theirs)
    kept_again = expect_only_previewed(kept, rules_changed, list)
    _ = expect_only_previewed(kept_again, rules_changed, list)
  })
}

test "so does one that was made before the edit was kept" with scenarios {
  keys = each("s\r", "\u{4}", "e\r")  // The save fails, the input ends, or the editor fails.
  with_five_files(plain_rules, [docs_edit], () => {
    process = start_until_asked()
    write_file("repo/OWNERS", with_theirs)
    write_file("edits/1", "{docs_edit}# :cq")
    process.type_text(keys)
    expect process.wait_for_exit(10s) == 2

    kept_names = names_in("/tmp")
    expect kept_names.size == if keys == "e\r" { 2 } else { 1 }
    for name in kept_names {
      write_file("/tmp/{name}", docs_edit)  // Without the ":cq", and newer than the rules.
      write_file("edits/1", docs_edit)
      _ = expect_only_previewed("/tmp/{name}", rules_changed, undoing_theirs)
    }
  })
}

test "of two runs that resume one edit and save at once, one is refused" with scenarios {
  edits: List<Text> = ["{docs_edit}src/** @ann\n", "{docs_edit}src/** @bob\n"]
  with_kept_edit(edits, kept => {
    processes = [start_until_asked(resume_command(kept)), start_until_asked(resume_command(kept))]
    for process in processes { process.type_text("s\r") }
    exit_codes = processes.map(process => process.wait_for_exit(10s) else panic("it exits"))
    expect exit_codes.sorted() == [0, 2]
    expect read_file("repo/OWNERS") == edits[if exit_codes[0] == 0 { 0 } else { 1 }]
  })
}

test "an edit isn't out of date if the rules are those it began from, or its own text"
    with scenarios {
  with_kept_edit([docs_and_src_edit], kept => {
    make_later_files_newer()
    write_file("repo/OWNERS", each(plain_rules, docs_edit))
    expect run_command(resume_command(kept), input: "s\n").exit_code == 0
    expect read_file("repo/OWNERS") == docs_and_src_edit
  })
}

test "a file that an older version kept is only previewed, whether or not the rules are newer"
    with scenarios {
  with_five_files(plain_rules, [docs_edit], () => {
    write_file("/tmp/old", docs_edit)
    make_later_files_newer()
    if each(true, false) { write_file("repo/OWNERS", plain_rules) }
    _ = expect_only_previewed("/tmp/old", no_fingerprint, two_docs_list)
  })
}

test "a colleague's change survives resuming from a copy or a link, and from what that keeps"
    with scenarios {
  with_kept_edit([docs_edit, docs_edit], kept => {
    write_file("repo/OWNERS", with_theirs)
    make_later_files_newer()
    name = make_alias(kept, each(Alias.all))
    kept_again = expect_only_previewed(name, no_fingerprint, undoing_theirs)
    _ = expect_only_previewed(kept_again, no_fingerprint, undoing_theirs)
  })
}

test "a copy can be saved only under the kept file's name, or if it's just the saved rules"
    with scenarios {
  with_kept_edit([docs_edit, docs_edit, docs_and_src_edit], kept => {
    write_file("mine.txt", docs_edit)
    _ = expect_only_previewed("mine.txt", no_fingerprint, two_docs_list)

    elsewhere = kept.replace("/tmp/", "elsewhere/")
    write_file(elsewhere, docs_edit)
    expect run_command(resume_command(elsewhere), input: "s\n")
      == CommandResult { stdout: two_docs_list, stderr: "{two_docs_summary}{asked}Saved.\n" }

    outcome = run_command(resume_command("mine.txt"), input: "s\n")
    expect (outcome.exit_code, outcome.stderr.contains("Warning")) == (0, false)
    expect read_file("repo/OWNERS") == docs_and_src_edit
  })
}

test "a colleague's line survives, whatever names an edit is resumed under and however it's kept"
    with scenarios {
  set_time_limit(120s)
  (is_theirs_early, ending) = (each(true, false), each(Ending.all))
  with_kept_edit([], kept => {
    if is_theirs_early { write_file("repo/OWNERS", with_theirs) }
    make_later_files_newer()
    match ending {
      :no_answer => write_file("edits/1", docs_and_src_edit)
      :editor_fails => {}
      :editor_saves_and_fails => write_file("edits/1", "{docs_and_src_edit}# :cq")
    }

    kept_again = named_files(run_command(resume_command(any_name_for(kept))).stderr)[0]
    if not is_theirs_early { write_file("repo/OWNERS", with_theirs) }
    make_later_files_newer()

    write_file("edits/1", docs_and_src_edit)
    outcome = run_command(resume_command(any_name_for(kept_again)), input: "s\n")
    expect (outcome.exit_code, read_file("repo/OWNERS")) == (2, with_theirs)
    expect outcome.stderr.contains("{asked}ownership-preview: this edit can't be saved")
  })
}
