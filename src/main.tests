// These tests run the real main on a simulated machine.
import codec
import file_details
import system
import tasks
import server/scenarios {
  CommandResult, main_host, read_file, read_file_bytes, run_command, write_file,
}
import ./scenes/encodings { Place, Snippet }
import ./scenes/helpers {
  command, docs_and_src_edit, docs_edit, explanation, names_in, plain_rules, start_until_asked,
  with_five_files, with_three_files,
}
import ./scenes/keeping {
  Ending, expect_kept, last_previewed, left_by_editor, named_files, your_edit,
}
import ./scenes/messages {
  asked, gone_is_unused, no_changes, one_change, one_mistake, one_unused, refused, two_docs_list,
  two_docs_summary,
}

test "the tree has hidden files and links, but no folders and nothing of git's" with scenarios {
  with_three_files(["** @new"], () => {
    for path in [".git/HEAD", "lib/.git", "old/.git/HEAD", ".gitignore"] {
      write_file("repo/{path}", "")
    }

    main_host().run_function(() => file_details.make_symlink("docs", "repo/manual"))
    expect run_command(command).stdout.lines().map(line => line.cut(':').0)
      == [".gitignore", "OWNERS", "docs/a.md", "manual", "src/a.c"]
  })
}

const all_files: List<Text> = ["OWNERS", "docs/a.md", "src/a.c"]

// Patterns, with the files that each one matches, and any suggestion, worked out by hand.
table Sample | pattern: Str | suggestion: Str | matched: Str {
  everything | "**"         | ""              | "OWNERS docs/a.md src/a.c"
  top        | "*"          | ""              | "OWNERS"
  nested     | "*/a.*"      | ""              | "docs/a.md src/a.c"
  markdown   | "**/*.md"    | ""              | "docs/a.md"
  one_file   | "/src/a.c"   | ""              | "src/a.c"
  same_file  | "src/a.c"    | ""              | "src/a.c"
  folder     | "docs"       | "docs/**"       | ""
  extension  | "*.c"        | "**/*.c"        | ""
  gone       | "gone/**"    | ""              | ""
}

table Team | written: Str | printed: Str {
  nobody   | ""           | "(no owner)"
  ann      | "@ann"       | "@ann"
  bob      | "@bob"       | "@bob"
  both     | "@ann @bob"  | "@ann @bob"
  reversed | "@bob @ann"  | "@ann @bob"
}

fn rules_text(lines: [(Sample, Team)]) -> Text {
  lines.map(((sample, team)) => "{sample.pattern} {team.written}\n").join("")
}

fn model_owners(lines: [(Sample, Team)], path: Str) -> Text {
  var owners = "(no owner)"
  for (sample, team) in lines {
    if sample.matched.words().has(path) { owners = team.printed }
  }

  owners
}

test "the list and the save agree with a simple model" (
  old_lines: List<(Sample, Team)>,
  new_lines: List<(Sample, Team)>,
) with scenarios {
  var expected = ""
  for path in all_files {
    (was, now) = (model_owners(old_lines, path), model_owners(new_lines, path))
    if was != now { expected.add("{path}: {was} -> {now}\n") }
  }

  can_save = all_files.all(path => model_owners(new_lines, path) != "(no owner)")
  with_three_files([rules_text(new_lines)], () => {
    write_file("repo/OWNERS", rules_text(old_lines))
    outcome = run_command(command, input: "s\nd\n")
    expect outcome.stdout == expected
    expect outcome.exit_code == if can_save { 0 } else { 1 }
    expect read_file("repo/OWNERS") == rules_text(if can_save { new_lines } else { old_lines })
  })
}

fn model_decider(lines: [(Sample, Team)], path: Str) -> Int? {
  lines.find_last_where(((sample, _)) => sample.matched.words().has(path))
}

fn model_alike(a: (Sample, Team), b: (Sample, Team)) -> Bool {
  a.0 == b.0 and a.1.printed == b.1.printed
}

// Returns the kind's place among the three, and the position of the line.
fn model_cause(old_lines: [(Sample, Team)], new_lines: [(Sample, Team)], path: Str) -> (Int, Int) {
  (was, now) = (model_decider(old_lines, path), model_decider(new_lines, path))
  if now is some(at) and not old_lines.any(line => model_alike(line, new_lines[at])) {
    return (0, at)
  }

  if was is some(at) and not new_lines.any(line => model_alike(line, old_lines[at])) {
    return (1, at)
  }

  (2, now else panic("the file has a cause"))
}

// Who owns any of the files under the first rules, and not under the second.
fn model_losers(first: [(Sample, Team)], second: [(Sample, Team)], paths: [Text]) -> Text {
  [ann, bob] = ["@ann", "@bob"].map(name => paths.count(path => {
    model_owners(first, path).contains(name) and not model_owners(second, path).contains(name)
  })) else panic("there are two")

  if ann + bob == 0 { return "nobody" }
  if bob == 0 { return "@ann" }
  if ann == 0 { return "@bob" }
  if bob > ann { "@bob @ann" } else { "@ann @bob" }
}

fn model_causes(old_lines: [(Sample, Team)], new_lines: [(Sample, Team)]) -> Text {
  changed = all_files.filter(path => model_owners(old_lines, path) != model_owners(new_lines, path))
  var text = "{changed.size.with_noun("file")} would change owners.\n"
  for size in reverse 1..=changed.size {
    for place, kind in ["added", "removed", "reordered"] {
      for at, (sample, _) in if place == 1 { old_lines } else { new_lines } {
        paths = changed.filter(path => model_cause(old_lines, new_lines, path) == (place, at))
        if paths.size != size { continue }
        text.add("  {kind} line {at + 1} \"{sample.pattern}\": {size.with_noun("file")}, ")
        text.add("lost by {model_losers(old_lines, new_lines, paths)}, ")
        text.add("gained by {model_losers(new_lines, old_lines, paths)}\n")
      }
    }
  }

  text
}

fn model_unused(lines: [(Sample, Team)]) -> List<Int> {
  List
    .filled_by(lines.size, at => at)
    .filter(at => all_files.all(path => model_decider(lines, path) != at))
}

fn model_warning(old_lines: [(Sample, Team)], new_lines: [(Sample, Team)]) -> Text {
  var left = model_unused(new_lines)
  for saved in model_unused(old_lines) {
    excused = left.find_where(at => model_alike(new_lines[at], old_lines[saved])) else continue
    left.remove(excused)
  }

  if left.is_empty() { return "" }
  var text = "Warning: {left.size.with_noun("rule")} would be unused:\n"
  for at in left.first_items(10) {
    sample = new_lines[at].0
    text.add("  line {at + 1}: \"{sample.pattern}\" ")
    if sample.matched.words().first() is some(path) {
      decider = model_decider(new_lines, path) else panic("a rule matches")
      text.add("is always overridden, as for {path} by line {decider + 1}\n")
    } else if sample.suggestion.is_empty() {
      text.add("matches no file\n")
    } else {
      text.add("matches no file, but \"{sample.suggestion}\" would\n")
    }
  }

  if left.size > 10 { text + "  and {left.size - 10} more\n" } else { text }
}

// Which of the two texts have a line. Few rules would be alike in texts that were drawn apart.
type Presence = saved_only | edit_only | both | moved_to_top

test "the causes and the warning agree with a simple model" (lines: List<(Presence, Sample, Team)>)
    with scenarios {
  var old_lines = List<(Sample, Team)>(), new_lines = List<(Sample, Team)>()
  for (presence, sample, team) in lines {
    if presence is not :edit_only { old_lines.push((sample, team)) }
    if presence is :edit_only | :both { new_lines.push((sample, team)) }
    if presence is :moved_to_top { new_lines.insert(0, (sample, team)) }
  }

  with_three_files([rules_text(new_lines)], () => {
    write_file("repo/OWNERS", rules_text(old_lines))
    expect explanation().cut_text("\nCan't save").0 + "\n"
      == model_causes(old_lines, new_lines) + model_warning(old_lines, new_lines)
  })
}

test "each preview says which lines move the files, compared with the saved rules" with scenarios {
  edits: List<Text> = [
    "** @all\ndocs/** @docs\nsrc/a.c @all @ann\n",
    "** @all\nsrc/a.c @all @ann\n",
  ]
  with_five_files(plain_rules, edits, () => {
    summary = """
      3 files would change owners.
        added line 2 "docs/**": 2 files, lost by @all, gained by @docs
        added line 3 "src/a.c": 1 file, lost by nobody, gained by @ann
      """

    expect run_command(command, input: "e\nd\n").stderr
      == "{summary}\n{asked}{one_change("src/a.c", "nobody", "@ann")}{asked}Discarded.\n"
  })
}

test "a removed rule and a reordered one are causes, and an overridden one is unused"
    with scenarios {
  saved = "** @all\ndocs/** @docs\nsrc/** @dev\n**/*.c @c\n"
  with_five_files(saved, ["** @all\n**/*.c @c\nsrc/** @dev\n"], () => {
    expect explanation() == """
      4 files would change owners.
        removed line 2 "docs/**": 2 files, lost by @docs, gained by @all
        reordered line 3 "src/**": 2 files, lost by @c, gained by @dev
      Warning: 1 rule would be unused:
        line 2: "**/*.c" is always overridden, as for src/a.c by line 3
      """
  })
}

test "rules that match nothing get a warning with suggestions, and can be saved" with scenarios {
  edited = "** @all\ndcos/** @docs\ndocs/ @docs\n/src @dev\n*.c @c\ndocs/**\u{a0}@docs\n"
  with_five_files(plain_rules, [edited], () => {
    warning = """
      Warning: 5 rules would be unused:
        line 2: "dcos/**" matches no file
        line 3: "docs/" matches no file, but "docs/**" would
        line 4: "/src" matches no file, but "/src/**" would
        line 5: "*.c" matches no file, but "**/*.c" would
        line 6: "docs/**\\xc2\\xa0@docs" matches no file
      """

    expect run_command(command, input: "s\n")
      == CommandResult { stderr: "{no_changes}{warning}\n{asked}Saved.\n" }
    expect read_file("repo/OWNERS") == edited
  })
}

test "an unused saved rule excuses one that's like it, and no other" with scenarios {
  (edited, warning) = each(
    ("# on top\n** @all\nold/**  @y @x # keep\n", ""),
    ("** @all\nold/** @x @y\nold/** @x @y\n", one_unused(`line 3: "old/**" matches no file`)),
    ("** @all\nold/** @x\n", one_unused(`line 2: "old/**" matches no file`)),
  )
  with_five_files("** @all\nold/** @x @y\n", [edited], () => {
    expect explanation() + "\n" == no_changes + warning
  })
}

test "the causes and the warning come before the refusals, and aren't repeated" with scenarios {
  with_five_files(plain_rules, ["OWNERS @all\n\ndocs/** @docs,\ngone/** @x\n"], () => {
    summary = """
      4 files would change owners.
        added line 3 "docs/**": 2 files, lost by @all, gained by nobody
        removed line 1 "**": 2 files, lost by @all, gained by nobody
      """

    refusals = """
      Can't save, because 1 line has a mistake:
        line 3: "@docs," isn't an owner's name
      Can't save, because 4 files would have no owner:
        docs/a.md
        docs/b.md
        src/a.c
        src/net/tcp.c
      """

    expect run_command(command, input: "s\nd\n").stderr
      == refused("{summary}\n{gone_is_unused}", "{refusals}\n") + "Discarded.\n"
  })
}

test "ten causes, three names and ten unused rules are given, and the rest counted" with scenarios {
  var edited = "** @all\n", causes = "", unused_rules = ""
  for number in 1..=12 {
    (file, team) = ("f{number.zero_pad(2)}", "@t{min(number, 11).zero_pad(2)}")
    edited.add("{file} {team}\n")
    if number > 10 { continue }
    line = "line {number + 1}"
    causes.add("  added {line} \"{file}\": 1 file, lost by @all, gained by {team}\n")
    unused_rules.add("  {line}: \"{file}\" is always overridden, as for {file} by line 14\n")
  }

  with_five_files(plain_rules, [edited, "{edited}f* @x\n"], () => {
    for number in 1..=12 { write_file("repo/f{number.zero_pad(2)}", "") }
    expect run_command(command, input: "s\n").stderr
      == "12 files would change owners.\n{causes}  and 2 more, for 2 files\n{asked}Saved.\n"
    expect explanation()
      == "12 files would change owners.\n"
        + "  added line 14 \"f*\": 12 files, lost by @t11 @t01 @t02 and 8 more, gained by @x\n"
        + "Warning: 12 rules would be unused:\n{unused_rules}  and 2 more"
  })
}

fn resume_command(kept: Str) -> Text { "--resume {kept} {command}" }

// Runs a scene after a run that kept `docs_edit`, and passes it the kept file, which has to be the
// same afterward. The first of these edits is given opened/1.
fn with_kept_edit(edits: [Text], scene: fn(Str)) {
  var all_edits: List<Text> = [docs_edit]
  all_edits.extend(edits)
  with_five_files(plain_rules, all_edits, () => {
    kept = named_files(run_command(command).stderr)[0]
    scene(kept)
    expect read_file(kept) == docs_edit
  })
}

test "a resumed edit is previewed and saved, with no change in the editor" with scenarios {
  with_kept_edit([docs_edit], kept => {
    expect run_command(resume_command(kept), input: "s\n")
      == CommandResult { stdout: two_docs_list, stderr: "{two_docs_summary}{asked}Saved.\n" }
    expect read_file("opened/1") == docs_edit
    expect read_file("repo/OWNERS") == docs_edit
  })
}

test "a resumed edit can be discarded, and then resumed again" with scenarios {
  with_kept_edit([docs_and_src_edit, docs_edit], kept => {
    outcome = run_command(resume_command(kept), input: "d\n")
    expect outcome.stdout == "{two_docs_list}src/a.c: @all -> @dev\nsrc/net/tcp.c: @all -> @dev\n"
    expect (outcome.exit_code, read_file("repo/OWNERS")) == (1, plain_rules)
    expect names_in("/tmp").size == 1

    expect run_command(resume_command(kept), input: "d\n").exit_code == 1
    expect read_file("opened/2") == docs_edit
  })
}

test "if a resumed run fails, the edit is kept in a new file that can be resumed" with scenarios {
  with_kept_edit([docs_and_src_edit, docs_and_src_edit], kept => {
    outcome = run_command(resume_command(kept))
    expect outcome.exit_code == 2
    expect_kept(outcome.stderr, [(your_edit, docs_and_src_edit)])

    expect run_command(resume_command(named_files(outcome.stderr)[0]), input: "s\n").exit_code == 0
    expect read_file("opened/2") == docs_and_src_edit
    expect read_file("repo/OWNERS") == docs_and_src_edit
  })
}

test "a resumed edit is previewed on the tree as it is now" with scenarios {
  with_kept_edit([docs_edit], kept => {
    write_file("repo/docs/c.md", "")
    outcome = run_command(resume_command(kept), input: "s\n")
    expect (outcome.exit_code, outcome.stdout) == (0, "{two_docs_list}docs/c.md: @all -> @docs\n")
    expect read_file("repo/OWNERS") == docs_edit
  })
}

test "the file that a failed editor left can be resumed, and its mistake blocks the save"
    with scenarios {
  mistaken = "** @all\ndocs/** @docs,\n"
  with_five_files(plain_rules, ["{mistaken}:cq", mistaken, docs_edit], () => {
    kept = named_files(run_command(command).stderr)[0]
    write_file(kept, mistaken)  // The ":cq" was only there to make the fake editor fail.
    summary = "2 files would change owners.\n"
      + "  added line 2 \"docs/**\": 2 files, lost by @all, gained by nobody\n"
    refusals = one_mistake(`line 2: "@docs," isn't an owner's name`)
      + "Can't save, because 2 files would have no owner:\n  docs/a.md\n  docs/b.md\n"

    expect run_command(resume_command(kept), input: "s\ne\ns\n") == CommandResult {
      stdout: "docs/a.md: @all -> (no owner)\ndocs/b.md: @all -> (no owner)\n{two_docs_list}",
      stderr: "{refused(summary, refusals)}{two_docs_summary}{asked}Saved.\n",
    }

    expect (read_file("opened/1"), read_file(kept)) == (mistaken, mistaken)
    expect read_file("repo/OWNERS") == docs_edit
  })
}

test "the editor isn't opened if the kept file can't be read" with scenarios {
  (name, reason) = each(("gone.txt", "no such file or folder"), ("secret", "access is denied"))
  with_five_files(plain_rules, [docs_edit], () => {
    write_file("secret", docs_edit)
    main_host().edit_disk((edit disk) => disk.denied = ["secret"])
    expect run_command(resume_command(name), input: "s\n")
      == CommandResult { exit_code: 2, stderr: "ownership-preview: \"{name}\": {reason}\n" }
    expect (read_file("opened/0"), read_file("repo/OWNERS")) == (none, plain_rules)
  })
}

test "a run without the option takes no notice of a kept edit" with scenarios {
  with_kept_edit(["** @all\n/a.c @ann\n"], _ => {
    expect explanation() + "\n" == no_changes + one_unused(`line 2: "/a.c" matches no file`)
    expect read_file("opened/1") == plain_rules
  })
}

test "a kept file can't be the rules file too, since a save would change it" with scenarios {
  with_three_files([docs_and_src_edit], () => {
    write_file("kept", docs_edit)
    main_host().run_function(() => file_details.make_symlink("kept", "link"))
    expect run_command("--resume kept {each("kept", "./kept", "link")} repo", input: "s\n")
      == CommandResult {
        exit_code: 2,
        stderr: "ownership-preview: can't resume from kept, because it's the rules file\n",
      }

    expect (read_file("opened/0"), read_file("kept")) == (none, docs_edit)
  })
}

test "a resumed edit is kept again even if I haven't changed it" with scenarios {
  // The input ends, or the editor fails, or there's no editor.
  (edits, setting) = each((1, ""), (0, ""), (0, "EDITOR= "))
  with_kept_edit(List.filled(edits, docs_edit), kept => {
    outcome = run_command(setting + resume_command(kept))
    expect outcome.exit_code == 2
    expect_kept(outcome.stderr, [(your_edit, docs_edit)])
    expect named_files(outcome.stderr)[0] != kept
  })
}

test "a resumed edit is only called the last previewed if this run previewed it" with scenarios {
  newest = "{docs_and_src_edit}# :cq"
  with_kept_edit([newest, docs_edit, newest, docs_edit], kept => {
    expect_kept(run_command(resume_command(kept)).stderr, [(left_by_editor, newest)])

    messages = run_command(resume_command(kept), input: "e\n").stderr
    expect_kept(messages, [(left_by_editor, newest), (last_previewed, docs_edit)])
    expect run_command(resume_command(named_files(messages)[1]), input: "s\n").exit_code == 0
    expect read_file("opened/4") == docs_edit
  })
}

test "a kept file comes up just as it would if I edited again" (lines: List<(Place, Snippet)>)
    with scenarios {
  var written = List<u8>()
  for (place, snippet) in lines {
    bytes = codec.from_hex(snippet.hex) else panic("it's hex")
    written.append(concat([place.before, bytes, place.after]))
  }

  with_three_files(["", "", ""], () => {
    write_file("edits/0", written)
    expect run_command(command, input: "e\nd\n").exit_code == 1
    write_file("kept", written)
    expect run_command(resume_command("kept"), input: "d\n").exit_code == 1
    expect read_file_bytes("opened/2") == read_file_bytes("opened/1")
    expect (read_file_bytes("opened/2") == written) == (written.utf8() is not none)
    expect read_file_bytes("kept") == written
  })
}

const with_theirs = "** @all\nsrc/** @colleague\n"

// The list for `docs_edit`, once the rules are `with_theirs`.
const undoing_theirs =
  "{two_docs_list}src/a.c: @colleague -> @all\nsrc/net/tcp.c: @colleague -> @all\n"

// Why a resumed edit can't be saved, and what to do about it, in the messages' words.
data Obstacle { reason: Str, way_out: Str }

const rules_changed = Obstacle {
  reason: "the rules have changed since it began",
  way_out: "run without --resume",
}

const no_fingerprint = Obstacle {
  reason: "its file's name doesn't say which rules it began from",
  way_out: "resume under the name it was kept with, or run without --resume",
}

fn Obstacle.warning(self) -> Text {
  "Warning: this edit can't be saved, because {@reason}.\n"
    + "You can preview it. To save it, {@way_out} and paste your lines in.\n"
}

// Resumes a file that has `docs_edit`, and expects this list and then a save that fails. Returns
// the new file that the edit is kept in.
fn expect_only_previewed(kept: Str, obstacle: Obstacle, list: Str) -> Text {
  files_before = (read_file("repo/OWNERS"), read_file(kept))
  outcome = run_command(resume_command(kept), input: "s\n")
  expect outcome.exit_code == 2
  expect (read_file("repo/OWNERS"), read_file(kept)) == files_before
  expect outcome.stdout == list
  expect outcome.stderr.starts_with(obstacle.warning())
  expect outcome.stderr.contains(
    "{asked}ownership-preview: this edit can't be saved, because {obstacle.reason}\n"
  )

  expect_kept(outcome.stderr, [(your_edit, docs_edit)])
  named_files(outcome.stderr)[0]
}

// Makes the files that are written next newer than those so far. That shows that files' times don't
// count when the program decides whether an edit can be saved.
fn make_later_files_newer() { _ = tasks.sleep(1s) }

test "an edit that's out of date is previewed against the rules as they are now" with scenarios {
  with_kept_edit([docs_edit], kept => {
    write_file("repo/OWNERS", with_theirs)
    outcome = run_command(resume_command(kept), input: "d\n")
    expect outcome.stdout == undoing_theirs
    expect (outcome.exit_code, read_file("opened/1")) == (1, docs_edit)
  })
}

test "a colleague's later change survives, however often the edit is resumed" with scenarios {
  from_nobody = "OWNERS: (no owner) -> @all\n"
    + two_docs_list.replace("@all", "(no owner)")
    + "src/a.c: (no owner) -> @all\nsrc/net/tcp.c: (no owner) -> @all\n"
  (theirs, list) =
    each((with_theirs, undoing_theirs), ("** @all # a comment\n", two_docs_list), ("", from_nobody))
  with_kept_edit([docs_edit, docs_edit], kept => {
    write_file("repo/OWNERS", theirs)
    kept_again = expect_only_previewed(kept, rules_changed, list)
    _ = expect_only_previewed(kept_again, rules_changed, list)
  })
}

test "so does one that was made before the edit was kept" with scenarios {
  keys = each("s\r", "\u{4}", "e\r")  // The save fails, the input ends, or the editor fails.
  with_five_files(plain_rules, [docs_edit], () => {
    process = start_until_asked()
    write_file("repo/OWNERS", with_theirs)
    write_file("edits/1", "{docs_edit}# :cq")
    process.type_text(keys)
    expect process.wait_for_exit(10s) == 2

    kept_names = names_in("/tmp")
    expect kept_names.size == if keys == "e\r" { 2 } else { 1 }
    for name in kept_names {
      write_file("/tmp/{name}", docs_edit)  // Without the ":cq", and newer than the rules.
      write_file("edits/1", docs_edit)
      _ = expect_only_previewed("/tmp/{name}", rules_changed, undoing_theirs)
    }
  })
}

test "of two runs that resume one edit and save at once, one is refused" with scenarios {
  edits: List<Text> = ["{docs_edit}src/** @ann\n", "{docs_edit}src/** @bob\n"]
  with_kept_edit(edits, kept => {
    processes = [start_until_asked(resume_command(kept)), start_until_asked(resume_command(kept))]
    for process in processes { process.type_text("s\r") }
    exit_codes = processes.map(process => process.wait_for_exit(10s) else panic("it exits"))
    expect exit_codes.sorted() == [0, 2]
    expect read_file("repo/OWNERS") == edits[if exit_codes[0] == 0 { 0 } else { 1 }]
  })
}

test "an edit isn't out of date if the rules are those it began from, or its own text"
    with scenarios {
  with_kept_edit([docs_and_src_edit], kept => {
    make_later_files_newer()
    write_file("repo/OWNERS", each(plain_rules, docs_edit))
    expect run_command(resume_command(kept), input: "s\n").exit_code == 0
    expect read_file("repo/OWNERS") == docs_and_src_edit
  })
}

test "a file that an older version kept is only previewed, whether or not the rules are newer"
    with scenarios {
  with_five_files(plain_rules, [docs_edit], () => {
    write_file("/tmp/old", docs_edit)
    make_later_files_newer()
    if each(true, false) { write_file("repo/OWNERS", plain_rules) }
    _ = expect_only_previewed("/tmp/old", no_fingerprint, two_docs_list)
  })
}

type Alias = copied | copied_with_extension | symbolic_link | hard_link

// Gives a kept file a name that doesn't end with a fingerprint, and returns that.
fn make_alias(kept: Str, alias: Alias) -> Text {
  kept_name = kept.trim_prefix("/tmp/")
  name = if alias is :copied_with_extension { "{kept_name}.txt" } else { "mine" }
  main_host().run_function(() => {
    folder = io.Folder.open_to_edit("/tmp")
    folder.remove(name)
    match alias {
      :copied | :copied_with_extension => folder.save(name, folder.read(kept_name))
      :symbolic_link => file_details.make_symlink_below(folder, at: name, to: kept_name)
      :hard_link => file_details.make_hard_link_in(folder, from: kept_name, at: name)
    }
  })

  "/tmp/{name}"
}

test "a colleague's change survives resuming from a copy or a link, and from what that keeps"
    with scenarios {
  with_kept_edit([docs_edit, docs_edit], kept => {
    write_file("repo/OWNERS", with_theirs)
    make_later_files_newer()
    name = make_alias(kept, each(Alias.all))
    kept_again = expect_only_previewed(name, no_fingerprint, undoing_theirs)
    _ = expect_only_previewed(kept_again, no_fingerprint, undoing_theirs)
  })
}

test "a copy can be saved only under the kept file's name, or if it's just the saved rules"
    with scenarios {
  with_kept_edit([docs_edit, docs_edit, docs_and_src_edit], kept => {
    write_file("mine.txt", docs_edit)
    _ = expect_only_previewed("mine.txt", no_fingerprint, two_docs_list)

    elsewhere = kept.replace("/tmp/", "elsewhere/")
    write_file(elsewhere, docs_edit)
    expect run_command(resume_command(elsewhere), input: "s\n")
      == CommandResult { stdout: two_docs_list, stderr: "{two_docs_summary}{asked}Saved.\n" }

    outcome = run_command(resume_command("mine.txt"), input: "s\n")
    expect (outcome.exit_code, outcome.stderr.contains("Warning")) == (0, false)
    expect read_file("repo/OWNERS") == docs_and_src_edit
  })
}

// The kept file's own name, or any of its aliases.
fn any_name_for(kept: Str) -> Text {
  if each(true, false) { kept } else { make_alias(kept, each(Alias.all)) }
}

test "a colleague's line survives, whatever names an edit is resumed under and however it's kept"
    with scenarios {
  set_time_limit(120s)
  (is_theirs_early, ending) = (each(true, false), each(Ending.all))
  with_kept_edit([], kept => {
    if is_theirs_early { write_file("repo/OWNERS", with_theirs) }
    make_later_files_newer()
    match ending {
      :no_answer => write_file("edits/1", docs_and_src_edit)
      :editor_fails => {}
      :editor_saves_and_fails => write_file("edits/1", "{docs_and_src_edit}# :cq")
    }

    kept_again = named_files(run_command(resume_command(any_name_for(kept))).stderr)[0]
    if not is_theirs_early { write_file("repo/OWNERS", with_theirs) }
    make_later_files_newer()

    write_file("edits/1", docs_and_src_edit)
    outcome = run_command(resume_command(any_name_for(kept_again)), input: "s\n")
    expect (outcome.exit_code, read_file("repo/OWNERS")) == (2, with_theirs)
    expect outcome.stderr.contains("{asked}ownership-preview: this edit can't be saved")
  })
}

test "the last rule wins, whether or not it and the others have wildcards" with scenarios {
  edited = "** @all\nsrc/a.c @ann\nsrc/** @dev\nsrc/net/tcp.c @old\n/src/net/tcp.c @net\n"
  with_five_files(plain_rules, [edited], () => {
    outcome = run_command(command, input: "d\n")
    expect outcome.stdout == "src/a.c: @all -> @dev\nsrc/net/tcp.c: @all -> @net\n"
    expect outcome.stderr.contains(
      "Warning: 2 rules would be unused:\n"
        + "  line 2: \"src/a.c\" is always overridden, as for src/a.c by line 3\n"
        + "  line 4: \"src/net/tcp.c\" is always overridden, as for src/net/tcp.c by line 5\n"
    )
  })
}

const latin1_name = concat(["caf", [0xe9]])

const private_name = "caf\u{10fee9}"

fn add_file(name: [u8]) { write_file("repo/{system.decode_file_name(name)}", "") }

test "a pattern with a private-use character matches its own file, and not one in Latin-1"
    with scenarios {
  (pattern, also_listed) =
    each((private_name, ""), ("*\u{10fee9}", ""), ("caf*", "caf\\xe9: @all -> @x\n"))
  edited = "** @all\n{pattern} @x\n"
  with_three_files([edited], () => {
    add_file(latin1_name)
    add_file(private_name)
    outcome = run_command(command, input: "s\n")
    expect outcome.stdout == also_listed + "caf\\xf4\\x8f\\xbb\\xa9: @all -> @x\n"
    expect not outcome.stderr.contains("Warning")
    expect read_file("repo/OWNERS") == edited
  })
}

test "with only the file in Latin-1, that pattern matches nothing" with scenarios {
  with_three_files(["** @all\n{private_name} @x\n"], () => {
    add_file(latin1_name)
    expect explanation() + "\n"
      == no_changes + one_unused(`line 2: "caf\xf4\x8f\xbb\xa9" matches no file`)
  })
}

// Parts of names: plain text, bytes that aren't UTF-8, and characters that may stand in for those.
const name_parts: List<Text> = [
  "61", "c3a9", "e9", "80", "ff", "efbfbd", "f48fbba9", "f48fba80", "f48fbbbf", "f48fbb",
]

test "any pattern matches just the names whose real bytes it describes" with scenarios {
  set_time_limit(120s)
  parts = name_parts.map(hex => codec.from_hex(hex) else panic("it's hex"))
  names = parts + parts.flat_map(first => parts.map(second => first + second))
  literal = each(parts.filter_map(part => part.utf8()))
  (before, after) = (each("", "*", "**"), each("", "*"))
  matched = names.filter(name => match (before.is_empty(), after.is_empty()) {
    (true, true) => name == literal.bytes
    (true, false) => name.starts_with(literal)
    (false, true) => name.ends_with(literal)
    (false, false) => name.contains(literal)
  })

  with_three_files(["** @all\nnames/{before}{literal}{after} @x\n"], () => {
    for name in names { add_file(concat(["names/", name])) }
    listed = run_command(command, input: "d\n").stdout.lines()
    expected = matched.map(name => "names/{as_listed(name)}: @all -> @x")
    expect listed.sorted().join("\n") == expected.sorted().join("\n")
  })
}

// How the list writes a name that has no backslash or control character.
fn as_listed(name: [u8]) -> Text {
  var text = ""
  for char in system.decode_file_name(name).chars {
    code = Int(char) - 0x10fe00
    text.add(if code >= 0 { "\\x{code.hex(2)}" } else { "{char}" })
  }

  text
}
