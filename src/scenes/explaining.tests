// The causes and the warning about unused rules.
import server/scenarios { CommandResult, read_file, run_command, write_file }
import ./helpers { command, explanation, plain_rules, with_five_files }
import ./messages { asked, gone_is_unused, no_changes, one_change, one_unused, refused }

test "each preview says which lines move the files, compared with the saved rules" with scenarios {
  edits: List<Text> = [
    "** @all\ndocs/** @docs\nsrc/a.c @all @ann\n",
    "** @all\nsrc/a.c @all @ann\n",
  ]
  with_five_files(plain_rules, edits, () => {
    summary = """
      3 files would change owners.
        added line 2 "docs/**": 2 files, lost by @all, gained by @docs
        added line 3 "src/a.c": 1 file, lost by nobody, gained by @ann
      """

    expect run_command(command, input: "e\nd\n").stderr
      == "{summary}\n{asked}{one_change("src/a.c", "nobody", "@ann")}{asked}Discarded.\n"
  })
}

test "a removed rule and a reordered one are causes, and an overridden one is unused"
    with scenarios {
  saved = "** @all\ndocs/** @docs\nsrc/** @dev\n**/*.c @c\n"
  with_five_files(saved, ["** @all\n**/*.c @c\nsrc/** @dev\n"], () => {
    expect explanation() == """
      4 files would change owners.
        removed line 2 "docs/**": 2 files, lost by @docs, gained by @all
        reordered line 3 "src/**": 2 files, lost by @c, gained by @dev
      Warning: 1 rule would be unused:
        line 2: "**/*.c" is always overridden, as for src/a.c by line 3
      """
  })
}

test "rules that match nothing get a warning with suggestions, and can be saved" with scenarios {
  edited = "** @all\ndcos/** @docs\ndocs/ @docs\n/src @dev\n*.c @c\ndocs/**\u{a0}@docs\n"
  with_five_files(plain_rules, [edited], () => {
    warning = """
      Warning: 5 rules would be unused:
        line 2: "dcos/**" matches no file
        line 3: "docs/" matches no file, but "docs/**" would
        line 4: "/src" matches no file, but "/src/**" would
        line 5: "*.c" matches no file, but "**/*.c" would
        line 6: "docs/**\\xc2\\xa0@docs" matches no file
      """

    expect run_command(command, input: "s\n")
      == CommandResult { stderr: "{no_changes}{warning}\n{asked}Saved.\n" }
    expect read_file("repo/OWNERS") == edited
  })
}

test "an unused saved rule excuses one that's like it, and no other" with scenarios {
  (edited, warning) = each(
    ("# on top\n** @all\nold/**  @y @x # keep\n", ""),
    ("** @all\nold/** @x @y\nold/** @x @y\n", one_unused(`line 3: "old/**" matches no file`)),
    ("** @all\nold/** @x\n", one_unused(`line 2: "old/**" matches no file`)),
  )
  with_five_files("** @all\nold/** @x @y\n", [edited], () => {
    expect explanation() + "\n" == no_changes + warning
  })
}

test "the causes and the warning come before the refusals, and aren't repeated" with scenarios {
  with_five_files(plain_rules, ["OWNERS @all\n\ndocs/** @docs,\ngone/** @x\n"], () => {
    summary = """
      4 files would change owners.
        added line 3 "docs/**": 2 files, lost by @all, gained by nobody
        removed line 1 "**": 2 files, lost by @all, gained by nobody
      """

    refusals = """
      Can't save, because 1 line has a mistake:
        line 3: "@docs," isn't an owner's name
      Can't save, because 4 files would have no owner:
        docs/a.md
        docs/b.md
        src/a.c
        src/net/tcp.c
      """

    expect run_command(command, input: "s\nd\n").stderr
      == refused("{summary}\n{gone_is_unused}", "{refusals}\n") + "Discarded.\n"
  })
}

test "ten causes, three names and ten unused rules are given, and the rest counted" with scenarios {
  var edited = "** @all\n", causes = "", unused_rules = ""
  for number in 1..=12 {
    (file, team) = ("f{number.zero_pad(2)}", "@t{min(number, 11).zero_pad(2)}")
    edited.add("{file} {team}\n")
    if number > 10 { continue }
    line = "line {number + 1}"
    causes.add("  added {line} \"{file}\": 1 file, lost by @all, gained by {team}\n")
    unused_rules.add("  {line}: \"{file}\" is always overridden, as for {file} by line 14\n")
  }

  with_five_files(plain_rules, [edited, "{edited}f* @x\n"], () => {
    for number in 1..=12 { write_file("repo/f{number.zero_pad(2)}", "") }
    expect run_command(command, input: "s\n").stderr
      == "12 files would change owners.\n{causes}  and 2 more, for 2 files\n{asked}Saved.\n"
    expect explanation()
      == "12 files would change owners.\n"
        + "  added line 14 \"f*\": 12 files, lost by @t11 @t01 @t02 and 8 more, gained by @x\n"
        + "Warning: 12 rules would be unused:\n{unused_rules}  and 2 more"
  })
}
