// Saves that are refused, for a file with no owner or a word that isn't a name.
import server/scenarios { CommandResult, read_file, run_command, write_file }
import ./helpers { command, docs_edit, unowned_edit, untidy_rules, with_three_files }
import ./messages { asked, gone_is_unused, no_changes, one_change, one_mistake, refused }

const rules_with_a_mistake = "** @all\ndocs/** (no owner)\n"

test "a save is refused while a file would have no owner" with scenarios {
  with_three_files([unowned_edit], () => {
    refusal = "Can't save, because 1 file would have no owner:\n  src/a.c\n"
    expect run_command(command, input: "s\nd\n") == CommandResult {
      exit_code: 1,
      stdout: "src/a.c: @all -> (no owner)\n",
      stderr: refused(one_change("src/**", "@all", "nobody"), refusal) + "Discarded.\n",
    }

    expect read_file("repo/OWNERS") == untidy_rules
  })
}

test "a stray no-break space isn't an owner, and doesn't let a save through" with scenarios {
  with_three_files(
    [each("** @all\nsrc/** \u{a0}\n", "** @all\nsrc/** \u{a0}# nobody yet\n")],
    () => {
      outcome = run_command(command, input: "s\nd\n")
      expect (outcome.exit_code, outcome.stdout) == (1, "src/a.c: @all -> (no owner)\n")
      expect read_file("repo/OWNERS") == untidy_rules
    },
  )
}

test "a file that never had an owner blocks the save, even in a folder such as lib.git"
    with scenarios {
  with_three_files(["* @all\n*/*.* @all\n# a new comment"], () => {
    rules_before = "* @all\n*/*.* @all\n"
    write_file("repo/OWNERS", rules_before)
    write_file("repo/vendor/lib.git/a.c", "")
    outcome = run_command(command, input: "s\nd\n")
    expect (outcome.exit_code, outcome.stdout) == (1, "")
    expect outcome.stderr.contains("1 file would have no owner:\n  vendor/lib.git/a.c\n")
    expect read_file("repo/OWNERS") == rules_before
  })
}

test "a lone @ isn't an owner, and both refusals come again after a save" with scenarios {
  with_three_files(["** @all\ndocs/** @\n"], () => {
    refusals = """
      Can't save, because 1 line has a mistake:
        line 2: "@" isn't an owner's name
      Can't save, because 1 file would have no owner:
        docs/a.md
      """

    expect run_command(command, input: "s\nd\n") == CommandResult {
      exit_code: 1,
      stdout: "docs/a.md: @all -> (no owner)\n",
      stderr: refused(one_change("docs/**", "@all", "nobody"), "{refusals}\n") + "Discarded.\n",
    }

    expect read_file("repo/OWNERS") == untidy_rules
  })
}

test "a comma after a name blocks the save until it's removed" with scenarios {
  mended = "** @all\ndocs/** @ann @bob\n"
  with_three_files(["** @all\ndocs/** @ann, @bob\n", mended], () => {
    refusal = one_mistake(`line 2: "@ann," isn't an owner's name`)
    expect run_command(command, input: "s\ne\ns\n") == CommandResult {
      stdout: "docs/a.md: @all -> @bob\ndocs/a.md: @all -> @ann @bob\n",
      stderr: refused(one_change("docs/**", "@all", "@bob"), refusal)
        + one_change("docs/**", "@all", "@ann @bob")
        + "{asked}Saved.\n",
    }

    expect read_file("repo/OWNERS") == mended
  })
}

test "addresses and teams are names, and a comment can have any words" with scenarios {
  edited = "** @all\ndocs/** ann.lee+docs@example.com @org/web/docs-team # ask José, or (me)\n"
  with_three_files([edited], () => {
    expect run_command(command, input: "s\n") == CommandResult {
      stdout: "docs/a.md: @all -> @org/web/docs-team ann.lee+docs@example.com\n",
      stderr: one_change("docs/**", "@all", "@org/web/docs-team ann.lee+docs@example.com")
        + "{asked}Saved.\n",
    }

    expect read_file("repo/OWNERS") == edited
  })
}

test "a word that isn't a name blocks the save, even if its rule matches no file" with scenarios {
  word = each("TODO", "@org/", "@a//b", "@-", "@docs#why", "ann@", "a@b@c", "a@b/c", "@bob\u{200b}")
  with_three_files(["** @all\n\n# a comment\ngone/** @ann {word}\n"], () => {
    printed = word.replace("\u{200b}", `\xe2\x80\x8b`)
    refusal = one_mistake("line 4: \"{printed}\" isn't an owner's name")
    expect run_command(command, input: "s\nd\n") == CommandResult {
      exit_code: 1,
      stderr: refused(no_changes + gone_is_unused, refusal) + "Discarded.\n",
    }

    expect read_file("repo/OWNERS") == untidy_rules
  })
}

test "a word that can't be seen is no mistake" with scenarios {
  edited = "** @all\n\n# a comment\ngone/** @ann \u{200b}\n"
  with_three_files([edited], () => {
    expect run_command(command, input: "s\n")
      == CommandResult { stderr: "{no_changes}{gone_is_unused}{asked}Saved.\n" }
    expect read_file("repo/OWNERS") == edited
  })
}

test "a mistake that was there before blocks the save" with scenarios {
  with_three_files([rules_with_a_mistake], () => {
    write_file("repo/OWNERS", rules_with_a_mistake)
    refusals = one_mistake(`line 2: "(no" isn't an owner's name`)
      + "Can't save, because 1 file would have no owner:\n  docs/a.md\n"

    expect run_command(command, input: "s\nd\n")
      == CommandResult { exit_code: 1, stderr: refused(no_changes, refusals) + "Discarded.\n" }

    expect read_file("repo/OWNERS") == rules_with_a_mistake
  })
}

test "a mistake in the saved rules owns nothing, and can be mended" with scenarios {
  with_three_files([docs_edit], () => {
    write_file("repo/OWNERS", rules_with_a_mistake)
    expect run_command(command, input: "s\n") == CommandResult {
      stdout: "docs/a.md: (no owner) -> @docs\n",
      stderr: one_change("docs/**", "nobody", "@docs") + "{asked}Saved.\n",
    }

    expect read_file("repo/OWNERS") == docs_edit
  })
}

test "a refusal has the first bad word of ten lines, and counts the rest" with scenarios {
  with_three_files(["** @all\n" + "src/** @dev x y\n".repeat(12)], () => {
    var refusal = "Can't save, because 12 lines have mistakes:\n"
    for number in 2..=11 {
      refusal.add("  line {number}: \"x\" isn't an owner's name\n")
    }

    refusal.add("  and 2 more\n")
    var summary = """
      1 file would change owners.
        added line 13 "src/**": 1 file, lost by @all, gained by @dev
      Warning: 11 rules would be unused:
      """

    for number in 2..=11 {
      summary.add("\n  line {number}: \"src/**\" is always overridden, as for src/a.c by line 13")
    }

    summary.add("\n  and 1 more")
    expect run_command(command, input: "s\nd\n") == CommandResult {
      exit_code: 1,
      stdout: "src/a.c: @all -> @dev\n",
      stderr: refused("{summary}\n", refusal) + "Discarded.\n",
    }

    expect read_file("repo/OWNERS") == untidy_rules
  })
}
