// Opening the editor, and editing again.
import server/scenarios { CommandResult, read_file, run_command, write_file }
import ./helpers { command, docs_edit, unowned_edit, untidy_rules, with_three_files }

test "the editor gets the rules, and the files that change owners are listed" with scenarios {
  with_three_files([docs_edit], () => {
    expect run_command(command).stdout == "docs/a.md: @all -> @docs\n"
    expect read_file("opened/0") == untidy_rules
  })
}

test "the editor isn't opened if the rules or the tree can't be read" with scenarios {
  with_three_files(["** @new"], () => {
    expect run_command("repo/none repo") == CommandResult {
      exit_code: 2,
      stderr: "ownership-preview: \"repo/none\": no such file or folder\n",
    }

    expect run_command("repo/OWNERS none") == CommandResult {
      exit_code: 2,
      stderr: "ownership-preview: \"none\": no such file or folder\n",
    }

    write_file("repo/OWNERS", [0xff])
    expect run_command(command).exit_code == 2
    expect read_file("opened/0") is none
  })
}

test "an editor that's missing or fails is reported" with scenarios {
  with_three_files([], () => {
    expect run_command("EDITOR= {command}") == CommandResult {
      exit_code: 2,
      stderr: "ownership-preview: set VISUAL or EDITOR to your editor\n",
    }

    expect run_command(command)
      == CommandResult { exit_code: 2, stderr: "ownership-preview: the editor failed\n" }
  })
}

test "editing again starts from the draft, and is compared with the saved rules" with scenarios {
  with_three_files([unowned_edit, docs_edit], () => {
    expect run_command(command, input: "e\ns\n").stdout
      == "src/a.c: @all -> (no owner)\ndocs/a.md: @all -> @docs\n"
    expect read_file("opened/1") == unowned_edit
    expect read_file("repo/OWNERS") == docs_edit
  })
}
