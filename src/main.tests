// These tests run the real main on a simulated machine.
import file_details
import system
import server/scenarios { CommandResult, main_host, read_file, run_command, write_file }

const original = "# Who owns what\r\n**   @all"
const command = "repo/OWNERS repo"

// Stands in for the shell that runs the editor. It saves the first text left in edits/, and keeps
// what it was given in opened/. It exits with 1 if there's no text, or if that ends with ":cq".
fn fake_editor(_program: Str) -> u8 {
  {
    file: Path = "{Env.get("APP_FILE") else panic("the editor is given a file")}"
    name = io.list_names("edits").first() else return 1
    text = io.read_text("edits/{name}")
    io.make_folders("opened")
    io.copy_file(file, "opened/{name}")
    io.save(file, text)
    io.remove("edits/{name}")
    if text.ends_with(":cq") { 1 } else { 0 }
  } catch e {
    io.report(1, "editor: {e}")
  }
}

// Runs a scene in a small repository, where the maintainer makes these edits in turn.
fn with_edits(edits: [Text], scene: fn()) {
  scenarios.run(
    main,
    autostart: false,
    settings: ["EDITOR=ed"],
    files: [("repo/OWNERS", original), ("repo/docs/a.md", ""), ("repo/src/a.c", "")],
    other_programs: fake_editor,
    () => {
      main_host().run_function(() => io.make_folders("edits"))
      for index, text in edits { write_file("edits/{index}", text) }
      scene()
    },
  )
}

test "the editor gets the rules, and the files that change owners are listed" with scenarios {
  with_edits(["** @all\ndocs/* @docs\n"], () => {
    expect run_command(command).stdout == "docs/a.md: @all -> @docs\n"
    expect read_file("opened/0") == original
  })
}

test "the tree has hidden files and links, but no folders and nothing of git's" with scenarios {
  with_edits(["** @new"], () => {
    for path in [".git/HEAD", "lib/.git", "old/.git/HEAD", ".gitignore"] {
      write_file("repo/{path}", "")
    }

    main_host().run_function(() => file_details.make_symlink("docs", "repo/manual"))
    expect run_command(command).stdout.lines().map(line => line.cut(':').0)
      == [".gitignore", "OWNERS", "docs/a.md", "manual", "src/a.c"]
  })
}

test "the editor isn't opened if the rules can't be read" with scenarios {
  with_edits(["** @new"], () => {
    expect run_command("repo/none repo") == CommandResult {
      exit_code: 2,
      stderr: "ownership-preview: \"repo/none\": no such file or folder\n",
    }

    write_file("repo/OWNERS", [0xff])
    expect run_command(command).exit_code == 2
    expect read_file("opened/0") is none
  })
}

test "an editor that's missing or fails is reported" with scenarios {
  with_edits([], () => {
    expect run_command("EDITOR= {command}") == CommandResult {
      exit_code: 2,
      stderr: "ownership-preview: set VISUAL or EDITOR to your editor\n",
    }

    expect run_command(command)
      == CommandResult { exit_code: 2, stderr: "ownership-preview: the editor failed\n" }
  })
}
