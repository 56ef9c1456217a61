// Runs the real main on a simulated machine. The files beside this one have the tests that do
// that, one file for each subject.
import io
import server/scenarios {
  HostProcess, becomes_true, main_host, run_command, start_command, write_file,
}
import ../main
import ./messages { asked }

// Two ways to give every file to @all. The second shows whether the rules' bytes are left alone.
pub const plain_rules = "** @all\n"
pub const untidy_rules = "# Who owns what\r\n**   @all"

pub const docs_edit = "** @all\ndocs/** @docs\n"
pub const docs_and_src_edit = "** @all\ndocs/** @docs\nsrc/** @dev\n"
pub const unowned_edit = "** @all\nsrc/**\n"

pub const command = "repo/OWNERS repo"

pub fn edited_file() -> Path {
  "{Env.get("APP_FILE") else panic("the editor is given a file")}"
}

// Stands in for the shell that runs the editor. It saves the first text left in edits/, and keeps
// what it was given in opened/. It exits with 1 if there's no text, or if that ends with ":cq".
fn fake_editor(_program: Str) -> u8 {
  {
    file = edited_file()
    name = io.list_names("edits").first() else return 1
    text = io.read("edits/{name}")
    io.make_folders("opened")
    io.copy_file(file, "opened/{name}")
    io.save(file, text)
    io.remove("edits/{name}")
    if text.ends_with(":cq") { 1 } else { 0 }
  } catch e {
    io.report(1, "editor: {e}")
  }
}

// Runs a scene in a tree of OWNERS, docs/a.md and src/a.c. OWNERS has `untidy_rules`, and the
// maintainer makes these edits in turn.
pub fn with_three_files(edits: [Text], scene: fn()) {
  scenarios.run(
    main.main,
    autostart: false,
    settings: ["EDITOR=ed"],
    files: [("repo/OWNERS", untidy_rules), ("repo/docs/a.md", ""), ("repo/src/a.c", "")],
    other_programs: fake_editor,
    () => {
      main_host().run_function(() => io.make_folders("edits"))
      for index, text in edits { write_file("edits/{index}", text) }
      scene()
    },
  )
}

// The same in a tree that also has docs/b.md and src/net/tcp.c, and with these saved rules.
pub fn with_five_files(saved: Str, edits: [Text], scene: fn()) {
  with_three_files(edits, () => {
    write_file("repo/OWNERS", saved)
    write_file("repo/docs/b.md", "")
    write_file("repo/src/net/tcp.c", "")
    scene()
  })
}

pub fn names_in(folder: Path) -> List<Text> {
  main_host().run_function(() => io.list_names(folder))
}

// Starts the tool at a terminal, and waits for its question.
pub fn start_until_asked(arguments: Str = command) -> HostProcess {
  process = start_command(arguments, has_terminal: true)
  expect becomes_true(10s, () => process.terminal_output().contains("[s/e/d]"))
  process
}

// Starts the tool with no terminal, and waits for its question.
pub fn start_plainly_until_asked() -> HostProcess {
  process = start_command(command)
  expect becomes_true(10s, () => process.stderr().ends_with(asked))
  process
}

// Types the keys, and waits for the terminal to show the text.
pub fn answer(process: HostProcess, keys: Str, expected: Str) {
  seen = process.terminal_output().size
  process.type_text(keys)
  expect becomes_true(10s, () => process.terminal_output()[seen..].contains(expected))
}

// Discards the edit, and returns all that standard error had before the question.
pub fn explanation() -> Text {
  outcome = run_command(command, input: "d\n")
  outcome.stderr.strip_suffix("\n{asked}Discarded.\n") else panic("the question is asked")
}
