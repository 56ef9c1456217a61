// Edits and saved rules that have bytes that aren't UTF-8.
import codec
import server/scenarios { CommandResult, read_file, read_file_bytes, run_command, write_file }
import ./helpers { command, untidy_rules, with_three_files }
import ./messages { asked, no_changes, one_mistake, refused }

// Things that an editor might write, and whether each would reach the rules file unspoiled.
pub table Snippet | hex: Str   | is_sound: Bool {
  accented        | "c3a9"     | true
  emoji           | "f09f9880" | true
  byte_order_mark | "efbbbf"   | true
  noncharacter    | "efbfbe"   | true
  private_use     | "f48fbfbd" | true
  nul             | "00"       | true
  latin1          | "e9"       | false
  cut_short       | "f09f98"   | false
  overlong        | "c0af"     | false
  surrogate       | "eda080"   | false
  replacement     | "efbfbd"   | false
}

pub table Place | before: Str  | after: Str {
  comment       | "# "         | "\n"
  windows_line  | "# "         | "\r\n"
  after_a_rule  | "** @all # " | "\n"
  pattern       | "gone/"      | " @ann\n"
  lone_pattern  | ""           | "\n"
}

test "an edit in Latin-1 blocks the save until its spoiled text is mended" with scenarios {
  saved = "# José\n** @all\n"
  spoiled = "# Jos\u{fffd}\n** @all\ndocs/** @j\u{fffd}rg @ann\n"
  mended = "# José\n** @all\ndocs/** @ann\n"
  with_three_files(["", spoiled, mended], () => {
    write_file("repo/OWNERS", saved)
    write_file("edits/0", concat(["# Jos", [0xe9], "\n** @all\ndocs/** @j", [0xf6], "rg @ann\n"]))
    refusal = """
      Can't save, because 2 lines have mistakes:
        line 1: has text that isn't UTF-8
        line 3: has text that isn't UTF-8
      """

    summary = """
      1 file would change owners.
        added line 3 "docs/**": 1 file, lost by @all, gained by @ann
      """

    expect run_command(command, input: "s\ne\ns\ne\ns\n") == CommandResult {
      stdout: "docs/a.md: @all -> @ann\n".repeat(3),
      stderr: refused("{summary}\n", "{refusal}\n").repeat(2) + "{summary}\n{asked}Saved.\n",
    }

    expect read_file("opened/1") == spoiled  // So the second edit changed nothing.
    expect read_file("repo/OWNERS") == mended
  })
}

test "a comment in Latin-1 isn't saved with its letters replaced" with scenarios {
  with_three_files([], () => {
    write_file("repo/OWNERS", "# José\n** @all\n")
    write_file("edits/0", concat(["# Jos", [0xe9], "\n** @all\n"]))
    exit_code = run_command(command, input: "s\nd\n").exit_code
    expect (exit_code, read_file("repo/OWNERS")) == (1, "# José\n** @all\n")
  })
}

test "saved rules that have U+FFFD open, and can be saved once it's gone" with scenarios {
  spoiled = "** @all # Jos\u{fffd}\n"
  with_three_files([spoiled, "** @all # José\n"], () => {
    write_file("repo/OWNERS", spoiled)
    refusal = one_mistake("line 1: has text that isn't UTF-8")
    expect run_command(command, input: "s\ne\ns\n")
      == CommandResult { stderr: refused(no_changes, refusal) + "{no_changes}{asked}Saved.\n" }

    expect read_file("repo/OWNERS") == "** @all # José\n"
  })
}

test "a save writes the editor's very bytes, and is refused for each line that it would spoil" (
  lines: List<(Place, Snippet)>,
) with scenarios {
  var written = concat(["** @all\n"]), entries = List<Text>()
  for index, (place, snippet) in lines {
    bytes = codec.from_hex(snippet.hex) else panic("it's hex")
    written.append(concat([place.before, bytes, place.after]))
    if not snippet.is_sound {
      entries.push("  line {index + 2}: has text that isn't UTF-8")
    }
  }

  with_three_files([], () => {
    write_file("edits/0", written)
    outcome = run_command(command, input: "s\nd\n")
    expect read_file_bytes("repo/OWNERS")
      == if entries.is_empty() { written } else { concat([untidy_rules]) }
    expect outcome.exit_code == if entries.is_empty() { 0 } else { 1 }

    named = entries.first_items(10)
    refusals = outcome.stderr.cut_text("Can't save").1 else ""  // The warning comes before them.
    printed = refusals.lines().filter(line => line.starts_with("  line "))
    expect printed.join("\n") == (named + named).join("\n")
  })
}
