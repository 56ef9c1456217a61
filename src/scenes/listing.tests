// Which files are in the list, and how patterns meet their names.
import codec
import file_details
import system
import server/scenarios { main_host, read_file, run_command, write_file }
import ./helpers { command, explanation, plain_rules, with_five_files, with_three_files }
import ./messages { no_changes, one_unused }

const latin1_name = concat(["caf", [0xe9]])
const private_name = "caf\u{10fee9}"

// Parts of names: plain text, bytes that aren't UTF-8, and characters that may stand in for those.
const name_parts: List<Text> = [
  "61", "c3a9", "e9", "80", "ff", "efbfbd", "f48fbba9", "f48fba80", "f48fbbbf", "f48fbb",
]

fn add_file(name: [u8]) { write_file("repo/{system.decode_file_name(name)}", "") }

// How the list writes a name that has no backslash or control character.
fn as_listed(name: [u8]) -> Text {
  var text = ""
  for char in system.decode_file_name(name).chars {
    code = Int(char) - 0x10fe00
    text.add(if code >= 0 { "\\x{code.hex(2)}" } else { "{char}" })
  }

  text
}

test "the tree has hidden files and links, but no folders and nothing of git's" with scenarios {
  with_three_files(["** @new"], () => {
    for path in [".git/HEAD", "lib/.git", "old/.git/HEAD", ".gitignore"] {
      write_file("repo/{path}", "")
    }

    main_host().run_function(() => file_details.make_symlink("docs", "repo/manual"))
    expect run_command(command).stdout.lines().map(line => line.cut(':').0)
      == [".gitignore", "OWNERS", "docs/a.md", "manual", "src/a.c"]
  })
}

test "the last rule wins, whether or not it and the others have wildcards" with scenarios {
  edited = "** @all\nsrc/a.c @ann\nsrc/** @dev\nsrc/net/tcp.c @old\n/src/net/tcp.c @net\n"
  with_five_files(plain_rules, [edited], () => {
    outcome = run_command(command, input: "d\n")
    expect outcome.stdout == "src/a.c: @all -> @dev\nsrc/net/tcp.c: @all -> @net\n"
    expect outcome.stderr.contains(
      "Warning: 2 rules would be unused:\n"
        + "  line 2: \"src/a.c\" is always overridden, as for src/a.c by line 3\n"
        + "  line 4: \"src/net/tcp.c\" is always overridden, as for src/net/tcp.c by line 5\n"
    )
  })
}

test "a pattern with a private-use character matches its own file, and not one in Latin-1"
    with scenarios {
  (pattern, also_listed) =
    each((private_name, ""), ("*\u{10fee9}", ""), ("caf*", "caf\\xe9: @all -> @x\n"))
  edited = "** @all\n{pattern} @x\n"
  with_three_files([edited], () => {
    add_file(latin1_name)
    add_file(private_name)
    outcome = run_command(command, input: "s\n")
    expect outcome.stdout == also_listed + "caf\\xf4\\x8f\\xbb\\xa9: @all -> @x\n"
    expect not outcome.stderr.contains("Warning")
    expect read_file("repo/OWNERS") == edited
  })
}

test "with only the file in Latin-1, that pattern matches nothing" with scenarios {
  with_three_files(["** @all\n{private_name} @x\n"], () => {
    add_file(latin1_name)
    expect explanation() + "\n"
      == no_changes + one_unused(`line 2: "caf\xf4\x8f\xbb\xa9" matches no file`)
  })
}

test "any pattern matches just the names whose real bytes it describes" with scenarios {
  set_time_limit(120s)
  parts = name_parts.map(hex => codec.from_hex(hex) else panic("it's hex"))
  names = parts + parts.flat_map(first => parts.map(second => first + second))
  literal = each(parts.filter_map(part => part.utf8()))
  (before, after) = (each("", "*", "**"), each("", "*"))
  matched = names.filter(name => match (before.is_empty(), after.is_empty()) {
    (true, true) => name == literal.bytes
    (true, false) => name.starts_with(literal)
    (false, true) => name.ends_with(literal)
    (false, false) => name.contains(literal)
  })

  with_three_files(["** @all\nnames/{before}{literal}{after} @x\n"], () => {
    for name in names { add_file(concat(["names/", name])) }
    listed = run_command(command, input: "d\n").stdout.lines()
    expected = matched.map(name => "names/{as_listed(name)}: @all -> @x")
    expect listed.sorted().join("\n") == expected.sorted().join("\n")
  })
}
