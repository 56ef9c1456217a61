import ./rules { Source }

const cause = Cause { kind: :added, source: Source { line_number: 1, written: "**" } }

test "a line has the path, and the sorted owners before and after" {
  expect change_line(Change { path: "a.c", was: Set.of(["@bob", "@ann"]), now: Set(), cause })
    == "a.c: @ann @bob -> (no owner)"
}

test "a name can't add a line or control the terminal" {
  expect change_line(Change { path: "a\nb\u{1b}[2J", was: Set(), now: Set.of(["@ann"]), cause })
    == `a\x0ab\x1b[2J: (no owner) -> @ann`
  expect printable("a\u{202e}b") == `a\xe2\x80\xaeb`
}

test "different names are printed differently" {
  expect printable(`a\x0ab`) == `a\\x0ab`
  expect printable([0x61, 0xff]) == `a\xff`
  expect printable("my café") == "my café"
}

test "a refusal names ten files, and counts the rest" {
  paths = List.filled_by(11, index => concat(["f{index}"]))
  expect unowned_refusal(paths[..1]) == ["Can't save, because 1 file would have no owner:", "  f0"]
  expect unowned_refusal(paths[..10])[9..] == ["  f8", "  f9"]
  expect unowned_refusal(paths)[10..] == ["  f9", "  and 1 more"]
}

test "a refusal names ten lines with mistakes, and counts the rest" {
  mistakes =
    List.filled_by(1010, index => Mistake { line_number: 1000 + index, problem: :not_utf8 })
  last_entry = "  line 1009: has text that isn't UTF-8"
  expect mistakes_refusal(mistakes[..10])[10..] == [last_entry]
  expect mistakes_refusal(mistakes)[10..] == [last_entry, "  and 1,000 more"]
}

test "a bad word is shown in printable ASCII" {
  expect in_ascii("@jö\\\"~\u{7f}\u{1b}") == `@j\xc3\xb6\\"~\x7f\x1b`
}

// Undoes the escapes that NOTES.md describes.
fn read_back(printed: [u8]) -> List<u8> {
  var name = List<u8>(), at = 0
  while at < printed.size {
    if printed[at..].starts_with(`\x`) {
      name.push(u8(printed[at + 2..at + 4].parse_digits(16) else panic("two digits follow")))
      at += 4
    } else {
      name.push(printed[at])
      at += if printed[at..].starts_with(`\\`) { 2 } else { 1 }
    }
  }

  name
}

test "any file's name is safe to print, and can be read back" (start: Text, end: List<u8>) {
  name = concat([start, `\x41\`, end])
  printed = printable(name)
  expect read_back(printed) == name
  expect printed.char_list().all(char => not char.is_unsafe_to_print())
}

test "any bad word is shown in printable ASCII, and can be read back" (start: Text, end: Text) {
  word = start + `\x41\` + end
  expect read_back(in_ascii(word)) == word.bytes
  expect in_ascii(word).bytes.all(byte => byte is ' '..='~')
}

test "a long path and a long list of owners are printed whole" {
  path = "folder/".repeat(1000) + "file"
  owners: List<Owner> = List.filled_by(1000, index => "@team{index.zero_pad(3)}")
  change = Change {
    path: path.bytes,
    was: Set.of(owners.reversed()),
    now: Set.of(owners[1..]),
    cause,
  }

  expect change_line(change) == "{path}: {owners.join(" ")} -> {owners[1..].join(" ")}"
}

// Returns the lines that follow the count of changed files.
fn cause_entries(files: [Text], old_text: Str, new_text: Str) -> List<Text> {
  preview =
    Preview.of(files.map(path => concat([path])), rules.parse(old_text), rules.parse(new_text))
  cause_lines(preview.changes).map(line => "{line.trim_start()}")
}

test "the cause with the most files is first, and ties go by kind and then by line" {
  saved = "a @x\n*a @y\nb @x\nf* @x\n"
  edited = "*a @y\na @x\n\nd @x\nc @x\n"
  expect cause_entries(["a", "b", "c", "d", "f1", "f2"], saved, edited) == [
    `removed line 4 "f*": 2 files, lost by @x, gained by nobody`,
    `added line 4 "d": 1 file, lost by nobody, gained by @x`,
    `added line 5 "c": 1 file, lost by nobody, gained by @x`,
    `removed line 3 "b": 1 file, lost by @x, gained by nobody`,
    `reordered line 2 "a": 1 file, lost by @y, gained by @x`,
  ]
}

test "names go by how many files they lose or gain, then by bytes, and three are given" {
  saved = "a @z @b @keep\nb @z @a @B @keep\nc @keep @n1\nd @n1 @n2 @n3 @keep"
  expect cause_entries(["a", "b", "c", "d"], saved, "* @n1 @n2 @n3 @keep")
    == [`added line 1 "*": 3 files, lost by @z @B @a and 1 more, gained by @n2 @n3 @n1`]
}

test "ten causes are named, and the rest are counted with their files" {
  files: List<Text> = List.filled_by(1012, index => "f{index}")
  edited = files.map(path => "{path} @x\n").join("")
  last_entry = `added line 10 "f9": 1 file, lost by nobody, gained by @x`
  expect cause_entries(files[..10], "", edited)[9..] == [last_entry]
  expect cause_entries(files[..11], "", edited)[9..] == [last_entry, "and 1 more, for 1 file"]
  expect cause_entries(files, "", edited)[9..] == [last_entry, "and 1,002 more, for 1,002 files"]
}

test "a cause's line and pattern are written as a mistake's line and word are" {
  files: List<Text> = List.filled_by(1000, index => "é {index}")
  expect cause_entries(files, "", "\n".repeat(1000) + `é\ * @x`)
    == [`added line 1001 "\xc3\xa9\\ *": 1,000 files, lost by nobody, gained by @x`]
}

test "a warning writes a file as the list does, and a pattern as a mistake does" {
  edited = "\n".repeat(1000) + "é/*\né\n**\n" + "gone\n".repeat(1008)
  lines = unused_warning(Preview.of(["é/a\nb"], [], rules.parse(edited)).warning)
  expect lines[..3] == [
    "Warning: 1,010 rules would be unused:",
    `  line 1001: "\xc3\xa9/*" is always overridden, as for é/a\x0ab by line 1003`,
    `  line 1002: "\xc3\xa9" matches no file, but "\xc3\xa9/**" would`,
  ]
  expect lines[10..] == [`  line 1011: "gone" matches no file`, "  and 1,000 more"]
}
