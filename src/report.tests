test "a line has the path, and the sorted owners before and after" {
  expect change_line(Change { path: "a.c", was: Set.of(["@bob", "@ann"]), now: Set() })
    == "a.c: @ann @bob -> (no owner)"
}

test "a name can't add a line or control the terminal" {
  expect change_line(Change { path: "a\nb", was: Set(), now: Set.of(["\u{1b}[2J"]) })
    == `a\x0ab: (no owner) -> \x1b[2J`
  expect printable("a\u{202e}b") == `a\xe2\x80\xaeb`
}

test "different names are printed differently" {
  expect printable(`a\x0ab`) == `a\\x0ab`
  expect printable(system.decode_file_name([0x61, 0xff])) == `a\xff`
  expect printable("my café") == "my café"
}

test "owners who are called (no and owner) aren't printed as nobody" {
  expect change_line(Change { path: "a", was: Set(), now: Set.of(["(no", "owner)"]) })
    == `a: (no owner) -> \x28no owner)`
}

test "a refusal names ten files, and counts the rest" {
  paths: List<Text> = List.filled_by(11, index => "f{index}")
  expect refusal(paths[..1]) == "Can't save, because 1 file would have no owner:\n  f0"
  expect refusal(paths[..10]).ends_with("\n  f8\n  f9")
  expect refusal(paths).ends_with("\n  f9\n  and 1 more")
}
