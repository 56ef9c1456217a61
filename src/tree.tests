import file_details
import system { FakeDisk }

with Fs, Disk, FileInfo, FileControl = FakeDisk.new()

fn add_files(paths: [Text]) {
  for path in paths { Fs.files["repo/{path}"] = [] }
}

fn listing() -> List<Text> {
  list_files("repo", kept_name: "edit-1").map(path => system.decode_file_name(path))
}

test "this run's kept file is left out, but not one that's named like it" {
  add_files(["edit-1", "tmp/edit-1", "tmp/edit-12", "tmp/my-edit-1"])
  expect listing() == ["tmp/edit-12", "tmp/my-edit-1"]
}

test "a name that only looks like .git is part of the tree" {
  paths: List<Text> = [".github/ci.yml", ".gitignore", "notes.git", "vendor/lib.git/a.c"]
  add_files(paths)
  expect listing() == paths
}

// Names that a careless rule might leave out, or sort in the wrong place.
const names: List<Text> = [
  ".git", ".GIT", ".git.a", "a.git", "git", ".hidden", "a", "a b", "a\nb", "node_modules", "é",
]

test "only a path with the name .git in it is left out, at any depth, and the rest are sorted" {
  var paths = List<Text>()
  depth = each(1..=3)
  for first in names {
    if depth == 1 { paths.push(first) }
    for second in names {
      if depth == 2 { paths.push("{first}/{second}") }
      if depth == 3 { paths.push("{first}/{second}/file") }
    }
  }

  add_files(paths)
  expect listing() == paths.filter(path => not path.split('/').has(".git")).sorted()
}

test "a file is found however deep it is" {
  path = "a/".repeat(200) + "file"
  add_files([path])
  expect listing() == [path]
}

test "a link is a file, wherever it leads, and an empty folder isn't" {
  add_files(["docs/a.md"])
  io.make_folders("repo/empty")
  file_details.make_symlink(each("docs", "docs/a.md", "missing", ".", ".."), "repo/link")
  expect listing() == ["docs/a.md", "link"]
}

test "a folder that can't be listed, or can't be entered, fails the listing" {
  add_files(["docs/api/a.md"])
  file_details.chmod("repo/docs/api", each(0o000, 0o300, 0o600))
  expect listing() fails io.Error { reason: :denied, .. }
}

test "git's own folder isn't even opened" {
  add_files([".git/HEAD", "lib/.git/HEAD", "lib/a.c"])
  file_details.chmod("repo/.git", 0)
  file_details.chmod("repo/lib/.git", 0)
  expect listing() == ["lib/a.c"]
}
