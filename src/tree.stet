// The files that need an owner.
import io

// Returns the path of everything below `top` that isn't a folder, sorted. Links aren't followed.
// Fails if a folder can't be read, since it might hold a file with no owner.
pub fn list_files(top: Path) -> List<Text> {
  claim if succeeds {
    io.walk.calls.size == 1
      and any io.walk(folder) returned entries { folder == top and result == files_among(entries) }
  }

  claim never uses files except [io.walk]

  entries = io.walk(top, below => {
    claim result == (last_name(below) != ".git")

    not is_git_data(below)
  })

  var files = List<Text>()
  for at, entry in entries {
    invariant files == files_among(entries[..at])

    if entry.stat.kind is not :folder and not is_git_data(entry.name) { files.push(entry.name) }
  }

  files
}

spec fn files_among(entries: [io.WalkEntry]) -> [Text] {
  entries
    .filter(entry => entry.stat.kind is not :folder and last_name(entry.name) != ".git")
    .map(entry => entry.name)
}

// What comes after a path's last slash.
spec fn last_name(path: [u8]) -> [u8] {
  if path.find_last('/') is some(slash) { path[slash + 1..] } else { path }
}

// In a submodule or a worktree, .git is a file.
fn is_git_data(path: Str) -> Bool {
  claim result == (last_name(path) == ".git")

  path == ".git" or path.ends_with("/.git")
}
