// The files that need an owner.
import io

// Returns the path of everything below `top` that isn't a folder, sorted. Links aren't followed.
// Fails if a folder can't be read, since it might hold a file with no owner.
pub fn list_files(top: Path) -> List<Text> {
  var files = List<Text>()
  for entry in io.walk(top, below => not is_git_data(below)) {
    if entry.stat.kind is not :folder and not is_git_data(entry.name) { files.push(entry.name) }
  }

  files
}

// In a submodule or a worktree, .git is a file.
fn is_git_data(path: Str) -> Bool { path == ".git" or path.ends_with("/.git") }
