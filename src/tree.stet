// The files that need an owner.
import io
import system

// A file's path from the top of the tree, as the bytes that the disk has. It isn't text, because a
// listing's text spells some bytes as other characters, which a pattern could then match.
pub type RawPath = List<u8>

// Returns the path of everything below `top` that isn't a folder, sorted. Links aren't followed.
// Fails if a folder can't be read, since it might hold a file with no owner. The temporary folder
// may be in the tree, so this run's kept file is left out, by its name.
pub fn list_files(top: Path, kept_name: Str) -> List<RawPath> {
  claim if succeeds {
    io.walk.calls.size == 1 and any io.walk(folder) returned entries {
      folder == top and result == files_among(entries, kept_name)
    }
  }

  claim never uses files except [io.walk]

  entries = io.walk(top, below => {
    claim result == (last_name(below) != ".git")

    not is_named(below, ".git")
  })

  var files = List<RawPath>()
  for at, entry in entries {
    invariant files == files_among(entries[..at], kept_name)

    // In a submodule or a worktree, .git is a file.
    is_left_out = is_named(entry.name, ".git") or is_named(entry.name, kept_name)
    if entry.stat.kind is not :folder and not is_left_out {
      files.push(system.raw_name_bytes(entry.name))
    }
  }

  files
}

spec fn files_among(entries: [io.WalkEntry], kept_name: Str) -> [RawPath] {
  entries
    .filter(entry => entry.stat.kind is not :folder and last_name(entry.name) != ".git")
    .filter(entry => last_name(entry.name) != kept_name.bytes)
    .map(entry => system.unescaped_name(entry.name))
}

// What comes after a path's last slash.
spec fn last_name(path: [u8]) -> [u8] {
  if path.find_last('/') is some(slash) { path[slash + 1..] } else { path }
}

fn is_named(path: Str, name: Str) -> Bool {
  claim result == (last_name(path) == name.bytes)

  (path.cut_last('/').1 else path) == name
}
