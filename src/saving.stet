// The only write to the rules file.
import file_changes

// Fails if someone else has changed the file, since the preview didn't show their change undone.
pub fn save(rules_path: Path, saved: Str, draft: Str) {
  claim before file_changes.Snapshot.replace_if_unchanged(expected, path, contents) {
    expected.bytes is some(bytes)
      and bytes == saved.bytes
      and contents == draft.bytes
      and path == rules_path
  }

  claim if succeeds { file_changes.Snapshot.replace_if_unchanged returned _ }

  claim never uses files except [file_changes.Snapshot.replace_if_unchanged]

  file_changes.Snapshot { bytes: saved.bytes }.replace_if_unchanged(rules_path, draft)
}
