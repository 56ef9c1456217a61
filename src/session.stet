// One run, from the first time that the editor opens to a save, a discard or a failure.
import io
import ./editor { EditLeft }
import ./keeping { Keeper }
import ./resuming { Start }
import ./review
import ./saving { save }

// Returns the exit code.
pub fn run(rules_path: Path, top: Path, start: Start) -> u8 {
  claim (result == 0) == save returned _
  claim if result == 1 { save never called }

  var keeper = Keeper(start)
  is_saved = edit_rules(rules_path, top, start, edit keeper) catch e {
    return if e is EditLeft(left) { keeper.editor_left(left) } else { keeper.run_failed("{e}") }
  }

  keeper.saved_or_discarded()
  if is_saved { io.report(0, "Saved.") } else { io.report(1, "Discarded.") }
}

// Returns whether the edit was saved.
fn edit_rules(rules_path: Path, top: Path, start: Start, edit keeper: Keeper) -> Bool {
  claim if succeeds {
    if result { save returned _ } else { save never called }
  }

  loop {
    draft = editor.open(keeper.latest())
    keeper.editor_closed(draft)
    match review.decide(top, start.saved, draft, keeper.file_name) {
      :edit_again => {}
      :discard => return false
      :save => {
        start.fail_if_unsavable()
        save(rules_path, start.saved, draft)
        return true
      }
    }
  }
}
