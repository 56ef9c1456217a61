// Runs the maintainer's editor on a text. It never gets the rules file itself.
import error
import io
import system
import terminal
import user

// The editor saved a change and then failed, so its own file has the newest edit.
pub data EditLeft { path: Path }

pub EditLeft is Shown {
  fn text(self) -> LogLine {
    "the editor failed, and left your edit in {system.unquoted_line(@path.display())}"
  }
}

// Returns the text as the editor left it.
pub fn open(text: Str) -> Text {
  // The editor draws on the terminal, even if the list goes to a file or a pipe.
  outcome = terminal.take_over_output(() => run(text)) catch terminal.NoTerminal(_) { run(text) }

  match outcome {
    :saved(edited) => edited
    :no_editor => fail error.other("set VISUAL or EDITOR to your editor")
    :failed(_) => fail error.other("the editor failed")
    :draft_left(path, _) => fail EditLeft { path }
  }
}

fn run(text: Str) -> user.EditResult { user.any_editor(text, io.temp_folder(), ".txt") }
