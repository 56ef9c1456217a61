// What a run starts from: the saved rules, or with --resume an edit that an earlier run kept. Such
// an edit can always be previewed, but it can be saved only over the rules that it began from.
import io
import ./origins { Origin }

pub type Start {
  pub readonly saved: Str,       // the rules, as they were read when the run began
  pub readonly text: Text,       // what the editor first opens on
  pub readonly origin: Origin?,  // the rules that `text` is an edit of, if they're known
}

// A save would change the resumed file, if that were the rules file too.
pub data ResumingRules { path: Path }

pub ResumingRules is Shown {
  fn text(self) -> LogLine { "can't resume from {@path}, because it's the rules file" }
}

// Why saving a resumed edit could wipe out what a colleague has changed since it began.
pub type Unsavable = out_of_date | unknown_origin

pub Unsavable is Shown {
  fn text(self) -> LogLine { "this edit can't be saved, because {reason(self)}" }
}

table reason(unsavable: Unsavable) -> LogLine {
  :out_of_date    => "the rules have changed since it began"
  :unknown_origin => "its file's name doesn't say which rules it began from"
}

table way_out(unsavable: Unsavable) -> Str {
  :out_of_date    => "run without --resume"
  :unknown_origin => "resume under the name it was kept with, or run without --resume"
}

pub fn Start.fresh(saved: Str) -> Start { Start { saved, text: saved, origin: Origin.of(saved) } }

pub fn Start.resumed(path: Path, rules_path: Path, saved: Str) -> Start {
  text = io.read(path).utf8_lossy()
  if io.is_same_file(path, rules_path) { fail ResumingRules { path } }

  // A text that's just the saved rules already has every change, whatever its file is called.
  origin = if text == saved { Origin.of(saved) } else { origins.named_in(path) }
  Start { saved, text, origin }
}

pub fn Start.warn_if_unsavable(self) {
  unsavable = @why_unsavable() else return
  io.print_error("Warning: {unsavable}.")
  io.print_error("You can preview it. To save it, {way_out(unsavable)} and paste your lines in.")
}

pub fn Start.fail_if_unsavable(self) {
  if @why_unsavable() is some(unsavable) { fail unsavable }
}

fn Start.why_unsavable(self) -> Unsavable? {
  origin = @origin else return :unknown_origin
  if origin == Origin.of(@saved) { none } else { :out_of_date }
}
