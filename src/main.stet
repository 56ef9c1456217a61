// Opens a rules file in the maintainer's editor, and previews whose ownership the edit changes.
import cli
import io
import sockets
import user
import ./backups { Backup }
import ./editor { EditLeft }
import ./failures
import ./origins { Origin }
import ./output
import ./question
import ./resuming { Start }
import ./review
import ./rules { Rule }
import ./saving { save }
import ./tree { RawPath }

// How long a run has, after a signal, to close the editor and name the edit. Restoring a terminal
// that has stalled can take five seconds more.
const cleanup_time = 4s

// Opens RULES in your editor, lists the files in TREE whose owners the edit would change, says
// which lines move them and which rules would be unused, and asks whether to save it. An edit can't
// be saved while any file would have no owner, or any line has a mistake.
data Options {
  resume: cli.File?,  // go on with the edit that an earlier run kept in FILE
  rules: cli.File,    // the rules file
  tree: cli.File,     // the folder that the patterns start from
}

Options is cli.Cli { resume as "--resume FILE", rules as "RULES", tree as "TREE" }

// The question always follows the list for the latest edit and the latest listing of the tree.
claim before question.ask {
  last editor.open returned draft
    and last tree.list_files returned files
    and last review.show(shown) returned _
    and any io.read_text returned saved {
      shown.is_of(files, rules.parse(saved), rules.parse(draft))
    }
}

// What's saved is what that list was about.
claim before save(_, saved, draft) {
  last tree.list_files returned files
    and last review.show(shown) returned _
    and shown.is_of(files, rules.parse(saved), rules.parse(draft))
}

claim never uses output.print_list except [review.show]

// The rules are saved only on request, and only if every file in the latest listing has an owner.
claim before save(_, _, draft) {
  last question.ask returned :save
    and last tree.list_files returned files
    and owns_all(rules.parse(draft), files)
}

// Nor are they saved while any line has a mistake.
claim before save(_, _, draft) { draft.lines().all(rules.lists_only_names) }

// Bytes that aren't UTF-8 come from the editor as U+FFFD, so a text with none is just what it
// wrote.
claim before save(_, _, draft) { not draft.chars.any(char => char == '\u{fffd}') }

// That listing is of the tree that was named, and is made after the last answer.
claim before tree.list_files(top) {
  any cli.read<Options>(_, _, _, _, _) returned options { top == options.tree.path() }
}

// The only file that it's told to leave out is this run's copy of the edit.
claim before tree.list_files(_, left_out) {
  any Backup.new returned backup { left_out == backup.name }
}

claim before save {
  after question.ask returned _ { tree.list_files returned _ }
}

// A save replaces the rules that were read at the start, with what the editor last saved.
claim before io.read_text { editor.open never called and io.read_text never called }

claim before save(rules_path, saved, draft) {
  last io.read_text(from) returned text
    and from == rules_path
    and text == saved
    and last user.any_editor returned :saved(edited)
    and edited == draft
    and any cli.read<Options>(_, _, _, _, _) returned options { rules_path == options.rules.path() }
}

// The editor first opens on just the kept text, or on the saved rules if nothing is resumed.
claim before user.any_editor(text, _, _) {
  editor.open returned _ or any cli.read<Options>(_, _, _, _, _) returned options {
    if options.resume is some(file) {
      any io.read(path, _) returned bytes { path == file.path() and text == bytes.utf8_lossy() }
    } else {
      any io.read_text returned saved { text == saved }
    }
  }
}

// A save never goes to the kept file, and only the file that this run's editor left is renamed.
claim before save(rules_path, _, _) {
  any cli.read<Options>(_, _, _, _, _) returned options {
    if options.resume is some(file) { io.is_same_file(file.path(), rules_path) returned false }
  }
}

claim before io.rename_new(from, _, _) {
  any user.any_editor returned :draft_left(left, _) { from == left }
}

// A resumed edit is saved only if its name says that it began from these rules, or it was kept with
// the very text that the rules have now.
claim before save(_, saved, _) {
  any cli.read<Options>(_, _, _, _, _) returned options {
    if options.resume is some(file) {
      origins.named_in(file.path()) == Origin.of(saved) or any io.read(path, _) returned bytes {
        path == file.path() and bytes.utf8_lossy() == saved
      }
    }
  }
}

// The latest edit has gone to the backup before any of its preview is worked out or printed.
claim before review.decide(_, saved, _, _) {
  after editor.open returned edited { edited == saved or Backup.write(_, edited) called }
}

// Nothing else writes, apart from this run's temporary files and the maintainer's own programs.
claim never uses files except [
  files.read,
  save,
  Backup.write,
  Backup.remove,
  record_origin,
  user.any_editor,
  user.any_pager,
]

spec fn owns_all(new_rules: [Rule], files: [RawPath]) -> Bool {
  every path in files { not rules.owners_of(new_rules, path).is_empty() }
}

// Returns whether the edit was saved. The editor only ever gets a copy of the text to start from.
fn edit_rules(
  rules_path: Path,
  top: Path,
  start: Start,
  backup: Backup,
  edit previewed: Text?,
) -> Bool {
  claim if succeeds {
    if result { save returned _ } else { save never called }
  }

  loop {
    draft = editor.open(previewed else start.text)
    previewed = draft

    // If it can't be written, a run that fails tries again, and then prints the edit.
    if draft == start.saved {
      backup.remove()
    } else {
      backup.write(draft) catch _ {}
    }

    match review.decide(top, start.saved, draft, backup.name) {
      :edit_again => {}
      :discard => return false
      :save => {
        start.fail_if_unsavable()
        save(rules_path, start.saved, draft)
        return true
      }
    }
  }
}

// Puts the origin in the name of the file that the editor left, and returns where it is then.
fn record_origin(path: Path, origin: Origin?) -> Path {
  claim never uses files except [io.rename_new]

  known = origin else return path
  name = path.name() else panic("a temporary file has a name")
  renamed: Path = "{io.temp_folder()}/{known.added_to("{name}")}"
  io.rename_new(path, renamed, durable: false) catch _ { return path }  // The edit is still there.
  renamed
}

// Keeps an edit that the maintainer didn't choose to lose, and returns a message on where it is.
fn keep_draft(backup: Backup, draft: Str, label: Str) -> Text {
  backup.write(draft) catch e {
    return "{label} couldn't be kept ({e}), so here it is:\n{draft}"
  }

  "{label} is kept in {backup.path()}"
}

// Returns the exit code.
fn edit_and_report(rules_path: Path, top: Path, start: Start) -> u8 {
  claim (result == 0) == save returned _
  claim if result == 1 { save never called }

  backup = Backup(start.origin)
  var previewed: Text? = none
  is_saved = edit_rules(rules_path, top, start, backup, edit previewed) catch e {
    // Every file is in place before the first message, which may never be read.
    (draft, label) = if e is EditLeft(_) {
      (previewed else start.saved, "The edit that you last previewed")
    } else {
      (previewed else start.text, "Your edit")
    }

    whereabouts = if draft == start.saved { none } else { keep_draft(backup, draft, label) }
    if e is EditLeft(left) {
      path = as_cleanup(() => record_origin(left.path, start.origin))
      _ = failures.report("{EditLeft { path }}")
    } else {
      _ = failures.report("{e}")
    }

    if whereabouts is some(message) { io.print_error(message) }
    return 2
  }

  backup.remove()
  if is_saved { io.report(0, "Saved.") } else { io.report(1, "Discarded.") }
}

fn main() -> u8 {
  claim if editor.open called { (result == 0) == save returned _ }
  claim if result == 1 { save never called }

  options = cli.read<Options>("ownership-preview") catch e { return cli.report(e) }
  (rules_path, top) = (options.rules.path(), options.tree.path())

  // A mistyped argument is reported before any work goes into an edit.
  saved = io.read_text(rules_path) catch e { return failures.report("{e}") }
  _ = io.list_names(top) catch e { return failures.report("{e}") }
  start = if options.resume is some(file) {
    Start.resumed(file.path(), rules_path, saved) catch e { return failures.report("{e}") }
  } else {
    Start.fresh(saved)
  }

  start.warn_if_unsavable()

  // A signal makes the step in hand fail, so the edit is kept as it is after any other failure.
  (exit_code, received) = sockets.until_signal([:int, :term, :hup], cleanup_time, () => {
    edit_and_report(rules_path, top, start)
  })

  if received is some(signal) { Signals.exit_with_signal(signal) }
  exit_code
}
