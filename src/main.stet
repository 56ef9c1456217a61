// Opens a rules file in the maintainer's editor, and previews whose ownership the edit changes.
import cli
import io
import sockets
import user
import ./editor
import ./failures
import ./keeping { Keeper }
import ./origins { Origin }
import ./output
import ./question
import ./resuming { Start }
import ./review
import ./rules { Rule }
import ./saving { save }
import ./session
import ./tree { RawPath }

// How long a run has, after a signal, to close the editor and name the edit. Restoring a terminal
// that has stalled can take five seconds more.
const cleanup_time = 4s

// Opens RULES in your editor, lists the files in TREE whose owners the edit would change, says
// which lines move them and which rules would be unused, and asks whether to save it. An edit can't
// be saved while any file would have no owner, or any line has a mistake.
data Options {
  resume: cli.File?,  // go on with the edit that an earlier run kept in FILE
  rules: cli.File,    // the rules file
  tree: cli.File,     // the folder that the patterns start from
}

Options is cli.Cli { resume as "--resume FILE", rules as "RULES", tree as "TREE" }

fn main() -> u8 {
  claim if editor.open called { (result == 0) == save returned _ }
  claim if result == 1 { save never called }

  options = cli.read<Options>("ownership-preview") catch e { return cli.report(e) }
  (rules_path, top) = (options.rules.path(), options.tree.path())

  // A mistyped argument is reported before any work goes into an edit.
  saved = io.read_text(rules_path) catch e { return failures.report("{e}") }
  _ = io.list_names(top) catch e { return failures.report("{e}") }
  start = if options.resume is some(file) {
    Start.resumed(file.path(), rules_path, saved) catch e { return failures.report("{e}") }
  } else {
    Start.fresh(saved)
  }

  prove identical(start.saved, saved)
  start.warn_if_unsavable()

  // A signal makes the step in hand fail, so the edit is kept as it is after any other failure.
  (exit_code, received) = sockets.until_signal([:int, :term, :hup], cleanup_time, () => {
    session.run(rules_path, top, start)
  })

  if received is some(signal) { Signals.exit_with_signal(signal) }
  exit_code
}

// The rest of this file has the claims about a whole run, which Stet requires to be here. They're
// about the list, then saving, and then keeping and resuming.

// The question always follows the list for the latest edit and the latest listing of the tree.
claim before question.ask {
  last editor.open returned draft
    and last tree.list_files returned files
    and last review.show(shown) returned _
    and any io.read_text returned saved {
      shown.is_of(files, rules.parse(saved), rules.parse(draft))
    }
}

// Nothing else prints a list.
claim never uses output.print_list except [review.show]

// Each listing is of the tree that was named.
claim before tree.list_files(top) {
  any cli.read<Options>(_, _, _, _, _) returned options { top == options.tree.path() }
}

// The only file that it's told to leave out is this run's kept file.
claim before tree.list_files(_, left_out) {
  any Keeper.new returned keeper { left_out == keeper.file_name }
}

// The rules are saved only on request, and only if every file in the latest listing has an owner.
claim before save(_, _, draft) {
  last question.ask returned :save
    and last tree.list_files returned files
    and owns_all(rules.parse(draft), files)
}

spec fn owns_all(new_rules: [Rule], files: [RawPath]) -> Bool {
  every path in files { not rules.owners_of(new_rules, path).is_empty() }
}

// That listing is made after the last answer.
claim before save {
  after question.ask returned _ { tree.list_files returned _ }
}

// What's saved is what the latest list was about.
claim before save(_, saved, draft) {
  last tree.list_files returned files
    and last review.show(shown) returned _
    and shown.is_of(files, rules.parse(saved), rules.parse(draft))
}

// The rules aren't saved while any line has a mistake.
claim before save(_, _, draft) { draft.lines().all(rules.lists_only_names) }

// Bytes that aren't UTF-8 come from the editor as U+FFFD, so a text with none is just what it
// wrote.
claim before save(_, _, draft) { not draft.chars.any(char => char == '\u{fffd}') }

// A save replaces the rules that were read at the start, with what the editor last saved.
claim before io.read_text { editor.open never called and io.read_text never called }

claim before save(rules_path, saved, draft) {
  last io.read_text(from) returned text
    and from == rules_path
    and text == saved
    and last user.any_editor returned :saved(edited)
    and edited == draft
    and any cli.read<Options>(_, _, _, _, _) returned options { rules_path == options.rules.path() }
}

// The latest edit has gone to the kept file before any of its preview is worked out or printed.
claim before review.decide(_, saved, _, _) {
  after editor.open returned edited { edited == saved or Keeper.write_file(_, edited) called }
}

// The editor first opens on just the resumed text, or on the saved rules if nothing is resumed.
claim before user.any_editor(text, _, _) {
  editor.open returned _ or any cli.read<Options>(_, _, _, _, _) returned options {
    if options.resume is some(file) {
      any io.read(path, _) returned bytes { path == file.path() and text == bytes.utf8_lossy() }
    } else {
      any io.read_text returned saved { text == saved }
    }
  }
}

// A save never goes to the resumed file, and only the file that this run's editor left is renamed.
claim before save(rules_path, _, _) {
  any cli.read<Options>(_, _, _, _, _) returned options {
    if options.resume is some(file) { io.is_same_file(file.path(), rules_path) returned false }
  }
}

claim before io.rename_new(from, _, _) {
  any user.any_editor returned :draft_left(left, _) { from == left }
}

// A resumed edit is saved only if its name says that it began from these rules, or it was kept with
// the very text that the rules have now.
claim before save(_, saved, _) {
  any cli.read<Options>(_, _, _, _, _) returned options {
    if options.resume is some(file) {
      origins.named_in(file.path()) == Origin.of(saved) or any io.read(path, _) returned bytes {
        path == file.path() and bytes.utf8_lossy() == saved
      }
    }
  }
}

// Nothing else writes, apart from this run's temporary files and the maintainer's own programs.
claim never uses files except [
  files.read,
  save,
  Keeper.write_file,
  Keeper.remove_file,
  keeping.add_origin,
  user.any_editor,
  user.any_pager,
]
