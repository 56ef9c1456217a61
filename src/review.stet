// Shows what a draft would change, and asks what to do with it.
import io
import ./output
import ./preview { Preview }
import ./question
import ./report { Footer }
import ./rules { Mistake }
import ./tree

// Previews the draft until the maintainer makes a choice that's allowed. `left_out` names this
// run's kept file, in case it's in the tree.
pub fn decide(top: Path, saved: Str, draft: Str, left_out: Str) -> question.Choice {
  (old_rules, new_rules) = (rules.parse(saved), rules.parse(draft))
  mistakes = rules.find_mistakes(draft)
  var shown = Preview.of(tree.list_files(top, left_out), old_rules, new_rules)
  show(shown, mistakes)
  loop {
    invariant last show(latest) returned _ and identical(latest, shown)
    invariant last tree.list_files returned files and shown.is_of(files, old_rules, new_rules)

    choice = question.ask()
    if choice is not :save { return choice }

    // The question may have waited for hours, so look at the tree again.
    current = Preview.of(tree.list_files(top, left_out), old_rules, new_rules)
    if current != shown {
      io.print_error("Not saved yet, because the tree has changed since that preview.")
      shown = current
      show(shown, mistakes)
    } else if mistakes.is_empty() and current.unowned.is_empty() {
      return :save
    } else {
      io.print_error(report.refusals(mistakes, current.unowned).join("\n"))
    }
  }
}

fn show(preview: Preview, mistakes: [Mistake]) {
  claim if succeeds { output.print_list returned _ }
  claim before output.print_list(lines, _) {
    lines == preview.changes.map(report.change_line) and output.print_list never called
  }

  footer = Footer.of(preview, mistakes)
  output.print_list(preview.changes.map(report.change_line), footer)
  io.print_error(footer.joined())
}
