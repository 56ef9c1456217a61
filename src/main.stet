// Opens a rules file in the maintainer's editor, and previews whose ownership the edit changes.
import cli
import error
import io
import user
import ./preview
import ./report
import ./rules
import ./tree

// Opens RULES in your editor, and lists the files in TREE whose owners the edit would change.
data Options {
  rules: cli.File,  // the rules file
  tree: cli.File,   // the folder that the patterns start from
}

Options is cli.Cli { rules as "RULES", tree as "TREE" }

fn open_editor(text: Str) -> Text {
  match user.any_editor(text, io.temp_folder(), ".txt") {
    :saved(edited) => edited
    :no_editor => fail error.other("set VISUAL or EDITOR to your editor")
    :failed(_) => fail error.other("the editor failed")
    :draft_left(path, _) => fail error.other("the editor failed, and left your edit in {path}")
  }
}

fn run(rules_path: Path, top: Path) {
  original = io.read_text(rules_path)
  draft = open_editor(original)
  changes = preview.changes(tree.list_files(top), rules.parse(original), rules.parse(draft))
  io.write_stdout(changes.map(change => "{report.change_line(change)}\n").join(""))
}

fn main() -> u8 {
  options = cli.read<Options>("ownership-preview") catch e { return cli.report(e) }
  run(options.rules.path(), options.tree.path()) catch e {
    return io.report(2, "ownership-preview: {e}")
  }

  0
}
