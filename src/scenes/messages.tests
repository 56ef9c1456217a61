// What the program prints, for the scenes that expect it.

pub const asked = "Save, edit again or discard? [s/e/d]\n"
pub const no_changes = "0 files would change owners.\n"

// The summary of an edit that changes the owners of one file, by adding line 2.
pub fn one_change(pattern: Str, lost: Str, gained: Str) -> Text {
  "1 file would change owners.\n"
    + "  added line 2 \"{pattern}\": 1 file, lost by {lost}, gained by {gained}\n"
}

pub const one_doc_summary = one_change("docs/**", "@all", "@docs")

pub const two_docs_summary = "2 files would change owners.\n"
  + "  added line 2 \"docs/**\": 2 files, lost by @all, gained by @docs\n"

pub const two_docs_list = "docs/a.md: @all -> @docs\ndocs/b.md: @all -> @docs\n"

pub fn one_unused(entry: Str) -> Text { "Warning: 1 rule would be unused:\n  {entry}\n" }

pub const gone_is_unused = one_unused(`line 4: "gone/**" matches no file`)

pub fn one_mistake(entry: Str) -> Text { "Can't save, because 1 line has a mistake:\n  {entry}\n" }

// What standard error has if a preview is shown, and then a save is refused.
pub fn refused(summary: Str, refusal: Str) -> Text { "{summary}{refusal}{asked}{refusal}{asked}" }
