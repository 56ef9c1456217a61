// What happens to the maintainer's edit, however a run ends. It goes to this run's kept file, in
// the temporary folder, as soon as the editor closes. A save or a discard removes that file, and a
// failure leaves it and says where it is. An edit that's just the saved rules is never kept.
//
// Files are always written before anything is printed, because a print that nobody reads can't be
// interrupted, and after a signal the run may be killed there.
import codec
import io
import ./editor { EditLeft }
import ./failures
import ./origins { Origin }
import ./resuming { Start }

const random_bytes = 16

pub type Keeper {
  pub readonly file_name: Text,  // of this run's kept file
  start: read Start,
  previewed: Text? = none,  // what last came back from the editor
}

// Only chooses a name, which no other file has.
pub fn Keeper.new(start: Start) -> Keeper {
  name = "edit-{codec.hex(Random.bytes(random_bytes))}"
  Keeper { file_name: if start.origin is some(known) { known.added_to(name) } else { name }, start }
}

// A resumed text counts as the edit, even before the editor has opened on it.
pub fn Keeper.latest(self) -> Str { @previewed else @start.text }

pub fn Keeper.editor_closed(edit self, draft: Str) {
  @previewed = draft
  if draft == @start.saved { return @remove_file() }
  @write_file(draft) catch _ {}  // A run that fails tries again, and then prints the edit.
}

pub fn Keeper.saved_or_discarded(self) { @remove_file() }

// Reports any failure but an EditLeft, and returns the exit code.
pub fn Keeper.run_failed(self, reason: LogLine) -> u8 {
  whereabouts = @keep(@latest(), "Your edit")
  report(reason, whereabouts)
}

// Reports an EditLeft, and returns the exit code. The editor's own file has the newest edit then,
// so the kept file is only named if this run previewed an earlier one.
pub fn Keeper.editor_left(self, left: EditLeft) -> u8 {
  whereabouts = @keep(@previewed else @start.saved, "The edit that you last previewed")
  path = as_cleanup(() => add_origin(left.path, @start.origin))
  report("{EditLeft { path }}", whereabouts)
}

fn report(reason: LogLine, whereabouts: Text?) -> u8 {
  exit_code = failures.report(reason)
  if whereabouts is some(message) { io.print_error(message) }
  exit_code
}

// Returns a message on where the draft is, or none if there's nothing to keep.
fn Keeper.keep(self, draft: Str, label: Str) -> Text? {
  if draft == @start.saved { return none }
  @write_file(draft) catch e {
    return "{label} couldn't be kept ({e}), so here it is:\n{draft}"
  }

  "{label} is kept in {@path()}"
}

// Puts the origin in the name of the file that the editor left, and returns where it is then.
fn add_origin(path: Path, origin: Origin?) -> Path {
  claim never uses files except [io.rename_new]

  known = origin else return path
  name = path.name() else panic("a temporary file has a name")
  renamed: Path = "{io.temp_folder()}/{known.added_to("{name}")}"
  io.rename_new(path, renamed, durable: false) catch _ { return path }  // The edit is still there.
  renamed
}

// Makes the kept file hold the draft, even after a signal.
fn Keeper.write_file(self, draft: Str) {
  claim if succeeds {
    io.Folder.save returned _ or any io.read returned contents { contents == draft.bytes }
  }

  claim before io.Folder.save(_, name, contents) { name == @file_name and contents == draft.bytes }
  claim never uses files except [files.read, io.Folder.open_to_edit, io.Folder.save]

  as_cleanup(() => {
    if @file_holds(draft) { return }  // There may be no room to write it twice.
    open_temp_folder().save(@file_name, draft, mode: 0o600, durable: false)
  })
}

fn Keeper.file_holds(self, draft: Str) -> Bool {
  contents = io.read(@path()) catch _ { return false }
  contents == draft.bytes
}

// A spare file does no harm, so failing to remove it doesn't fail the run.
fn Keeper.remove_file(self) {
  claim before io.Folder.remove(_, name) { name == @file_name }
  claim never uses files except [io.Folder.open_to_edit, io.Folder.remove]

  as_cleanup(() => open_temp_folder().remove(@file_name, durable: false)) catch _ {}
}

fn Keeper.path(self) -> Path { "{io.temp_folder()}/{@file_name}" }

fn open_temp_folder() -> io.Folder { io.Folder.open_to_edit(io.temp_folder()) }
