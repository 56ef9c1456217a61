// The temporary file that keeps an edit. It's written before anything is printed, because a print
// that nobody reads can't be interrupted, and after a signal the run may be killed there.
import codec
import io
import ./origins { Origin }

const random_bytes = 16

pub type Backup { pub readonly name: Text }

// Only chooses a name, which no other file has.
pub fn Backup.new(origin: Origin?) -> Backup {
  name = "edit-{codec.hex(Random.bytes(random_bytes))}"
  Backup { name: if origin is some(known) { known.added_to(name) } else { name } }
}

pub fn Backup.path(self) -> Path { "{io.temp_folder()}/{@name}" }

// Makes the file hold the draft, even after a signal.
pub fn Backup.write(self, draft: Str) {
  claim if succeeds {
    io.Folder.save returned _ or any io.read returned contents { contents == draft.bytes }
  }

  claim before io.Folder.save(_, name, contents) { name == @name and contents == draft.bytes }
  claim never uses files except [files.read, io.Folder.open_to_edit, io.Folder.save]

  as_cleanup(() => {
    if @holds(draft) { return }  // There may be no room to write it twice.
    open_temp_folder().save(@name, draft, mode: 0o600, durable: false)
  })
}

fn Backup.holds(self, draft: Str) -> Bool {
  contents = io.read(@path()) catch _ { return false }
  contents == draft.bytes
}

// A spare copy does no harm, so failing to remove it doesn't fail the run.
pub fn Backup.remove(self) {
  claim before io.Folder.remove(_, name) { name == @name }
  claim never uses files except [io.Folder.open_to_edit, io.Folder.remove]

  as_cleanup(() => open_temp_folder().remove(@name, durable: false)) catch _ {}
}

fn open_temp_folder() -> io.Folder { io.Folder.open_to_edit(io.temp_folder()) }
