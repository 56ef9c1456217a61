// Prints a list, through the maintainer's pager if it's long.
import io
import unicode
import user
import ./report { Footer }

// The count and the question are short, so they're taken not to wrap. The question also needs the
// row below it, where the cursor goes after an answer.
const count_rows = 1
const question_rows = 2

// The whole list reaches the pager or standard output, and nothing else does. The caller will print
// the footer and the question next, so they need room too.
pub fn print_list(lines: [Text], footer: Footer) {
  claim if succeeds { page returned _ or io.write_stdout returned _ }
  claim before page(text) { text.bytes == listing(lines) and page never called }
  claim before io.write_stdout(text) {
    text == listing(lines) and io.write_stdout never called and page never returned _
  }

  claim never uses Stdout except [page, io.write_stdout]

  var text = ""
  for line in lines { text.add("{line}\n") }
  if needs_pager(lines, footer) {
    // Nobody should be asked about a list that they couldn't see.
    page(text) catch e {
      io.write_stdout(text)
      io.print_error("The list is printed here, because the pager failed: {e}")
    }
  } else {
    io.write_stdout(text)
  }
}

spec fn listing(lines: [Text]) -> [u8] { lines.flat_map(line => line.bytes + ['\n']) }

fn page(text: Str) {
  with Env = PagerSettings {} { user.any_pager(add => add(text)) }
}

// Unless LESS is set, `user.any_pager` sets it to FRX, and the F has less quit at once if the list
// alone fits on the screen. It has no option for that, so it's shown another PAGER.
type PagerSettings {}

PagerSettings is Env {
  fn get(self, name: Literal) -> Setting? {
    if name == "PAGER" and is_plain_less() { "env LESS=RX less" } else { Env.get(name) }
  }

  forward get_hidden, get_any, args, names
}

fn is_plain_less() -> Bool {
  Env.get("LESS") is none and (Env.get("PAGER") else "less") == "less"
}

// With no pager, `user.any_pager` would print the list itself, where a signal can't interrupt it.
fn has_pager() -> Bool {
  is_turned_off = Env.get("PAGER") is some(pager) and pager.is_blank()
  Terminal.is_terminal(:output) and Env.get("TERM") != "dumb" and not is_turned_off
}

fn needs_pager(lines: [Text], footer: Footer) -> Bool {
  if not has_pager() { return false }
  match Terminal.size(:output) {
    :ok(columns, rows) if columns > 0 and rows > 0 => is_long(lines, footer, columns, rows)
    else => is_long(lines, footer, columns: 80, rows: 24)
  }
}

fn is_long(lines: [Text], footer: Footer, columns: Int, rows: Int) -> Bool {
  list_rows = lines.sum(line => height(line, columns))
  footer_rows = count_rows + footer.notes.sum(note => height(note, columns))
  list_rows > 0 and list_rows + footer_rows + question_rows > rows
}

fn height(line: Str, columns: Int) -> Int { unicode.display_width(line).ceil_div(columns) }
