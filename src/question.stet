// Asks the maintainer what to do with an edit.
import io
import screen_io
import system
import terminal
import extra/prompt

pub type Choice = save | edit_again | discard

// The input ended, or the maintainer pressed Ctrl-C.
pub data Unanswered {}

pub Unanswered is Shown {
  fn text(self) -> LogLine { "the question wasn't answered" }
}

// Asks until it gets an answer. There's no default, so a stray Enter neither saves an edit nor
// loses it.
pub fn ask() -> Choice {
  claim if succeeds {
    last read_answer returned some(typed)
      and (result is :save) == (typed.trim().lower_ascii() is "s" | "save")
      and (result is :discard) == (typed.trim().lower_ascii() is "d" | "discard")
  }

  loop {
    answer = read_answer("Save, edit again or discard? [s/e/d] ") else fail Unanswered {}
    if parse_choice(answer.trim().lower_ascii()) is some(choice) { return choice }
    io.print_error("Please answer s, e or d.")
  }
}

table parse_choice(answer: Str) -> Choice? {
  "s" or "save"                 => :save
  "e" or "edit" or "edit again" => :edit_again
  "d" or "discard"              => :discard
  else                          => none
}

fn read_answer(question: Str) -> Text? {
  var input = prompt.Input.new(question, [])
  typed = terminal.prompt(screen => with screen_io.ScreenIo = screen {
    input.read()
  }) catch terminal.NoTerminal(_) {
    return read_plain_line(question)
  }

  match typed {
    :text(answer) => answer
    :interrupted | :eof => none
  }
}

fn read_plain_line(question: Str) -> Text? {
  io.print_error(question.trim_end())
  line = try io.read_stdin_line(system.no_limit)
  line.utf8_lossy()
}
