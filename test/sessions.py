"""Runs the built program on a real terminal, and takes it to a stage of its run."""
import contextlib
import fcntl
import os
import pty
import select
import signal
import struct
import termios
from pathlib import Path

from program import RULES, SAVED, command, environment, run

QUESTION = "[s/e/d]"
ROWS, COLUMNS = 24, 80
STOP_SIGNALS = [signal.SIGINT, signal.SIGHUP, signal.SIGTERM]
SIGNALS_BUT_CTRL_C = [signal.SIGHUP, signal.SIGTERM]  # The editor or the pager gets Ctrl-C alone.

# Two editors that ask for a rule on the terminal, and add it. The second then asks how to exit.
ADD_RULE = 'printf "rule? "; read -r rule; echo "$rule" >> "$1"'
EDITOR = f"edit() {{ {ADD_RULE}; }}; edit"
WAITING_EDITOR = f'edit() {{ {ADD_RULE}; printf "code? "; read -r code; return "$code"; }}; edit'

# Has a pager wait for a line from the terminal.
WAIT = "printf waiting; read -r _ < /dev/tty"

# What the stages add, and the edits that that makes.
FIRST_RULE, SECOND_RULE = "src/** @dev", "src/** @bob"
FIRST_EDIT = f"{SAVED}{FIRST_RULE}\n"
SECOND_EDIT = f"{FIRST_EDIT}{SECOND_RULE}\n"


def become_the_program(variables, stdout, shell_line):
    # The program would go on ignoring any signal that this script was started to ignore.
    for number in STOP_SIGNALS:
        signal.signal(number, signal.SIG_DFL)
    fcntl.ioctl(0, termios.TIOCSWINSZ, struct.pack("4H", ROWS, COLUMNS, 0, 0))
    if stdout:
        os.dup2(os.open(stdout, os.O_WRONLY | os.O_CREAT | os.O_TRUNC), 1)
    words = ["sh", "-c", shell_line, "sh", *command()] if shell_line else command()
    os.execvpe(words[0], words, variables)


class Session:
    """One run on a terminal of its own."""

    def __init__(self, pager="cat", term="xterm", editor=EDITOR, stdout=None, shell_line=None):
        """A pager of None leaves PAGER unset. A shell line has the run's command as "$@"."""
        variables = environment(editor, pager, term)
        self.temp_folder = Path(variables["TMPDIR"])
        self.unread = b""
        self.pid, self.terminal = pty.fork()
        if self.pid == 0:
            try:
                become_the_program(variables, stdout, shell_line)
            finally:
                os._exit(127)  # Or the child would go on to run the other checks.

    def answer(self, question, keys):
        """Waits for the question, types the keys, and returns what was shown before it."""
        while question.encode() not in self.unread:
            assert select.select([self.terminal], [], [], 30)[0], (question, self.unread)
            self.unread += os.read(self.terminal, 65536)
        shown, _, self.unread = self.unread.partition(question.encode())
        self.type(keys)
        return shown.decode()

    def stall(self, keys=""):
        """Makes the terminal stop taking output, as a stalled connection does, and then types."""
        ours = os.open(f"/proc/{self.pid}/fd/0", os.O_RDWR | os.O_NOCTTY)
        termios.tcflow(ours, termios.TCOOFF)
        os.close(ours)
        self.type(keys)
        return self

    def type(self, keys):
        os.write(self.terminal, keys.encode())

    def finish(self, last_words):
        self.answer(last_words, "")
        return os.waitstatus_to_exitcode(os.waitpid(self.pid, 0)[1])

    def kept_edits(self):
        return sorted(path.read_text() for path in self.temp_folder.iterdir())

    def stop(self, number):
        """Sends a signal that has to end the run, and returns what's in the files that it names."""
        os.kill(self.pid, number)
        with contextlib.suppress(OSError):  # Reading fails once the terminal has closed.
            while shown := os.read(self.terminal, 65536):
                self.unread += shown
        assert os.waitstatus_to_exitcode(os.waitpid(self.pid, 0)[1]) == -number
        named = [path for path in self.temp_folder.iterdir() if path.name.encode() in self.unread]
        return {path.read_text() for path in named}


def save_resumed(kept):
    """Resumes an edit, tries to save it with no change, and returns the exit code and the rules."""
    return run("s\n", resume=kept).returncode, RULES.read_text()


# Each stage starts a session with Session's options, and returns it once it has got that far.


def editor_is_open(**options):
    session = Session(**options)
    session.answer("rule? ", "")
    return session


def first_rule_is_typed(**options):
    session = editor_is_open(**options)
    session.type(f"{FIRST_RULE}\r")
    return session


def editor_has_written(**options):
    session = first_rule_is_typed(editor=WAITING_EDITOR, **options)
    session.answer("code? ", "")
    return session


def pager_is_waiting():
    session = first_rule_is_typed(pager=f"cat > paged; {WAIT}")
    session.answer("waiting", "")
    return session


def question_is_waiting(**options):
    session = first_rule_is_typed(**options)
    session.answer(QUESTION, "")
    return session


def plain_question_is_waiting(**options):
    return question_is_waiting(term="dumb", **options)


def editor_is_open_again(**options):
    session = question_is_waiting(**options)
    session.type("e\r")
    session.answer("rule? ", "")
    return session


def editor_has_written_again(**options):
    session = editor_has_written(**options)
    session.type("0\r")
    session.answer(QUESTION, "e\r")
    session.answer("rule? ", f"{SECOND_RULE}\r")
    session.answer("code? ", "")
    return session
