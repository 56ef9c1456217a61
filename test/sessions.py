"""Helps the scripts that run the built program, $PROGRAM, on a real terminal."""
import contextlib
import fcntl
import os
import pty
import select
import signal
import struct
import subprocess
import tempfile
import termios
from pathlib import Path

ORIGINAL = "** @all\n"
QUESTION = "[s/e/d]"
ROWS, COLUMNS = 24, 80
RULES = Path("repo/OWNERS")
PAGED = Path("paged")
STOP_SIGNALS = [signal.SIGINT, signal.SIGHUP, signal.SIGTERM]


class Session:
    """One run, whose editor reads a line from the terminal and adds it to the rules."""

    def __init__(self, pager, term="xterm", editor="sh editor", stdout=None, shell_line=None):
        """A pager of None leaves PAGER unset. A shell line has the run's command as "$@"."""
        RULES.write_text(ORIGINAL)
        PAGED.unlink(missing_ok=True)
        Path("editor").write_text('printf "rule? "; read -r rule; echo "$rule" >> "$1"')
        self.temp_folder = Path(tempfile.mkdtemp(dir=os.getcwd()))
        self.unread = b""
        self.pid, self.terminal = pty.fork()
        if self.pid == 0:
            # The program would go on ignoring any signal that this script was started to ignore.
            for number in STOP_SIGNALS:
                signal.signal(number, signal.SIG_DFL)
            fcntl.ioctl(0, termios.TIOCSWINSZ, struct.pack("4H", ROWS, COLUMNS, 0, 0))
            os.environ.update(TERM=term, VISUAL=editor, TMPDIR=str(self.temp_folder))
            for name in ["PAGER", "LESS"]:
                os.environ.pop(name, None)
            if pager is not None:
                os.environ.update(PAGER=pager)
            if stdout:
                os.dup2(os.open(stdout, os.O_WRONLY | os.O_CREAT | os.O_TRUNC), 1)
            command = [os.environ["PROGRAM"], str(RULES), "repo"]
            if shell_line:
                command = ["sh", "-c", shell_line, "sh", *command]
            os.execvp(command[0], command)

    def answer(self, question, keys):
        """Waits for the question, types the keys, and returns what was shown before it."""
        while question.encode() not in self.unread:
            assert select.select([self.terminal], [], [], 30)[0], (question, self.unread)
            self.unread += os.read(self.terminal, 65536)
        shown, _, self.unread = self.unread.partition(question.encode())
        self.type(keys)
        return shown.decode()

    def stall(self):
        """Makes the terminal stop taking output, as a stalled connection does."""
        ours = os.open(f"/proc/{self.pid}/fd/0", os.O_RDWR | os.O_NOCTTY)
        termios.tcflow(ours, termios.TCOOFF)
        os.close(ours)

    def type(self, keys):
        os.write(self.terminal, keys.encode())

    def finish(self, last_words):
        self.answer(last_words, "")
        return os.waitstatus_to_exitcode(os.waitpid(self.pid, 0)[1])

    def kept_edits(self):
        return sorted(path.read_text() for path in self.temp_folder.iterdir())

    def stop(self, number):
        """Sends a signal that has to end the run, and returns what's in the files that it names."""
        os.kill(self.pid, number)
        with contextlib.suppress(OSError):  # Reading fails once the terminal has closed.
            while shown := os.read(self.terminal, 65536):
                self.unread += shown
        assert os.waitstatus_to_exitcode(os.waitpid(self.pid, 0)[1]) == -number
        named = [path for path in self.temp_folder.iterdir() if path.name.encode() in self.unread]
        return {path.read_text() for path in named}


def save_resumed(kept):
    """Resumes an edit, saves it with no change, and returns the exit code and the rules."""
    outcome = subprocess.run(
        [os.environ["PROGRAM"], "--resume", kept, RULES, "repo"],
        env={**os.environ, "VISUAL": "true", "TMPDIR": tempfile.mkdtemp(dir=os.getcwd())},
        input=b"s\n",
        capture_output=True,
        start_new_session=True,
    )
    return outcome.returncode, RULES.read_text()
