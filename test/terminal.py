#!/usr/bin/env python3
"""Runs the built program, $PROGRAM, on a real terminal with a real editor and pager."""
import os
import pty
import select
import signal
import tempfile
from pathlib import Path

ORIGINAL = "** @all\n"
QUESTION = "[s/e/d]"
RULES = Path("repo/OWNERS")
PAGED = Path("paged")
STOP_SIGNALS = [signal.SIGINT, signal.SIGHUP, signal.SIGTERM]


class Session:
    """One run, whose editor reads a line from the terminal and adds it to the rules."""

    def __init__(self, pager, term="xterm"):
        RULES.write_text(ORIGINAL)
        PAGED.unlink(missing_ok=True)
        self.temp_folder = Path(tempfile.mkdtemp(dir=os.getcwd()))
        self.unread = b""
        self.pid, self.terminal = pty.fork()
        if self.pid == 0:
            # The program would go on ignoring any signal that this script was started to ignore.
            for number in STOP_SIGNALS:
                signal.signal(number, signal.SIG_DFL)
            os.environ.update(TERM=term, VISUAL="sh editor", PAGER=pager)
            os.environ.update(TMPDIR=str(self.temp_folder))
            os.execv(os.environ["PROGRAM"], ["ownership-preview", str(RULES), "repo"])

    def answer(self, question, keys):
        """Waits for the question, types the keys, and returns what was shown before it."""
        while question.encode() not in self.unread:
            assert select.select([self.terminal], [], [], 30)[0], (question, self.unread)
            self.unread += os.read(self.terminal, 65536)
        shown, _, self.unread = self.unread.partition(question.encode())
        os.write(self.terminal, keys.encode())
        return shown.decode()

    def finish(self, last_words):
        self.answer(last_words, "")
        return os.waitstatus_to_exitcode(os.waitpid(self.pid, 0)[1])

    def kept_edits(self):
        return {path.read_text() for path in self.temp_folder.iterdir()}


signal.alarm(120)
Path("repo/src").mkdir(parents=True)
sources = [f"src/{number:02}.c" for number in range(50)]
for path in sources:
    Path("repo", path).touch()
Path("editor").write_text('printf "rule? "; read -r rule; echo "$rule" >> "$1"')

# A short list is printed, and a long one is paged.
session = Session(pager="cat > paged")
session.answer("rule? ", "src/00.c @ann\r")
assert "src/00.c: @all -> @ann" in session.answer(QUESTION, "e\r")
assert not PAGED.exists()
session.answer("rule? ", "src/* @bob\r")
assert "->" not in session.answer(QUESTION, "s\r")
assert session.finish("Saved.") == 0
assert PAGED.read_text().splitlines() == [f"{path}: @all -> @bob" for path in sources]
assert RULES.read_text() == ORIGINAL + "src/00.c @ann\nsrc/* @bob\n"

# If the pager fails, the list is printed instead.
session = Session(pager="no-such-pager")
session.answer("rule? ", "src/* @bob\r")
assert session.answer(QUESTION, "d\r").count("@all -> @bob") == len(sources)
assert session.finish("Discarded.") == 1
assert RULES.read_text() == ORIGINAL

# Ctrl-C at the question saves nothing.
session = Session(pager="cat")
session.answer("rule? ", "src/* @bob\r")
session.answer(QUESTION, "\x03")
assert session.finish("Your edit is kept") == 2
assert RULES.read_text() == ORIGINAL

# The edit is kept on a plain terminal too, where Ctrl-C is a signal and not a key.
session = Session(pager="cat", term="dumb")
session.answer("rule? ", "src/* @bob\r")
session.answer(QUESTION, "\x03")
assert session.finish("Your edit is kept") == -signal.SIGINT
assert session.kept_edits() == {ORIGINAL + "src/* @bob\n"}
assert RULES.read_text() == ORIGINAL
