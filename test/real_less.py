#!/usr/bin/env python3
"""Runs the built program, $PROGRAM, on a real terminal with the real less."""
import os
import shutil
import signal
import sys
import time
from pathlib import Path

from sessions import ORIGINAL, RULES, Session

if not shutil.which("less"):
    Path(os.environ["SKIP_FILE"]).write_text("less isn't installed")
    sys.exit()

signal.alarm(120)

# One Ctrl-C keeps the edit, though less has stopped reading both the list and the messages.
Path("repo/src").mkdir(parents=True)
for number in range(50_000):
    Path(f"repo/src/file_{number + 1:05}.c").touch()
EDIT = ORIGINAL + "src/** @dev\n"
Path("edited").write_text(EDIT)
session = Session(pager=None, editor="cp edited", shell_line='trap : INT; "$@" 2>&1 | less')
session.answer("src/file_00023.c: @all -> @dev", "\x03")
time.sleep(8)
session.type("q")
os.waitpid(session.pid, 0)
assert session.kept_edits() == [EDIT]
assert RULES.read_text() == ORIGINAL
