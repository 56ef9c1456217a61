#!/usr/bin/env python3
"""Runs the built program, $PROGRAM, on a real terminal with the real less."""
import os
import select
import shutil
import signal
import sys
import time
from itertools import product
from pathlib import Path

from sessions import ORIGINAL, QUESTION, ROWS, RULES, Session

if not shutil.which("less"):
    Path(os.environ["SKIP_FILE"]).write_text("less isn't installed")
    sys.exit()

signal.alarm(120)


def start(added, pager=None, **options):
    Path("edited").write_text(ORIGINAL + added)
    return Session(pager, editor="cp edited", **options)


def read_until_dismissed(session, lines):
    """Expects less to show these lines and wait. Returns what's between `q` and the question."""
    shown = session.answer(lines[-1], "") + lines[-1]
    while select.select([session.terminal], [], [], 0.2)[0]:
        session.unread += os.read(session.terminal, 65536)
    assert b"change owners" not in session.unread, (len(lines), session.unread)
    prompt = "(END)" if len(lines) < ROWS - 1 else ":"  # With a full screen, it reads no further.
    shown += session.answer(prompt, "q")
    assert shown.count("\n") < ROWS and all(line in shown for line in lines), shown
    after = session.answer(QUESTION, "d\r")
    assert session.finish("Discarded.") == 1
    return after


# A short list waits in the pager, if it doesn't fit with its causes and the warning.
Path("repo/docs").mkdir(parents=True)
for number in range(13):
    Path(f"repo/docs/{number}").touch()
TWELVE = "".join(f"docs/{number} @team{number}\nold{number}/** @x\n" for number in range(12))
lines = [f"docs/{number}: @all -> @team{number}" for number in sorted(range(12), key=str)]
after = read_until_dismissed(start(TWELVE), lines)
places = [after.index(part) for part in ["12 files would change owners.", "added line", "Warning"]]
assert places == sorted(places), after

# One that fits is printed, and the question comes at once.
session = start("docs/0 @docs\ndocs/1 @docs\n")
assert session.answer(QUESTION, "d\r").startswith("docs/0: @all -> @docs\r\ndocs/1: @all -> @docs")
assert session.finish("Discarded.") == 1

# A paged list of any length waits, with less as the default or by name.
for number in range(13, ROWS):
    Path(f"repo/docs/{number}").touch()
MISTAKES = "gone @x TODO\n" * 11  # They fill the screen, so that every list is paged.
for count, pager in product(range(1, ROWS), [None, "less"]):
    names = sorted(f"docs/{number}" for number in range(count))
    session = start(MISTAKES + "".join(f"{name} @docs\n" for name in names), pager)
    read_until_dismissed(session, [f"{name}: @all -> @docs" for name in names])

# Any other setting stands, even one that has less quit by itself.
for pager, setting in [(None, "LESS=F"), ("less", "LESS=FRX"), ("less -R", "")]:
    session = start(TWELVE, pager, shell_line=f'{setting} exec "$@"')
    assert session.answer(QUESTION, "d\r").count("@all -> @team") == 12
    assert session.finish("Discarded.") == 1

# One Ctrl-C keeps the edit, though less has stopped reading both the list and the messages.
Path("repo/src").mkdir()
for number in range(50_000):
    Path(f"repo/src/file_{number + 1:05}.c").touch()
session = start("src/** @dev\n", shell_line='trap : INT; "$@" 2>&1 | less')
session.answer("src/file_00023.c: @all -> @dev", "\x03")
time.sleep(8)
session.type("qq")  # If Ctrl-C comes just before less waits for a key, it drops the next one.
os.waitpid(session.pid, 0)
assert session.kept_edits() == [ORIGINAL + "src/** @dev\n"]
assert RULES.read_text() == ORIGINAL
