#!/usr/bin/env python3
"""Stops the built program, $PROGRAM, with one signal while nobody reads its output."""
import os
import select
import signal
import time
from pathlib import Path

from sessions import ORIGINAL, RULES, STOP_SIGNALS, Session, save_resumed

EDIT = ORIGINAL + "src/** @dev\n"


def signal_all(runs):
    """Signals each (session, signal) once it's stuck, and expects that to end it in ten seconds."""
    time.sleep(2)
    for session, number in runs:
        os.kill(session.pid, number)
    deadline = time.monotonic() + 10
    for session, number in runs:
        ended = os.pidfd_open(session.pid)
        assert select.select([ended], [], [], max(0, deadline - time.monotonic()))[0], number
        assert os.waitstatus_to_exitcode(os.waitpid(session.pid, 0)[1]) == -number
    assert RULES.read_text() == ORIGINAL


def edited(session):
    session.answer("rule? ", "src/** @dev\r")
    return session


signal.alarm(120)
Path("repo/src").mkdir(parents=True)
for number in range(1000):
    Path(f"repo/src/file_{number + 1:05}.c").touch()

# The list fills a terminal that nobody reads.
runs = [(edited(Session(pager="")), number) for number in STOP_SIGNALS]
signal_all(runs)
for session, number in runs:
    assert session.kept_edits() == [EDIT], number
    RULES.write_text(ORIGINAL)
    assert save_resumed(*session.temp_folder.iterdir()) == (0, EDIT)
