#!/usr/bin/env python3
"""Stops the built program, $PROGRAM, with one signal while nobody reads its output."""
import os
import select
import signal
import time
from itertools import product
from pathlib import Path

from sessions import ORIGINAL, QUESTION, RULES, STOP_SIGNALS, Session, save_resumed

EDIT = ORIGINAL + "src/** @dev\n"


def signal_all(runs, seconds=10, rules=ORIGINAL):
    """Signals each (session, signal) once it's stuck, and expects that to end it in time."""
    time.sleep(2)
    for session, number in runs:
        os.kill(session.pid, number)
    deadline = time.monotonic() + seconds
    for session, number in runs:
        ended = os.pidfd_open(session.pid)
        assert select.select([ended], [], [], max(0, deadline - time.monotonic()))[0], number
        assert os.waitstatus_to_exitcode(os.waitpid(session.pid, 0)[1]) == -number
    assert RULES.read_text() == rules


def edited(session):
    session.answer("rule? ", "src/** @dev\r")
    return session


signal.alarm(120)
Path("repo/src").mkdir(parents=True)
for number in range(1000):
    Path(f"repo/src/file_{number + 1:05}.c").touch()

# The list fills a terminal that nobody reads.
runs = [(edited(Session(pager="")), number) for number in STOP_SIGNALS]
signal_all(runs)
for session, number in runs:
    assert session.kept_edits() == [EDIT], number
    RULES.write_text(ORIGINAL)
    assert save_resumed(*session.temp_folder.iterdir()) == (0, EDIT)

# Whatever the run is doing when the terminal stalls, each edit that would be named is kept, and can
# be saved. A stage returns its session and those edits.
RULES.write_text(ORIGINAL)
SECOND_EDIT = EDIT + "src/** @bob\n"
EDIT_AND_WAIT = 'edit() { sh editor "$1"; printf waiting; read -r code; return "$code"; }; edit'


def stalled(session, sign, keys):
    session.answer(sign, "")
    session.stall()
    session.type(keys)
    return session


def showing_the_list(pager="", **options):
    return stalled(Session(pager, **options), "rule? ", "src/** @dev\r"), [EDIT]


def showing_it_on_a_plain_terminal():
    return showing_the_list(pager="cat", term="dumb")


def showing_it_after_the_pager_fails():
    return showing_the_list(pager="false")


def counting_the_files():
    return showing_the_list(stdout="/dev/null")


def asking():
    return showing_the_list(shell_line='exec "$@" 2> /dev/null', pager="true")


def waiting_for_the_answer():
    return stalled(edited(Session("")), QUESTION, ""), [EDIT]


def echoing_the_answer():
    return stalled(edited(Session("")), QUESTION, "e"), [EDIT]


def asking_again():
    return stalled(edited(Session("", term="dumb")), QUESTION, "what\r"), [EDIT]


def reporting_the_end_of_input():
    return stalled(edited(Session("", term="dumb")), QUESTION, "\x04"), [EDIT]


def showing_a_second_list():
    session = edited(Session(""))
    session.answer(QUESTION, "e\r")
    return stalled(session, "rule? ", "src/** @bob\r"), [SECOND_EDIT]


def in_the_pager():
    return showing_the_list(pager="cat")


def in_the_editor():
    return stalled(edited(Session("", editor=EDIT_AND_WAIT)), "waiting", ""), [EDIT]


def in_the_editor_again(keys=""):
    session = edited(Session("", editor=EDIT_AND_WAIT))
    session.answer("waiting", "0\r")
    session.answer(QUESTION, "e\r")
    session.answer("rule? ", "src/** @bob\r")
    return stalled(session, "waiting", keys), [EDIT, SECOND_EDIT]


def reporting_that_the_editor_failed():
    return in_the_editor_again(keys="1\r")


def reporting_a_discard():
    return stalled(edited(Session("", term="dumb")), QUESTION, "d\r"), []


stages = [
    showing_the_list,
    showing_it_on_a_plain_terminal,
    showing_it_after_the_pager_fails,
    counting_the_files,
    asking,
    waiting_for_the_answer,
    echoing_the_answer,
    asking_again,
    reporting_the_end_of_input,
    showing_a_second_list,
    reporting_that_the_editor_failed,
    reporting_a_discard,
]

# While the editor or the pager runs, Ctrl-C is for that program alone.
cases = [
    *product(stages, STOP_SIGNALS),
    *product([in_the_pager, in_the_editor, in_the_editor_again], [signal.SIGHUP, signal.SIGTERM]),
]
runs = [(*stage(), number, stage.__name__) for stage, number in cases]
signal_all([(session, number) for session, _, number, _ in runs], seconds=20)
wrong = []
for session, edits, number, stage in runs:
    saved = []
    for path in session.temp_folder.iterdir():
        saved.append(save_resumed(path))
        RULES.write_text(ORIGINAL)
    if sorted(saved) != [(0, edit) for edit in edits]:
        wrong.append(f"{number.name} {stage}")
assert not wrong, wrong

# If only the list is stuck, the file is named.
runs = [
    (showing_the_list(pager, term=term, shell_line='exec "$@" 2> "$TMPDIR.log"')[0], number)
    for pager, term in [("", "xterm"), (" ", "xterm"), ("cat", "dumb"), ("false", "xterm")]
    for number in STOP_SIGNALS
]
signal_all(runs)
for session, number in runs:
    [kept] = session.temp_folder.iterdir()
    assert Path(f"{session.temp_folder}.log").read_text().endswith(f"is kept in {kept}\n"), number

# A save leaves no file behind, even if it can't be reported.
session = stalled(edited(Session("", term="dumb")), QUESTION, "s\r")
while RULES.read_text() != EDIT:
    time.sleep(0.1)
signal_all([(session, signal.SIGTERM)], rules=EDIT)
assert session.kept_edits() == []
