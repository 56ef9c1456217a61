#!/usr/bin/env python3
"""Stops the built program with one signal while nobody reads its output.

Such a run takes seconds to end, so each check starts all of its runs before it signals them.
"""
import os
import select
import signal
import time
from itertools import product
from pathlib import Path

import sessions
from checks import check, run_checks
from program import RULES, SAVED, make_tree
from sessions import FIRST_EDIT, SECOND_EDIT, SIGNALS_BUT_CTRL_C, STOP_SIGNALS

SOURCES = [f"src/file_{number + 1:05}.c" for number in range(1000)]


def signal_all(runs, seconds=10, rules=SAVED):
    """Signals each (session, signal) once it's stuck, and expects that to end it in time."""
    time.sleep(2)
    for session, number in runs:
        os.kill(session.pid, number)
    deadline = time.monotonic() + seconds
    for session, number in runs:
        ended = os.pidfd_open(session.pid)
        assert select.select([ended], [], [], max(0, deadline - time.monotonic()))[0], number
        assert os.waitstatus_to_exitcode(os.waitpid(session.pid, 0)[1]) == -number
    assert RULES.read_text() == rules


def can_save_just(session, edits):
    """Whether the session kept just these edits, and each can be resumed and saved."""
    outcomes = []
    for kept in session.temp_folder.iterdir():
        outcomes.append(sessions.save_resumed(kept))
        RULES.write_text(SAVED)
    return sorted(outcomes) == [(0, edit) for edit in edits]


# Each of these returns a session whose terminal has stalled, and names what the run is stuck in.


def showing_the_list(pager="", **options):
    return sessions.editor_is_open(pager=pager, **options).stall(f"{sessions.FIRST_RULE}\r")


def showing_it_on_a_plain_terminal():
    return showing_the_list(pager="cat", term="dumb")


def showing_it_after_the_pager_fails():
    return showing_the_list(pager="false")


def paging_it():
    return showing_the_list(pager="cat")


def counting_the_files():
    return showing_the_list(stdout="/dev/null")


def asking():
    return showing_the_list(shell_line='exec "$@" 2> /dev/null', pager="true")


def waiting_for_the_answer():
    return sessions.question_is_waiting(pager="").stall()


def echoing_the_answer():
    return sessions.question_is_waiting(pager="").stall("e")


def asking_again():
    return sessions.plain_question_is_waiting(pager="").stall("what\r")


def reporting_the_end_of_input():
    return sessions.plain_question_is_waiting(pager="").stall("\x04")


def reporting_a_discard():
    return sessions.plain_question_is_waiting(pager="").stall("d\r")


def showing_a_second_list():
    return sessions.editor_is_open_again(pager="").stall(f"{sessions.SECOND_RULE}\r")


def waiting_for_the_editor():
    return sessions.editor_has_written(pager="").stall()


def waiting_for_the_second_editor():
    return sessions.editor_has_written_again(pager="").stall()


def reporting_that_the_second_editor_failed():
    return sessions.editor_has_written_again(pager="").stall("1\r")


# The signals that can stop a run at each of those, and the edits that it then has to keep.
STALLS = [
    (showing_the_list, STOP_SIGNALS, [FIRST_EDIT]),
    (showing_it_on_a_plain_terminal, STOP_SIGNALS, [FIRST_EDIT]),
    (showing_it_after_the_pager_fails, STOP_SIGNALS, [FIRST_EDIT]),
    (paging_it, SIGNALS_BUT_CTRL_C, [FIRST_EDIT]),
    (counting_the_files, STOP_SIGNALS, [FIRST_EDIT]),
    (asking, STOP_SIGNALS, [FIRST_EDIT]),
    (waiting_for_the_answer, STOP_SIGNALS, [FIRST_EDIT]),
    (echoing_the_answer, STOP_SIGNALS, [FIRST_EDIT]),
    (asking_again, STOP_SIGNALS, [FIRST_EDIT]),
    (reporting_the_end_of_input, STOP_SIGNALS, [FIRST_EDIT]),
    (reporting_a_discard, STOP_SIGNALS, []),
    (showing_a_second_list, STOP_SIGNALS, [SECOND_EDIT]),
    (waiting_for_the_editor, SIGNALS_BUT_CTRL_C, [FIRST_EDIT]),
    (waiting_for_the_second_editor, SIGNALS_BUT_CTRL_C, [FIRST_EDIT, SECOND_EDIT]),
    (reporting_that_the_second_editor_failed, STOP_SIGNALS, [FIRST_EDIT, SECOND_EDIT]),
]


@check
def the_edit_is_kept_if_the_list_fills_a_terminal_that_nobody_reads():
    make_tree(SOURCES)
    runs = [(sessions.first_rule_is_typed(pager=""), number) for number in STOP_SIGNALS]
    signal_all(runs)
    for session, number in runs:
        assert session.kept_edits() == [FIRST_EDIT], number
        assert can_save_just(session, [FIRST_EDIT]), number


@check
def wherever_the_terminal_stalls_each_edit_is_kept_and_can_be_saved():
    make_tree(SOURCES)
    cases = [(stall, number, edits) for stall, numbers, edits in STALLS for number in numbers]
    runs = [(stall(), number) for stall, number, _ in cases]
    signal_all(runs, seconds=20)
    wrong = [
        f"{number.name} {stall.__name__}"
        for (session, _), (stall, number, edits) in zip(runs, cases)
        if not can_save_just(session, edits)
    ]
    assert not wrong, wrong


@check
def the_kept_file_is_named_if_only_the_list_is_stuck():
    make_tree(SOURCES)
    screens = [("", "xterm"), (" ", "xterm"), ("cat", "dumb"), ("false", "xterm")]
    runs = [
        (showing_the_list(pager, term=term, shell_line='exec "$@" 2> "$TMPDIR.log"'), number)
        for (pager, term), number in product(screens, STOP_SIGNALS)
    ]
    signal_all(runs)
    for session, number in runs:
        [kept] = session.temp_folder.iterdir()
        messages = Path(f"{session.temp_folder}.log").read_text()
        assert messages.endswith(f"is kept in {kept}\n"), number


@check
def a_save_leaves_no_file_behind_even_if_it_cannot_be_reported():
    make_tree(SOURCES)
    session = sessions.plain_question_is_waiting(pager="").stall("s\r")
    while RULES.read_text() != FIRST_EDIT:
        time.sleep(0.1)
    signal_all([(session, signal.SIGTERM)], rules=FIRST_EDIT)
    assert session.kept_edits() == []


run_checks()
