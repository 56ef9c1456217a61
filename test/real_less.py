#!/usr/bin/env python3
"""Runs the built program on a real terminal with the real less."""
import os
import select
import shutil
import time
from itertools import product
from pathlib import Path

from checks import check, check_each, run_checks
from program import RULES, SAVED, editor_that_writes, make_tree
from sessions import QUESTION, ROWS, Session

DOCS = [f"docs/{number}" for number in range(ROWS)]

# Its list of twelve lines would fit on the screen, but not with its causes and the warning.
TWELVE = "".join(f"docs/{number} @team{number}\nold{number}/** @x\n" for number in range(12))

# These fill the screen, so that every list is paged.
MISTAKES = "gone @x TODO\n" * 11


def start(added, pager=None, **options):
    return Session(pager, editor=editor_that_writes(SAVED + added), **options)


def read_until_dismissed(session, lines):
    """Expects less to show these lines and wait. Returns what's between `q` and the question."""
    shown = session.answer(lines[-1], "") + lines[-1]
    while select.select([session.terminal], [], [], 0.2)[0]:
        session.unread += os.read(session.terminal, 65536)
    assert b"change owners" not in session.unread, (len(lines), session.unread)
    prompt = "(END)" if len(lines) < ROWS - 1 else ":"  # With a full screen, it reads no further.
    shown += session.answer(prompt, "q")
    assert shown.count("\n") < ROWS and all(line in shown for line in lines), shown
    after = session.answer(QUESTION, "d\r")
    assert session.finish("Discarded.") == 1
    return after


@check
def a_short_list_waits_in_the_pager_if_it_does_not_fit_with_the_footer():
    make_tree(DOCS)
    lines = [f"docs/{number}: @all -> @team{number}" for number in sorted(range(12), key=str)]
    after = read_until_dismissed(start(TWELVE), lines)
    parts = ["12 files would change owners.", "added line", "Warning"]
    assert sorted(parts, key=after.index) == parts, after


@check
def a_list_that_fits_is_printed_and_the_question_comes_at_once():
    make_tree(DOCS)
    session = start("docs/0 @docs\ndocs/1 @docs\n")
    shown = session.answer(QUESTION, "d\r")
    assert shown.startswith("docs/0: @all -> @docs\r\ndocs/1: @all -> @docs")
    assert session.finish("Discarded.") == 1


@check_each(product(range(1, ROWS), [None, "less"]))
def a_paged_list_of_any_length_waits_with_less_as_the_default_or_by_name(count, pager):
    make_tree(DOCS)
    paths = sorted(DOCS[:count])
    session = start(MISTAKES + "".join(f"{path} @docs\n" for path in paths), pager)
    read_until_dismissed(session, [f"{path}: @all -> @docs" for path in paths])


@check_each([(None, "LESS=F"), ("less", "LESS=FRX"), ("less -R", "")])
def any_other_setting_stands_even_if_it_has_less_quit_by_itself(pager, setting):
    make_tree(DOCS)
    session = start(TWELVE, pager, shell_line=f'{setting} exec "$@"')
    assert session.answer(QUESTION, "d\r").count("@all -> @team") == 12
    assert session.finish("Discarded.") == 1


@check
def one_ctrl_c_keeps_the_edit_though_less_has_stopped_reading_a_pipe():
    make_tree(f"src/file_{number + 1:05}.c" for number in range(50_000))
    session = start("src/** @dev\n", shell_line='trap : INT; "$@" 2>&1 | less')
    session.answer("src/file_00023.c: @all -> @dev", "\x03")
    time.sleep(8)  # That's longer than a run is given to clean up.
    session.type("qq")  # If Ctrl-C comes just before less waits for a key, it drops the next one.
    os.waitpid(session.pid, 0)
    assert session.kept_edits() == [SAVED + "src/** @dev\n"]
    assert RULES.read_text() == SAVED


if shutil.which("less"):
    run_checks()
else:
    Path(os.environ["SKIP_FILE"]).write_text("less isn't installed")
