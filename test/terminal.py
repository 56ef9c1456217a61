#!/usr/bin/env python3
"""Runs the built program on a real terminal, with a real editor and pager."""
import re
import signal
import time
from itertools import product
from pathlib import Path

import sessions
from checks import check, check_each, run_checks
from program import RULES, SAVED, editor_that_writes, make_tree
from sessions import FIRST_EDIT, QUESTION, SECOND_EDIT, SIGNALS_BUT_CTRL_C, STOP_SIGNALS, Session

SOURCES = [f"src/{number:02}.c" for number in range(50)]
PAGED = Path("paged")


@check
def a_short_list_is_printed_and_a_long_one_is_paged():
    make_tree(SOURCES)
    session = Session(pager="cat > paged")
    session.answer("rule? ", "src/00.c @ann\r")
    assert "src/00.c: @all -> @ann" in session.answer(QUESTION, "e\r")
    assert not PAGED.exists()
    session.answer("rule? ", "src/* @bob\r")
    assert "->" not in session.answer(QUESTION, "s\r")
    assert session.finish("Saved.") == 0
    assert PAGED.read_text().splitlines() == [f"{path}: @all -> @bob" for path in SOURCES]
    assert RULES.read_text() == SAVED + "src/00.c @ann\nsrc/* @bob\n"


@check_each([
    (added, gained, count, count > most_printed)
    for added, gained, most_printed in [
        ("docs/** @docs", "@docs", 20),
        ("docs/** @docs @writers-of-the-guides", "@docs @writers-of-the-guides", 19),  # It wraps.
        ("docs/** @docs TODO", "@docs", 18),
        ("docs/** @docs\ngone @ann", "@docs", 18),
    ]
    for count in [most_printed, most_printed + 1]
])
def the_footer_takes_rows_from_the_list_and_follows_the_pager(added, gained, count, is_paged):
    make_tree(SOURCES + [f"docs/{number}" for number in range(count)])
    session = Session(pager="cat > paged; echo closed", editor=editor_that_writes(SAVED + added))
    shown = session.answer(QUESTION, "d\r").replace("\r\n", "\n")
    assert session.finish("Discarded.") == 1
    summary = f"{count} files would change owners.\n"
    summary += f'  added line 2 "docs/**": {count} files, lost by @all, gained by {gained}\n'
    if is_paged:
        assert PAGED.read_text().count("->") == count and "->" not in shown, shown
        assert f"closed\n{summary}" in shown, shown
    else:
        assert not PAGED.exists() and shown.count("->") == count and summary in shown, shown


@check
def the_editor_stays_on_the_screen_if_the_list_goes_to_a_file():
    make_tree(SOURCES)
    session = Session(stdout="list")
    session.answer("rule? ", "src/00.c @ann\r")
    session.answer(QUESTION, "e\r")
    session.answer("rule? ", "src/00.c @bob\r")
    session.answer(QUESTION, "s\r")
    assert session.finish("Saved.") == 0
    assert Path("list").read_text() == "src/00.c: @all -> @ann\nsrc/00.c: @all -> @bob\n"


@check
def the_list_is_printed_if_the_pager_fails():
    make_tree(SOURCES)
    session = sessions.first_rule_is_typed(pager="no-such-pager")
    assert session.answer(QUESTION, "d\r").count("@all -> @dev") == len(SOURCES)
    assert session.finish("Discarded.") == 1
    assert RULES.read_text() == SAVED


# On a plain terminal, Ctrl-C is a signal and not a key.
@check_each([("xterm", 2), ("dumb", -signal.SIGINT)])
def ctrl_c_at_the_question_keeps_the_edit_and_saves_nothing(term, exit_code):
    make_tree(SOURCES)
    session = sessions.question_is_waiting(term=term)
    session.type("\x03")
    assert session.finish("Your edit is kept") == exit_code
    assert session.kept_edits() == [FIRST_EDIT]
    assert RULES.read_text() == SAVED


@check
def ctrl_c_in_the_editor_or_the_pager_is_for_that_program_alone():
    make_tree(SOURCES)
    ignore = "trap '' INT"
    session = Session(pager=f"{ignore}; {sessions.WAIT}", editor=f"{ignore}; {sessions.EDITOR}")
    session.answer("rule? ", f"\x03{sessions.FIRST_RULE}\r")
    session.answer("waiting", "\x03\r")
    session.answer(QUESTION, "s\r")
    assert session.finish("Saved.") == 0
    assert RULES.read_text() == FIRST_EDIT


@check_each([
    *product(
        [sessions.editor_has_written, sessions.pager_is_waiting, sessions.editor_is_open_again],
        SIGNALS_BUT_CTRL_C,
    ),
    *product([sessions.question_is_waiting, sessions.plain_question_is_waiting], STOP_SIGNALS),
])
def after_a_signal_a_message_names_a_file_with_the_edit(stage, number):
    make_tree(SOURCES)
    assert stage().stop(number) == {FIRST_EDIT}
    assert RULES.read_text() == SAVED


@check_each(product(STOP_SIGNALS))
def a_signal_stops_a_slow_preview_in_time_to_name_the_edit(number):
    make_tree(SOURCES)
    # Trying every file against all of these would take longer than a run is given to clean up.
    edit = SAVED + f"src/*{'c*' * 100} @bob\n" * 50_000
    session = Session(editor=f'edit() {{ {editor_that_writes(edit)} "$1"; printf copied; }}; edit')
    session.answer("copied", "")
    time.sleep(1)  # So that the editor has exited, and the preview has begun.
    assert edit in session.stop(number)
    assert RULES.read_text() == SAVED


@check_each(product(SIGNALS_BUT_CTRL_C))
def two_edits_are_told_apart_if_a_signal_stops_the_second_editor(number):
    make_tree(SOURCES)
    session = sessions.editor_has_written_again()
    assert session.stop(number) == {FIRST_EDIT, SECOND_EDIT}
    messages = session.unread.decode().replace('"', "")  # A log line quotes some paths.
    named = dict(re.findall(r"(your edit|last previewed) [a-z ]*(/\S+)", messages))
    assert list(named) == ["your edit", "last previewed"], session.unread
    assert Path(named["last previewed"]).read_text() == FIRST_EDIT


@check_each(
    product([sessions.editor_has_written, sessions.pager_is_waiting, sessions.question_is_waiting])
)
def after_a_hangup_the_edit_can_be_saved_but_not_over_a_colleagues_change(stage):
    make_tree(SOURCES)
    theirs = SAVED + "OWNERS @colleague\n"
    session = stage()
    RULES.write_text(theirs)
    assert session.stop(signal.SIGHUP) == {FIRST_EDIT}
    [kept] = session.temp_folder.iterdir()
    kept.touch()  # So that only its name can tell that the rules have changed.
    assert sessions.save_resumed(kept) == (2, theirs)
    RULES.write_text(SAVED)
    assert sessions.save_resumed(kept) == (0, FIRST_EDIT)
    assert session.kept_edits() == [FIRST_EDIT]


run_checks()
