#!/usr/bin/env python3
"""Runs the built program, $PROGRAM, on a real terminal with a real editor and pager."""
import re
import shutil
import signal
import time
from itertools import product
from pathlib import Path

from sessions import ORIGINAL, PAGED, QUESTION, RULES, STOP_SIGNALS, Session, save_resumed

signal.alarm(120)
Path("repo/src").mkdir(parents=True)
sources = [f"src/{number:02}.c" for number in range(50)]
for path in sources:
    Path("repo", path).touch()

# A short list is printed, and a long one is paged.
session = Session(pager="cat > paged")
session.answer("rule? ", "src/00.c @ann\r")
assert "src/00.c: @all -> @ann" in session.answer(QUESTION, "e\r")
assert not PAGED.exists()
session.answer("rule? ", "src/* @bob\r")
assert "->" not in session.answer(QUESTION, "s\r")
assert session.finish("Saved.") == 0
assert PAGED.read_text().splitlines() == [f"{path}: @all -> @bob" for path in sources]
assert RULES.read_text() == ORIGINAL + "src/00.c @ann\nsrc/* @bob\n"

# The causes, the warning and the refusals take rows from the list, and come after the pager closes.
for rule, gained, most_printed in [
    ("docs/** @docs", "@docs", 20),
    ("docs/** @docs @writers-of-the-guides", "@docs @writers-of-the-guides", 19),  # It wraps.
    ("docs/** @docs TODO", "@docs", 18),
    (r"docs/** @docs\ngone @ann", "@docs", 18),
]:
    for count in [most_printed, most_printed + 1]:
        Path("repo/docs").mkdir()
        for number in range(count):
            Path(f"repo/docs/{number}").touch()
        editor = f"edit() {{ printf '{rule}' >> \"$1\"; }}; edit"
        session = Session(pager="cat > paged; echo closed", editor=editor)
        shown = session.answer(QUESTION, "d\r").replace("\r\n", "\n")
        assert session.finish("Discarded.") == 1
        summary = f"{count} files would change owners.\n"
        summary += f'  added line 2 "docs/**": {count} files, lost by @all, gained by {gained}\n'
        if count == most_printed:
            assert not PAGED.exists() and shown.count("->") == count and summary in shown, shown
        else:
            assert PAGED.read_text().count("->") == count and "->" not in shown, shown
            assert f"closed\n{summary}" in shown, shown
        shutil.rmtree("repo/docs")

# If the list is sent to a file, the editor is still on the screen, and the file has only the list.
session = Session(pager="cat", stdout="list")
session.answer("rule? ", "src/00.c @ann\r")
session.answer(QUESTION, "e\r")
session.answer("rule? ", "src/00.c @bob\r")
session.answer(QUESTION, "s\r")
assert session.finish("Saved.") == 0
assert Path("list").read_text() == "src/00.c: @all -> @ann\nsrc/00.c: @all -> @bob\n"

# If the pager fails, the list is printed instead.
session = Session(pager="no-such-pager")
session.answer("rule? ", "src/* @bob\r")
assert session.answer(QUESTION, "d\r").count("@all -> @bob") == len(sources)
assert session.finish("Discarded.") == 1
assert RULES.read_text() == ORIGINAL

# Ctrl-C at the question saves nothing.
session = Session(pager="cat")
session.answer("rule? ", "src/* @bob\r")
session.answer(QUESTION, "\x03")
assert session.finish("Your edit is kept") == 2
assert RULES.read_text() == ORIGINAL

# The edit is kept on a plain terminal too, where Ctrl-C is a signal and not a key.
session = Session(pager="cat", term="dumb")
session.answer("rule? ", "src/* @bob\r")
session.answer(QUESTION, "\x03")
assert session.finish("Your edit is kept") == -signal.SIGINT
assert session.kept_edits() == [ORIGINAL + "src/* @bob\n"]
assert RULES.read_text() == ORIGINAL

# Whichever signal stops a run, and wherever it has got to, a message names a file with the edit.
EDIT = ORIGINAL + "src/* @bob\n"
WAIT = "printf waiting; read -r _ < /dev/tty"
EDIT_AND_WAIT = f'edit() {{ sh editor "$1"; {WAIT}; }}; edit'


def edited(session):
    session.answer("rule? ", "src/* @bob\r")
    return session


def in_the_editor():
    session = edited(Session(pager="cat", editor=EDIT_AND_WAIT))
    session.answer("waiting", "")
    return session, EDIT


def in_a_slow_preview():
    # Trying every file against all of these would take longer than a run is given to clean up.
    rules = ORIGINAL + f"src/*{'c*' * 100} @bob\n" * 50_000
    Path("slow").write_text(rules)
    session = Session(pager="cat", editor='edit() { cp slow "$1"; printf copied; }; edit')
    session.answer("copied", "")
    time.sleep(1)
    return session, rules


def in_the_pager():
    session = edited(Session(pager=f"cat > paged; {WAIT}"))
    session.answer("waiting", "")
    return session, EDIT


def at_the_question(term="xterm"):
    session = edited(Session(pager="cat", term=term))
    session.answer(QUESTION, "")
    return session, EDIT


def at_the_plain_question():
    return at_the_question(term="dumb")


def in_the_editor_again():
    session = edited(Session(pager="cat"))
    session.answer(QUESTION, "e\r")
    session.answer("rule? ", "")
    return session, EDIT


# If a signal stops an editor that has saved a second edit, the two edits are told apart.
for number in [signal.SIGHUP, signal.SIGTERM]:
    session = edited(Session(pager="cat", editor=EDIT_AND_WAIT))
    session.answer("waiting", "\r")
    session.answer(QUESTION, "e\r")
    edited(session).answer("waiting", "")
    assert session.stop(number) == {EDIT, EDIT + "src/* @bob\n"}
    messages = session.unread.decode().replace('"', "")  # A log line quotes some paths.
    named = dict(re.findall(r"(your edit|last previewed) [a-z ]*(/\S+)", messages))
    assert list(named) == ["your edit", "last previewed"], session.unread
    assert Path(named["last previewed"]).read_text() == EDIT

# While the editor or the pager runs, Ctrl-C is for that program alone.
session = Session(pager=f"trap '' INT; {WAIT}", editor="trap '' INT; sh editor")
session.answer("rule? ", "\x03src/* @bob\r")
session.answer("waiting", "\x03\r")
session.answer(QUESTION, "s\r")
assert session.finish("Saved.") == 0
assert RULES.read_text() == EDIT

cases = [
    *product([in_the_editor, in_the_pager, in_the_editor_again], [signal.SIGHUP, signal.SIGTERM]),
    *product([at_the_question, at_the_plain_question, in_a_slow_preview], STOP_SIGNALS),
]
lost = []
for stage, number in cases:
    session, edit = stage()
    if edit not in session.stop(number):
        lost.append(f"{number.name} {stage.__name__}")
    assert RULES.read_text() == ORIGINAL
assert not lost, lost

# After a lost connection the edit can be resumed, but not saved over a colleague's change.
THEIRS = ORIGINAL + "OWNERS @colleague\n"
for stage in [in_the_editor, in_the_pager, at_the_question]:
    session, edit = stage()
    RULES.write_text(THEIRS)
    assert session.stop(signal.SIGHUP) == {edit}
    [kept] = session.temp_folder.iterdir()
    kept.touch()  # So that only its name can tell that the rules have changed.
    assert save_resumed(kept) == (2, THEIRS)
    RULES.write_text(ORIGINAL)
    assert save_resumed(kept) == (0, edit)
    assert session.kept_edits() == [edit]
