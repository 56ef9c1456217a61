"""Starts the built program, $PROGRAM, on the tree in the folder `repo`."""
import os
import subprocess
import tempfile
from pathlib import Path

RULES = Path("repo/OWNERS")
SAVED = "** @all\n"


def make_files(top, paths):
    files = [Path(top, path) for path in paths]
    for folder in {file.parent for file in files}:
        folder.mkdir(parents=True, exist_ok=True)
    for file in files:
        file.touch()


def make_tree(paths, saved=SAVED):
    make_files("repo", paths)
    RULES.write_text(saved)


class SharedTree:
    """A tree that's too large to make for each check. A check may change only its rules file."""

    def __init__(self, paths, saved):
        self.top, self.saved = tempfile.mkdtemp(dir=os.getcwd()), saved
        make_files(self.top, paths)

    def use(self):
        Path("repo").symlink_to(self.top)
        RULES.write_text(self.saved)


def editor_that_writes(edit):
    Path("edited").write_text(edit)
    return "cp edited"


def command(*options):
    return [os.environ["PROGRAM"], *options, str(RULES), "repo"]


def environment(editor, pager, term="xterm"):
    """Returns the variables for one run, with a new TMPDIR. A pager of None leaves PAGER unset."""
    variables = {name: value for name, value in os.environ.items() if name not in ["PAGER", "LESS"]}
    variables.update(VISUAL=editor, TERM=term, TMPDIR=tempfile.mkdtemp(dir=os.getcwd()))
    return variables if pager is None else {**variables, "PAGER": pager}


def run(keys, edit=None, resume=None, pager="", stdout=subprocess.PIPE, seconds=120):
    """Runs it to its end, with the keys as its input. With no edit, the editor changes nothing."""
    return subprocess.run(
        command("--resume", resume) if resume else command(),
        env=environment("true" if edit is None else editor_that_writes(edit), pager),
        input=keys,
        stdout=stdout,
        stderr=subprocess.PIPE,
        start_new_session=True,  # So that it doesn't ask on the terminal of whoever runs the tests.
        text=True,
        timeout=seconds,
    )


def expect_save(edit, **options):
    """Makes the edit, expects it to be saved, and returns the run's outcome."""
    outcome = run("s\n", edit, **options)
    assert outcome.returncode == 0, outcome.stderr
    assert RULES.read_text() == edit
    return outcome
